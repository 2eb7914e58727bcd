// Decides from the beacons what to show the crew.
import /share/beacon { Beacon, Serial, Verdict }
import /share/timing { Instant, has_expired, is_fresh, max_silence }

// The least time that any stop is shown for. A resume that was sent before the stop is no longer
// fresh by then, even if the clocks differ by all that they may. That protects the stops that have
// no serial, which are the listener's own, at startup and after a silence.
const hold = 5s

// Every status but `:told(:resume)` means stop.
pub type Status = no_beacons | out_of_date | confirming | told(Verdict)

pub fn Status.words(self) -> Literal {
  match self {
    :no_beacons => "STOP: no beacons"
    :out_of_date => "STOP: the beacons are out of date, or a clock is wrong"
    :confirming => "STOP: confirming a resume"
    :told(verdict) => verdict.words
  }
}

// The beacon that a status came from.
data Receipt { beacon: Beacon, arrived: MonotonicTime }

pub type Follower {
  status: Status = :no_beacons,
  basis: Receipt? = none,
  newest: Serial? = none,
  stopped_at: MonotonicTime,
}

pub fn Follower.new(now: Instant) -> Follower { Follower { stopped_at: now.steady } }

// Moves on to `now`, takes in the beacon that has just arrived, if any, and returns what to show.
pub fn Follower.step(edit self, heard: Beacon?, now: Instant) -> Status {
  @notice_silence(now)
  if heard is some(beacon) { @take_in(beacon, now) }
  @status
}

fn Follower.notice_silence(edit self, now: Instant) {
  Receipt { beacon, arrived } = @basis else return
  if @status is :told(:resume) {
    if not has_expired(beacon.sent, arrived, now) { return }
    @stopped_at = now.steady
  } else if now.steady - arrived <= max_silence {
    return
  }

  @status = :no_beacons
  @basis = none
}

// A stop is obeyed however old it looks. A resume has to be the newest beacon so far, and fresh.
fn Follower.take_in(edit self, beacon: Beacon, now: Instant) {
  is_newest = if @newest is some(newest) { beacon.serial.is_after(newest) } else { true }
  if is_newest { @newest = beacon.serial }

  if beacon.verdict is not :resume {
    @status = :told(beacon.verdict)
    @stopped_at = now.steady
  } else if is_newest and is_fresh(beacon.sent, now) {
    @status = if now.steady - @stopped_at >= hold { :told(:resume) } else { :confirming }
  } else if @status is :no_beacons | :out_of_date {
    @status = :out_of_date
  } else {
    return
  }

  @basis = Receipt { beacon, arrived: now.steady }
}
