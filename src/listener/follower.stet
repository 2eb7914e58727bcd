// Decides from the beacons what to show the crew.
import /share/beacon { Beacon, Figures, Serial, Verdict }
import /share/timing { Instant, has_expired, is_fresh }

// How long a stop is shown for once its reason has passed. A resume that was sent before then is no
// longer fresh, even if the clocks differ by all that they may. That protects the stops that have
// no serial, which are the listener's own, while beacons are missing or out of date.
const confirm_period = 5s

// Every status but `:told(:resume)` means stop.
pub type Status = no_beacons | out_of_date | confirming | told(Verdict)

pub fn Status.words(self) -> Literal {
  claim if self is :told(:resume) { result == "RESUME" } else { result.starts_with("STOP: ") }

  match self {
    :no_beacons => "STOP: no beacons"
    :out_of_date => "STOP: the beacons are out of date, or a clock is wrong"
    :confirming => "STOP: confirming a resume"
    :told(verdict) => verdict.words
  }
}

data Receipt { beacon: Beacon, arrived: Instant }

// Where a beacon stands among those already heard. A second copy of the newest can't show that the
// server still says resume, but its figures are still the latest.
type Rank = newest | copy_of_newest | overtaken

pub type Follower {
  status: Status = :no_beacons,
  basis: Receipt? = none,       // the beacon that the status came from
  was_overtaken: Bool = false,  // whether a newer beacon had already arrived when that one did
  newest: Serial? = none,
  stopped_at: MonotonicTime,  // the last time that there was a reason to stop
  clock: MonotonicTime,       // the time of the last step

  // For the claims: every beacon since the listener started.
  history: ProofOnly<List<Receipt>> = proof_only([]),
}
  claim @stopped_at <= @clock
  claim (@basis is none) == (@status is :no_beacons)
  claim every receipt in @history {
    @newest is some(newest) and not is_newer(receipt.beacon.serial, newest)
  }
  claim if @newest is some(newest) {
    any receipt in @history { receipt.beacon.serial == newest }
  }
  claim if @status is :told(verdict) and verdict is not :resume {
    @basis is some(basis) and basis.arrived.steady == @stopped_at
  }
  claim if @status is :told(:resume) {
    @basis is some(basis)
      and -2s <= basis.arrived.date - basis.beacon.sent <= 2s
      and outranks_every_stop(basis, @history)
      and @clock - @stopped_at >= 5s
      and not @was_overtaken
  }

pub fn Follower.new(now: Instant) -> Follower {
  claim result.status is :no_beacons
    and result.stopped_at == now.steady
    and result.history.is_empty()

  Follower { stopped_at: now.steady, clock: now.steady }
}

// Moves on to `now`, takes in the beacon that has just arrived, if any, and returns what to show.
pub fn Follower.step(edit self, heard: Beacon?, now: Instant) -> Status {
  require now.steady >= @clock

  claim result == @status
  claim @history == match heard {
    some(beacon) => old @history + [Receipt { beacon, arrived: now }]
    none => old @history
  }

  // Any stop is shown at once.
  claim if heard is some(beacon) and beacon.verdict is not :resume {
    result == :told(beacon.verdict) and @stopped_at == now.steady
  }

  // A resume is only shown if one arrived in the last three seconds by both clocks, and the server
  // sent it after every stop that has been heard.
  claim if result is :told(:resume) {
    @basis is some(basis) and not has_lapsed(basis, now) and outranks_every_stop(basis, @history)
  }

  // Nor is one shown that's dated over five seconds away.
  claim if result is :told(:resume) {
    @basis is some(basis) and -5s <= now.date - basis.beacon.sent <= 5s
  }

  // A silence or a sleep counts even if only the next beacon reveals it.
  claim if old @status is :told(:resume) and old @basis is some(basis) and has_lapsed(basis, now) {
    result is not :told(:resume)
  }

  // A resume that's repeated, overtaken or late neither leads to work nor keeps it going.
  claim if result is :confirming | :told(:resume)
      and not (old @status == result and @basis == old @basis) {
    heard is some(beacon) and is_news(beacon, old @history, now)
  }

  // Every stop lasts five seconds, including those that the listener decides on.
  claim if old @status is :told(:resume) and result is not :told(:resume) {
    @stopped_at == now.steady
  }

  // A silence or a sleep starts those five seconds again, whatever was being shown.
  claim if old @basis is some(basis) and has_lapsed(basis, now) { @stopped_at == now.steady }

  // No time counts toward them while beacons are missing or out of date, so a resume that was on
  // its way meanwhile can't start work. Nor can any one resume by itself.
  claim if old @status is :no_beacons | :out_of_date { @stopped_at == now.steady }
  claim if result is :told(:resume) { old @status is :confirming | :told(:resume) }

  claim @stopped_at == old @stopped_at or @stopped_at == now.steady
  claim if result is :told(:resume) { now.steady - @stopped_at >= 5s }

  // Work does resume. Each new resume is followed, and shown once those five seconds are up.
  claim if heard is some(beacon)
      and beacon.verdict is :resume
      and is_news(beacon, old @history, now) {
    @basis == Receipt { beacon, arrived: now }
      and result == if now.steady - @stopped_at >= 5s { :told(:resume) } else { :confirming }
  }

  // While good beacons come, only a stop or a silence starts the five seconds again, or ends work.
  claim if old @status is :confirming | :told(_)
      and not gives_reason_to_stop(heard, old @basis, now) {
    @stopped_at == old @stopped_at
      and if old @status is :told(:resume) | :confirming {
        (result == old @status and @basis == old @basis)
          or (heard is some(beacon) and is_news(beacon, old @history, now))
      }
  }

  // A stop has its own figures, unless it has been overtaken or is dated over two seconds away.
  claim if heard is some(beacon) and beacon.verdict is not :resume {
    @shown_figures() == if is_current(beacon, old @history, now) { beacon.figures } else { none }
  }

  // A resume has those of the beacon that it rests on, and one that's ignored changes none.
  claim if result is :told(:resume) {
    @basis is some(basis) and @shown_figures() == basis.beacon.figures
  }

  claim if heard is none
      or (heard is some(beacon)
        and beacon.verdict is :resume
        and not is_news(beacon, old @history, now)) {
    @shown_figures() == if result == old @status { (old self).shown_figures() } else { none }
  }

  claim never panics

  @clock = now.steady
  if @basis is some(basis) and has_expired(basis.arrived, now) {
    @status = :no_beacons
    @basis = none
  }

  if @status is :no_beacons | :out_of_date { @stopped_at = now.steady }
  if heard is some(beacon) { @take_in(beacon, now) }
  @status
}

// The figures to show beside the latest status. The listener's own stops have none, and nor does a
// stop that was out of date when it arrived.
pub fn Follower.shown_figures(self) -> Figures? {
  Receipt { beacon, arrived } = try @basis
  is_up_to_date = not @was_overtaken and is_fresh(beacon.sent, arrived)
  if @status is :told(_) and is_up_to_date { beacon.figures } else { none }
}

// A stop is obeyed however old it looks. A resume has to be the newest beacon so far, and fresh.
fn Follower.take_in(edit self, beacon: Beacon, now: Instant) {
  proved require now.steady == @clock

  rank = @rank_of(beacon.serial)
  @history = proof_only(@history + [Receipt { beacon, arrived: now }])
  if rank is :newest { @newest = beacon.serial }

  if beacon.verdict is not :resume {
    @status = :told(beacon.verdict)
    @stopped_at = now.steady
  } else if rank is :newest and is_fresh(beacon.sent, now) {
    @status = if now.steady - @stopped_at >= confirm_period { :told(:resume) } else { :confirming }
  } else if @status is :no_beacons | :out_of_date {
    @status = :out_of_date
  } else {
    return
  }

  @basis = Receipt { beacon, arrived: now }
  @was_overtaken = rank is :overtaken
}

fn Follower.rank_of(self, serial: Serial) -> Rank {
  match @newest {
    some(newest) if serial == newest => :copy_of_newest
    some(newest) if newest.is_after(serial) => :overtaken
    else => :newest
  }
}

// ## Terms for the claims
// These are written apart from the code and its constants, so that one slip can't change both.

spec fn is_newer(a: Serial, b: Serial) -> Bool {
  if a.run == b.run { a.number > b.number } else { a.run > b.run }
}

spec fn has_lapsed(receipt: Receipt, now: Instant) -> Bool {
  not (now.steady - receipt.arrived.steady <= 3s and -3s <= now.date - receipt.arrived.date <= 3s)
}

spec fn gives_reason_to_stop(heard: Beacon?, basis: Receipt?, now: Instant) -> Bool {
  (heard is some(beacon) and beacon.verdict is not :resume)
    or (basis is some(receipt) and has_lapsed(receipt, now))
}

spec fn outranks_every_stop(resume: Receipt, history: [Receipt]) -> Bool {
  resume.beacon.verdict is :resume and history.has(resume) and every receipt in history {
    receipt.beacon.verdict is :resume or is_newer(resume.beacon.serial, receipt.beacon.serial)
  }
}

spec fn is_news(beacon: Beacon, history: [Receipt], now: Instant) -> Bool {
  -2s <= now.date - beacon.sent <= 2s
    and every receipt in history { is_newer(beacon.serial, receipt.beacon.serial) }
}

spec fn is_current(beacon: Beacon, history: [Receipt], now: Instant) -> Bool {
  -2s <= now.date - beacon.sent <= 2s
    and every receipt in history { not is_newer(receipt.beacon.serial, beacon.serial) }
}
