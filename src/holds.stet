// Works out the record's entries from the server's verdicts. A hold lasts from a start or a stop
// until the server says resume.
import /share/beacon { Verdict }
import /share/sample { Speed }
import /share/timing { Instant }

pub type Event = started | gust | gap | resumed | ended

pub data Entry { date: Moment, event: Event, wind: Speed? = none, seconds: Int? = none }

type Hold {
  began: MonotonicTime,
  peak: Speed? = none,

  // For the claims: the speed of every sample that has arrived in this hold.
  speeds: ProofOnly<List<Speed>> = proof_only([]),
}
  claim is_peak(@peak, @speeds)

fn Hold.take_in(edit self, speed: Speed) {
  @speeds = proof_only(@speeds + [speed])
  @peak = if @peak is some(peak) { max(peak, speed) } else { speed }
}

fn Hold.last_entry(self, event: Event, now: Instant) -> Entry {
  Entry { date: now.date, event, wind: @peak, seconds: (now.steady - @began).seconds() }
}

// `hold` is none while crews may work.
pub type Tracker { hold: Hold? }

pub fn Tracker.new(now: Instant) -> Tracker {
  claim result.hold is some(hold) and hold.began == now.steady and hold.speeds.is_empty()

  Tracker { hold: Hold { began: now.steady } }
}

// Takes in a verdict, and the speed of the sample that had just arrived, if any. Returns an entry
// if that begins or ends a hold.
pub fn Tracker.step(edit self, verdict: Verdict, speed: Speed?, now: Instant) -> Entry? {
  // A hold has one entry as it begins and one as it ends, and there are no others.
  claim (@hold is none) == (verdict == :resume)
  claim (result is none) == ((old @hold is none) == (verdict == :resume))

  claim if old @hold is none and verdict != :resume {
    result
      == if verdict == :windy {
        Entry { date: now.date, event: :gust, wind: speed }
      } else {
        Entry { date: now.date, event: :gap }
      }
  }

  claim if old @hold is some(hold) and verdict == :resume {
    result is some(entry)
      and entry.event == :resumed
      and sums_up(entry, hold.began, with_speed(hold.speeds, speed), now)
  }

  // A hold keeps the time that it began, and misses no sample.
  claim if @hold is some(hold) {
    match old @hold {
      some(earlier) =>
        hold.began == earlier.began and hold.speeds == with_speed(earlier.speeds, speed)
      none => hold.began == now.steady and hold.speeds == with_speed([], speed)
    }
  }

  claim never panics

  was_working = @hold is none
  if was_working and verdict == :resume { return none }

  var hold = @hold.take() else Hold { began: now.steady }
  if speed is some(known) { hold.take_in(known) }
  if verdict == :resume { return hold.last_entry(:resumed, now) }

  @hold = hold
  if not was_working {
    none
  } else if verdict == :windy {
    Entry { date: now.date, event: :gust, wind: speed }
  } else {
    Entry { date: now.date, event: :gap }
  }
}

// The entry for a server that's ending.
pub fn Tracker.last_entry(self, now: Instant) -> Entry {
  claim result.event == :ended
  claim match @hold {
    some(hold) => sums_up(result, hold.began, hold.speeds, now)
    none => result == Entry { date: now.date, event: :ended }
  }

  match @hold {
    some(hold) => hold.last_entry(:ended, now)
    none => Entry { date: now.date, event: :ended }
  }
}

// ## Terms for the claims

spec fn with_speed(speeds: [Speed], speed: Speed?) -> [Speed] {
  if speed is some(known) { speeds + [known] } else { speeds }
}

spec fn is_peak(peak: Speed?, speeds: [Speed]) -> Bool {
  match peak {
    some(strongest) => speeds.has(strongest) and every speed in speeds { speed <= strongest }
    none => speeds.is_empty()
  }
}

spec fn sums_up(entry: Entry, began: MonotonicTime, speeds: [Speed], now: Instant) -> Bool {
  entry.date == now.date
    and is_peak(entry.wind, speeds)
    and entry.seconds is some(seconds)
    and 0 <= (now.steady - began).micros() - seconds * 1_000_000 < 1_000_000
}
