// Times for the tests of the rules.
import ./timing { Instant }

// The instant that's `elapsed` into a test, on clocks that never jump.
pub fn at(elapsed: Duration) -> Instant {
  Instant {
    date: Moment.from_seconds(1_800_000_000) + elapsed,
    steady: MonotonicTime.distant_past() + 24h + elapsed,
  }
}
