// The time, and how long a message can be trusted. The rules never read a clock: they're given an
// Instant, so a test can choose any.

// The longest that samples or beacons may be missing before that means stop.
pub const max_silence = 3s

// How far a message's date may be from its receiver's. It covers both the time on the network and
// the difference between the two clocks.
pub const max_offset = 2s

// A reading of both clocks. Only `date` can be compared with another machine's, and only `steady`
// never jumps.
pub data Instant { date: Moment, steady: MonotonicTime }

pub fn now() -> Instant { Instant { date: Clock.now(), steady: Clock.monotonic() } }

// A listener's lines and the record's are dated to the second.
pub fn as_printed(date: Moment) -> Moment { date.round_down(1s) }

pub fn is_fresh(dated: Moment, now: Instant) -> Bool { (now.date - dated).abs() <= max_offset }

// Whether a message arrived too long ago to count. The date is checked too, because the steady
// clock stands still while a machine is asleep.
pub fn has_expired(arrived: Instant, now: Instant) -> Bool {
  now.steady - arrived.steady > max_silence or (now.date - arrived.date).abs() > max_silence
}
