// The message that the anemometer sends.

pub type Hundredths = Decimal(2)

// Any unit will do, if the samples and the limits share it. The range is that of a sample's four
// bytes, so no gust is refused for being too strong.
pub type Speed = Hundredths where 0 <= it <= 42_949_672.95

// `number` rises by one with each measurement, so that a lost one is noticed.
pub data Sample { number: u64, taken: Moment, speed: Speed }
