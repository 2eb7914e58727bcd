// The message that the anemometer sends, and its bytes.

pub type Hundredths = Decimal(2)

// It's all that a sample's four bytes hold, so no gust is refused for being too strong.
pub const max_speed: Hundredths = 42_949_672.95

// Any unit will do, if the samples and the limits share it.
pub type Speed = Hundredths where 0 <= it <= max_speed

// `number` rises by one with each measurement, so that a lost one is noticed.
pub data Sample { number: u64, taken: Moment, speed: Speed }

const magic = "WHS1"
const size = 24

pub fn encode(sample: Sample) -> List<u8> {
  var bytes = copy magic.bytes
  bytes.put_be64(sample.number)
  bytes.put_be64(u64.wrap(sample.taken.micros()))  // two's complement
  bytes.put_be32(u32(sample.speed.units))
  bytes
}

pub fn decode(bytes: [u8]) -> Sample? {
  claim never panics

  if bytes.size != size or not bytes.starts_with(magic) { return none }
  Sample {
    number: try bytes.be64(4),
    taken: try Moment.checked_from_micros(Int.wrap(try bytes.be64(12))),
    speed: Hundredths.units(try bytes.be32(20)),
  }
}

// The server reads the very sample that was sent, so a gust can't turn into a calm.
pub proof fn reads_back(sample: Sample) { claim decode(encode(sample)) == sample }
