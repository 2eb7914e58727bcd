// The message that the server broadcasts, and its bytes.
import ./sample { Hundredths, Speed }

// What the server tells the crews, and why. `code` is its byte in a beacon.
pub table Verdict | code: u8 | words: Literal {
  no_samples      | 1        | "STOP: wind samples are missing"
  windy           | 2        | "STOP: the wind is too strong"
  settling        | 3        | "STOP: waiting for ten calm minutes"
  resume          | 4        | "RESUME"
  not_calm        | 5        | "STOP: the wind is not calm yet"
}

// A beacon's place among all that a server has ever sent. `run` rises at each start of the server,
// and `number` with each beacon of that run.
pub data Serial { run: u64, number: u64 }

pub fn Serial.is_after(self, other: Serial) -> Bool {
  @run > other.run or (@run == other.run and @number > other.number)
}

pub type SecondsLeft = Int where 1 <= it <= 600

// What a crew is shown beside a verdict. No decision rests on it.
pub data Figures { wind: Speed, seconds_left: SecondsLeft? = none }

pub data Beacon { serial: Serial, sent: Moment, verdict: Verdict, figures: Figures? = none }

const magic = "WHB2"

// Older servers send this form, which has no figures and no `:not_calm`.
const old_magic = "WHB1"

// A beacon ends after the last figure that it has.
const bare_size = 29
const size_with_wind = 33
const full_size = 35

pub fn encode(beacon: Beacon) -> List<u8> {
  var bytes = copy magic.bytes
  bytes.put_be64(beacon.serial.run)
  bytes.put_be64(beacon.serial.number)
  bytes.put_be64(u64.wrap(beacon.sent.micros()))  // two's complement
  bytes.push(beacon.verdict.code)
  if beacon.figures is some(figures) {
    bytes.put_be32(u32(figures.wind.units))
    if figures.seconds_left is some(seconds) { bytes.put_be16(u16(seconds)) }
  }

  bytes
}

pub fn decode(bytes: [u8]) -> Beacon? {
  claim never panics

  code = try bytes.get(28)
  verdict = try Verdict.all.first_where(known => known.code == code)
  is_old_form = bytes.starts_with(old_magic) and bytes.size == bare_size and verdict != :not_calm
  if not (bytes.starts_with(magic) or is_old_form) { return none }
  Beacon {
    serial: Serial { run: try bytes.be64(4), number: try bytes.be64(12) },
    sent: try Moment.checked_from_micros(Int.wrap(try bytes.be64(20))),
    verdict,
    figures: if bytes.size == bare_size { none } else { try decode_figures(bytes) },
  }
}

fn decode_figures(bytes: [u8]) -> Figures? {
  wind = Hundredths.units(try bytes.be32(bare_size))
  if bytes.size == size_with_wind { return Figures { wind } }
  if bytes.size != full_size { return none }
  Figures { wind, seconds_left: try SecondsLeft.of(try bytes.be16(size_with_wind)) }
}

// A listener reads the very beacon that the server sent, so a stop can't turn into a resume.
pub proof fn reads_back(beacon: Beacon) { claim decode(encode(beacon)) == beacon }
