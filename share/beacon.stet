// The message that the server broadcasts, and its bytes.

// What the server tells the crews, and why. `code` is its byte in a beacon.
pub table Verdict | code: u8 | words: Literal {
  no_samples      | 1        | "STOP: wind samples are missing"
  windy           | 2        | "STOP: the wind is too strong"
  settling        | 3        | "STOP: waiting for ten calm minutes"
  resume          | 4        | "RESUME"
}

// A beacon's place among all that a server has ever sent. `run` rises at each start of the server,
// and `number` with each beacon of that run.
pub data Serial { run: u64, number: u64 }

pub fn Serial.is_after(self, other: Serial) -> Bool {
  @run > other.run or (@run == other.run and @number > other.number)
}

pub data Beacon { serial: Serial, sent: Moment, verdict: Verdict }

const magic = "WHB1"
const size = 29

pub fn encode(beacon: Beacon) -> List<u8> {
  var bytes = copy magic.bytes
  bytes.put_be64(beacon.serial.run)
  bytes.put_be64(beacon.serial.number)
  bytes.put_be64(u64.wrap(beacon.sent.micros()))  // two's complement
  bytes.push(beacon.verdict.code)
  bytes
}

pub fn decode(bytes: [u8]) -> Beacon? {
  claim never panics

  if bytes.size != size or not bytes.starts_with(magic) { return none }
  Beacon {
    serial: Serial { run: try bytes.be64(4), number: try bytes.be64(12) },
    sent: try Moment.checked_from_micros(Int.wrap(try bytes.be64(20))),
    verdict: try Verdict.all.first_where(verdict => verdict.code == bytes[28]),
  }
}

// A listener reads the very beacon that the server sent, so a stop can't turn into a resume.
pub proof fn reads_back(beacon: Beacon) { claim decode(encode(beacon)) == beacon }
