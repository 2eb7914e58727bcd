// Connects an anemometer that prints its speeds to the server.
import cli
import io
import settings
import /share/link { Sender }
import /share/sample { Hundredths, Sample, Speed }
import /share/site_key
import ./thinner { Thinner }

// One lost sample costs the crews ten minutes, and a repeat costs nothing.
const copies = 2

// Reads a speed from each line of standard input, and sends it as a sample that's dated now.
data Options is cli.Cli {
  to: settings.Peer,  // the server's address
  thin: Bool,         // skip a speed within a second of the last sample, unless it's stronger
}

// Rounds up, so that the wind is never reported as weaker than it is. A reading that's too large
// for a sample is sent as the largest, which is at or above any stop speed.
fn parse_speed(line: [u8]) -> Speed? {
  speed = try line.trim().to_float()
  if speed < 0.0 { return none }
  Speed.of(try Hundredths.from_float(min(speed, 42_949_672.95), :up))
}

// The exit code is 2 for a bad option, and 1 for any other failure.
fn main() {
  Options { to, thin } = cli.read<Options>("wind-meter")
  var sender = Sender.open([to], site_key.from_env()), number = u64(0)
  var thinner = Thinner.new(), line_number = 0
  io.each_stdin_line(line => {
    line_number += 1
    reading = parse_speed(line)
    if thin and reading is some(speed) and not thinner.admit(speed, Clock.monotonic()) { return }

    // An unreadable line uses up a number too, so the server sees it as a gap.
    number += 1
    speed = reading else return Log.line("line {line_number} isn't a speed")
    message = sample.encode(Sample { number, taken: Clock.now(), speed })
    for _ in 0..copies { sender.send(message) }
  })
}
