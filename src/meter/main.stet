// Connects an anemometer that prints its speeds to the server.
import cli
import io
import settings
import /share/link { Sender }
import /share/sample { Hundredths, Sample, Speed }
import /share/site_key
import ./thinner { Thinner }

// One lost sample costs the crews ten minutes, and a repeat costs nothing.
const copies = 2

// Reads a speed from each line of standard input, and sends it as a sample that's dated now.
data Options is cli.Cli {
  to: settings.Peer,  // the server's address
  thin: Bool,         // skip a speed within a second of the last sample, unless it's stronger
}

// One thinner decides, only with --thin, on the speed that was just read and by the steady clock.
claim before Thinner.new() { Thinner.admit never called }

claim before Thinner.admit(_, speed, now) {
  (last cli.read<Options>(_, _, _, _, _) returned options and options.thin)
    and (last parse_speed returned some(parsed) and parsed == speed)
    and (last Clock.monotonic returned time and time == now)
}

// Rounds up, so that the wind is never reported as weaker than it is. A reading that's too large
// for a sample is sent as the largest, which is at or above any stop speed.
fn parse_speed(line: [u8]) -> Speed? {
  speed = try line.trim().to_float()
  if speed < 0.0 { return none }
  Speed.of(try Hundredths.from_float(min(speed, 42_949_672.95), :up))
}

// The exit code is 2 for a bad option, and 1 for any other failure.
fn main() {
  Options { to, thin } = cli.read<Options>("wind-meter", reject_repeats: true)

  // `reject_repeats` doesn't cover a flag.
  if Env.args().count(argument => argument == "--thin") > 1 {
    fail cli.invalid("wind-meter", "--thin was given twice")
  }

  var sender = Sender.open([to], site_key.from_env()), number = u64(0)
  var thinner = Thinner.new(), line_number = 0
  io.each_stdin_line(line => {
    // A skipped speed uses up no number, and any other line uses one.
    claim number == old number + (if Thinner.admit returned false { 0 } else { 1 })

    // Every other speed is sent twice, under that number, before the next line is read.
    claim if parse_speed returned some(_) and not Thinner.admit returned false {
      Sender.send.calls.size == 2
    } else {
      Sender.send never called
    }

    claim before Sender.send(_, message) {
      (last parse_speed returned some(speed))
        and (last Clock.now returned taken)
        and message == sample.encode(Sample { number: old number + 1, taken, speed })
    }

    line_number += 1
    reading = parse_speed(line)
    if thin and reading is some(speed) and not thinner.admit(speed, Clock.monotonic()) { return }

    // An unreadable line uses up a number too, so the server sees it as a gap.
    number += 1
    speed = reading else return Log.line("line {line_number} isn't a speed")
    message = sample.encode(Sample { number, taken: Clock.now(), speed })
    for _ in 0..copies { sender.send(message) }
  })
}
