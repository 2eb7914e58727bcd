// Connects an anemometer that prints its speeds to the server.
import cli
import settings
import /share/link { Sender }
import /share/sample { Sample, Speed }
import /share/site_key
import ./lines
import ./speeds { parse_speed }
import ./thinner { Thinner }

// One lost sample costs the crews ten minutes, and a repeat costs nothing.
const copies = 2

// A skipped speed sends the last sample again if nothing has been sent for this long, since that
// sample may have been a gust that was lost.
const repeat_interval = 50ms

// `at` is when the send ended, so that sends which stall can't keep the meter from its input.
data LastSend { message: List<u8>, at: MonotonicTime }

// Reads a speed from each line of standard input, and sends it as a sample that's dated now.
data Options is cli.Cli {
  to: settings.Peer,  // the server's address
  thin: Bool,         // skip a speed within a second of the last sample, unless it's stronger
}

// One thinner decides, only with --thin, on the speed that was just read and by the steady clock.
claim before Thinner.new() { Thinner.admit never called }

claim before Thinner.admit(_, speed, now) {
  (last cli.read<Options>(_, _, _, _, _) returned options and options.thin)
    and (last parse_speed returned some(parsed) and parsed == speed)
    and (last Clock.monotonic returned time and time == now)
}

// The exit code is 2 for a bad option, and 1 for any other failure.
fn main() {
  Options { to, thin } = cli.read<Options>("wind-meter", reject_repeats: true)

  // `reject_repeats` doesn't cover a flag.
  if Env.args().count(argument => argument == "--thin") > 1 {
    fail cli.invalid("wind-meter", "--thin was given twice")
  }

  var sender = Sender.open([to], site_key.from_env()), number = u64(0)
  var thinner = Thinner.new(), line_number = 0, last_send: LastSend? = none
  lines.each_from_stdin(line => {
    // A skipped speed uses up no number, and any other line uses one.
    claim number == old number + (if Thinner.admit returned false { 0 } else { 1 })

    // The thinner hears of each line that isn't a speed, and of no other as lost.
    claim (Thinner.lose_line called) == (parse_speed returned none)

    // A speed that isn't skipped is sent twice, under that number, before the next line is read. A
    // skipped one sends one datagram, if nothing has been sent for 0.05 seconds.
    claim Sender.send.calls.size
      == if parse_speed returned none {
        0
      } else if last Thinner.admit(_, _, now) returned false {
        if old last_send is some(sent) and now - sent.at >= 50ms { 1 } else { 0 }
      } else {
        2
      }

    claim before Sender.send(_, message) {
      if Thinner.admit returned false {
        old last_send is some(sent) and message == sent.message
      } else {
        (last parse_speed returned some(speed))
          and (last Clock.now returned taken)
          and message == sample.encode(Sample { number: old number + 1, taken, speed })
      }
    }

    // So that's a copy of the last sample.
    claim if Sender.send never called { last_send == old last_send }
    claim every Sender.send(_, message) returned _ {
      last_send is some(sent) and sent.message == message
    }

    claim Sender.send never called or (last Clock.monotonic returned at and last_send?.at == at)

    line_number += 1
    speed = parse_speed(line) else {
      // It uses up a number too, so the server sees it as a gap.
      number += 1
      thinner.lose_line()
      return Log.line("line {line_number} isn't a speed")
    }

    now = Clock.monotonic()
    if not thin or thinner.admit(speed, now) {
      number += 1
      message = sample.encode(Sample { number, taken: Clock.now(), speed })
      for _ in 0..copies { sender.send(message) }
      last_send = LastSend { message, at: Clock.monotonic() }
    } else if edit last_send is some(sent) and now - sent.at >= repeat_interval {
      sender.send(sent.message)
      sent.at = Clock.monotonic()
    }
  })
}
