// Connects an anemometer that prints its speeds to the server.
import cli
import settings
import /share/link { Sender }
import /share/site_key
import ./lines
import ./sampler { Sampler }
import ./thinner { Thinner }

// Reads a speed from each line of standard input, and sends it as a sample that's dated now.
data Options is cli.Cli {
  to: settings.Peer,  // the server's address
  thin: Bool,         // skip a speed within a second of the last sample, unless it's stronger
}

// Only the sampler sends, and one thinner decides on every speed, as the options say.
claim never uses Udp.send except [Sampler.take_line]

claim before Thinner.new(is_on) {
  Sampler.take_line never called
    and last cli.read<Options>(_, _, _, _, _) returned options
    and is_on == options.thin
}

fn read_options() -> Options {
  options = cli.read<Options>("wind-meter", reject_repeats: true)

  // `reject_repeats` doesn't cover a flag.
  if Env.args().count(argument => argument == "--thin") > 1 {
    fail cli.invalid("wind-meter", "--thin was given twice")
  }

  options
}

// The exit code is 2 for a bad option, and 1 for any other failure.
fn main() {
  Options { to, thin } = read_options()
  var sampler = Sampler.new(Sender.open([to], site_key.from_env()), thin)
  lines.each_from_stdin(line => {
    claim Sampler.take_line.calls.size == 1 and Sampler.take_line(line: line) called

    sampler.take_line(line)
  })
}
