// The server, which broadcasts whether crews may work.
import cli
import net
import serving
import settings
import sockets
import tasks
import /share/beacon { Beacon, Serial }
import /share/link

const beacon_interval = 500ms

type Destinations = List<settings.Peer> where it.size > 0, "is needed"

// Tells crews to stop or resume work, from an anemometer's samples.
data Options is cli.Cli {
  to: Destinations,  // a broadcast address or one listener's; may be repeated
}

fn serve(sender: net.Socket, to: [settings.Peer]) {
  var serial = Serial { run: 0, number: 0 }
  loop {
    serial.number += 1
    bytes = beacon.encode(Beacon { serial, sent: Clock.now(), verdict: :no_samples })
    for destination in to { _ = link.send(sender, destination, bytes) }
    if tasks.sleep(beacon_interval) is not :woke { return }
  }
}

// The exit code is 2 for a bad option, and 1 for any other failure.
fn main() {
  options = cli.read<Options>("wind-server")
  _serving = serving.begin()
  sender = link.open_sender(options.to)
  Console.line("ready")
  _ = sockets.until_signal([:term, :int], 2s, () => serve(sender, options.to))
}
