// The server, which receives an anemometer's samples and broadcasts whether crews may work.
import cli
import net
import serving
import settings
import sockets
import tasks
import /share/beacon { Beacon }
import /share/link
import /share/sample { Speed }
import /share/site_key { SiteKey }
import /share/timing
import ./announcer { Announcer }
import ./monitor { Limits, Monitor }
import ./runs

type Destinations = List<settings.Peer> where it.size > 0, "is needed"

// Tells crews to stop or resume work, from an anemometer's samples.
data Options is cli.Cli {
  listen: net.Address,  // where samples arrive
  to: Destinations,     // a broadcast address or one listener's; may be repeated
  stop: Speed,          // one sample at or above this speed stops work
  calm: Speed,          // ten minutes at or below this speed resume it
  state: cli.File,      // a small file that the server keeps between runs
} where calm < stop, "--calm has to be below --stop"

fn broadcast(sender: net.Socket, key: SiteKey, to: [settings.Peer], news: Beacon) {
  bytes = beacon.encode(news)
  for destination in to { _ = link.send(sender, key, destination, bytes) }
}

// One task does everything, so a resume can't go on being sent while the samples go unread.
fn serve(receiver: net.Socket, key: SiteKey, limits: Limits, run: u64, send: fn(Beacon)) {
  var monitor = Monitor.new(limits), announcer = Announcer.new(run)
  while not tasks.is_canceled() {
    heard = if link.receive(receiver, key) is some(bytes) { sample.decode(bytes) } else { none }
    now = timing.now()
    if announcer.next(monitor.step(heard, now), now) is some(news) { send(news) }
  }

  // Listeners would notice the silence, but this tells them sooner.
  if announcer.next(:no_samples, timing.now()) is some(news) { as_cleanup(() => send(news)) }
}

// The exit code is 2 for a bad option, and 1 for any other failure.
fn main() {
  Options { listen, to, stop, calm, state } = cli.read<Options>("wind-server")
  key = site_key.from_env()
  run = runs.begin(state.path())
  _serving = serving.begin()
  sender = link.open_sender(to)
  receiver = net.listen_udp(listen.host, listen.port)
  Console.line("listening on {listen}")
  _ = sockets.until_signal([:term, :int], 2s, () => {
    serve(receiver, key, Limits { stop, calm }, run, news => broadcast(sender, key, to, news))
  })
}
