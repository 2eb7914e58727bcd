// Sends and receives messages, each in a datagram that's signed with the site's key.
import addr
import error
import net
import settings
import sockets { Datagrams }
import tasks
import ./site_key { SiteKey }
import ./warnings { Warnings }

// A send only waits if the system's buffer is full, and a late message is of no use. The server
// reads no samples meanwhile, so this is also the longest that a stall can delay a stop.
const send_timeout = 100ms

// The longest that `receive` waits, and so the longest that a silence can go unnoticed.
const tick = 100ms

const max_datagram_size = 512

// Each destination has its own socket, since one that's stalled fills its socket's buffer.
type Route { to: settings.Peer, socket: net.Socket }

pub type Sender { routes: List<Route>, key: SiteKey, warnings: Warnings = Warnings.new() }

// Opens a route to `to`, even if it's a broadcast address. A name is refused, because looking it up
// could hold back a stop.
fn Route.open(to: settings.Peer) -> Route {
  if addr.parse(to.host) is not some(:v4(_)) {
    fail settings.invalid("--to", "has to be an IPv4 address and a port")
  }

  :ok(socket) = Datagrams.open(:ipv4) else fail error.other("couldn't open a socket")
  if Datagrams.set_option(socket, :broadcast, :on) is :failed(reason) {
    fail error.other("couldn't allow broadcasts: {reason}")
  }

  Route { to, socket }
}

pub fn Sender.open(destinations: [settings.Peer], take key: SiteKey) -> Sender {
  Sender { routes: destinations.map(to => Route.open(to)), key }
}

// Sends to all the destinations at once, so that none waits for another, and even during a
// shutdown. A message that can't be sent is only logged, since its receiver takes silence for a
// stop.
pub fn Sender.send(edit self, message: [u8]) {
  claim Udp.send.calls.size == @routes.size

  datagram = @key.sign(message)
  outcomes = tasks.uncanceled(send_timeout, () => {
    tasks.map(@routes, route => Udp.send(route.socket, route.to.host, route.to.port, datagram))
  })

  for i, route in @routes {
    if outcomes[i] is not :sent {
      @warnings.report(:not_sent("{route.to.host}:{route.to.port}"))
    }
  }
}

pub type Receiver { socket: net.Socket, key: SiteKey, warnings: Warnings = Warnings.new() }

pub fn Receiver.open(address: net.Address, take key: SiteKey) -> Receiver {
  Receiver { socket: net.listen_udp(address.host, address.port), key }
}

// Returns the next message. It returns none after a quiet tick, for a datagram that isn't signed
// with the key, and if the task is canceled.
pub fn Receiver.receive(edit self) -> List<u8>? {
  // The socket's trouble only ends the program if it's closed or broken.
  claim fails == last Udp.receive returned :closed | :malformed

  // Nothing is returned but what the key has opened.
  claim if succeeds and result is some(message) {
    last SiteKey.open returned opened and opened == message
  }

  var datagram = List<u8>()
  match tasks.limit_waits(tick, () => Udp.receive(@socket, edit datagram, max_datagram_size)) {
    :ok(_, _) => {}
    :timed_out | :canceled | :refused => return none
    :closed | :malformed => fail error.other("the socket failed")
  }

  message = @key.open(datagram)
  if message is none { @warnings.report(:unsigned) }
  message
}
