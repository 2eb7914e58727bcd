// Sends and receives messages, each in a datagram that's signed with the site's key.
import addr
import error
import net
import settings
import sockets { Datagrams }
import tasks
import ./site_key { SiteKey }

// A send only waits if the system's buffer is full, and a late message is of no use.
const send_timeout = 100ms

// The longest that `receive` waits, and so the longest that a silence can go unnoticed.
const tick = 100ms

const max_datagram_size = 512

// Opens a socket that can send to each of `destinations`, even if it's a broadcast address. Names
// are refused, because looking one up could hold back a stop.
pub fn open_sender(destinations: [settings.Peer]) -> net.Socket {
  for to in destinations {
    if addr.parse(to.host) is not some(:v4(_)) {
      fail settings.invalid("--to", "has to be an IPv4 address and a port")
    }
  }

  :ok(socket) = Datagrams.open(:ipv4) else fail error.other("couldn't open a socket")
  if Datagrams.set_option(socket, :broadcast, :on) is :failed(reason) {
    fail error.other("couldn't allow broadcasts: {reason}")
  }

  socket
}

// Returns false if the datagram didn't leave this machine.
pub fn send(socket: net.Socket, key: SiteKey, to: settings.Peer, message: [u8]) -> Bool {
  bytes = key.sign(message)
  tasks.limit_waits(send_timeout, () => Udp.send(socket, to.host, to.port, bytes)) is :sent
}

// Returns the next message. It returns none after a quiet tick, for a datagram that isn't signed
// with `key`, and if the task is canceled.
pub fn receive(socket: net.Socket, key: SiteKey) -> List<u8>? {
  var bytes = List<u8>()
  match tasks.limit_waits(tick, () => Udp.receive(socket, edit bytes, max_datagram_size)) {
    :ok(_, _) => key.open(bytes)
    :timed_out | :canceled | :refused => none
    :closed | :malformed => fail error.other("the socket failed")
  }
}
