// Sends datagrams to the addresses that the operator gave.
import addr
import error
import net
import settings
import sockets { Datagrams }
import tasks

// A send only waits if the system's buffer is full, and a late message is of no use.
const send_timeout = 100ms

// Opens a socket that can send to each of `destinations`, even if it's a broadcast address. Names
// are refused, because looking one up could hold back a stop.
pub fn open_sender(destinations: [settings.Peer]) -> net.Socket {
  for to in destinations {
    if addr.parse(to.host) is not some(:v4(_)) {
      fail settings.invalid("--to", "has to be an IPv4 address and a port")
    }
  }

  :ok(socket) = Datagrams.open(:ipv4) else fail error.other("couldn't open a socket")
  if Datagrams.set_option(socket, :broadcast, :on) is :failed(reason) {
    fail error.other("couldn't allow broadcasts: {reason}")
  }

  socket
}

// Returns false if the datagram didn't leave this machine.
pub fn send(socket: net.Socket, to: settings.Peer, bytes: [u8]) -> Bool {
  tasks.limit_waits(send_timeout, () => Udp.send(socket, to.host, to.port, bytes)) is :sent
}
