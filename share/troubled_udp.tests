// Wraps the simulated network, to give the faults of a socket that a scene doesn't have.
import net
import tasks

pub shared port Trouble = Faults { stall_from, is_stalled }

pub data Faults { first_stalled_port: Int? = none, full_sockets: List<net.SocketId> = [] }

// From now on, sends to this port and those above it never finish.
pub fn Faults.stall_from(edit self, port: Int) { @first_stalled_port = port }

// A real send stalls because its socket's buffer is full, so that socket's other sends do too.
pub fn Faults.is_stalled(edit self, socket: net.SocketId, port: Int) -> Bool {
  if @first_stalled_port is some(first) and port >= first { @full_sockets.push_unique(socket) }
  @full_sockets.has(socket)
}

pub data TroubledUdp {}

pub TroubledUdp is Udp {
  forward listen, connect, connect_public, write, write_all, send_public, receive, receive_now
  forward reply, reply_all, close

  fn send(self, s: net.Socket, to: net.Host, port: net.Port, bytes: [u8]) -> Udp.send {
    if not Trouble.is_stalled(s.id(), Int(port)) { return Udp.send(s, to, port, bytes) }
    _ = tasks.sleep(1h)
    :timed_out
  }
}
