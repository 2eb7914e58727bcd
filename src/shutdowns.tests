// However the server ends, its last beacon is a stop.
import server/scenarios { wait }
import /share/endings { each_ending }
import /share/sample { Speed }
import /share/troubled_udp { Faults, Trouble, TroubledUdp }
import ./server_scene { Meter, end, start_server, verdict, with_server, with_sockets }

with scenarios, Trouble = Faults {}, Udp = TroubledUdp {}

test "a shutdown says stop" {
  with_server(server => {
    var meter = Meter {}
    meter.settle()
    expect end(server) == 0 and verdict() == :no_samples
  })
}

test "a shutdown says stop even if it comes just as the samples run out" {
  with_server(server => {
    var meter = Meter {}
    meter.settle()
    wait(3020ms)
    expect end(server) == 0
    expect verdict() == :no_samples
  })
}

test "whenever a shutdown comes, the last beacon says that samples are missing" {
  with_sockets(() => {
    if each(true, false) { Trouble.stall_from(9100) }
    var meter = Meter {}
    speed = each<Speed>(10, 15)
    for step in 0..120 {
      server = start_server("--to 127.0.0.1:9100")
      wait(1s)
      meter.send(speed)
      wait(30ms * step)
      expect end(server) == 0
      expect verdict() == :no_samples
    }
  })
}

test "every signal that asks a program to end gives a last stop" {
  (signal, exit_code) = each_ending()
  with_server(server => {
    var meter = Meter {}
    meter.settle()
    server.signal(signal)
    expect server.wait_for_exit(1s) == exit_code and verdict() == :no_samples
  })
}

test "a server whose socket has failed says stop and exits" {
  with_server(server => {
    var meter = Meter {}
    meter.settle()
    Udp.receive.answer_next(each(:closed, :malformed))
    wait(200ms)
    expect server.exit_code() == 1 and server.stderr().contains("the socket failed")
    expect verdict() == :no_samples
  })
}
