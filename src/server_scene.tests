// Runs the real server on a simulated network and clock, and plays its meter and a crew.
import unix { SignalKind }
import server/scenarios {
  HostProcess, checkpoint, start, start_command, udp_connect_to, udp_listen_at, wait, write_bytes,
}
import /share/beacon { Beacon, Verdict }
import /share/sample { Sample, Speed }
import /share/scenes { date }
import /share/test_keys { key_setting, opened, signed }
import ./main as program

// ## The server

pub const good_arguments =
  "--listen 127.0.0.1:8090 --to 127.0.0.1:9001 --stop 15 --calm 10 --state run"

// A scene with a socket for the meter and one for a crew, but no server yet.
pub fn with_sockets(files: [(Str, [u8])] = [], scene: fn()) {
  scenarios.run(program.main, autostart: false, settings: [key_setting], files: files, () => {
    udp_listen_at("meter", 9002)
    udp_connect_to("meter", 8090)
    udp_listen_at("crew", 9001)
    scene()
  })
}

// Returns once the server is listening, or has failed to start. `first_arguments` may begin with a
// variable, such as another key.
pub fn start_server(first_arguments: Str = "") -> HostProcess {
  server = start_command("{first_arguments} {good_arguments}")
  while server.exit_code() is none and not server.stdout().contains("listening") { wait(1ms) }
  server
}

pub fn with_server(first_arguments: Str = "", scene: fn(HostProcess)) {
  with_sockets(() => scene(start_server(first_arguments)))
}

// For a simulation, which only starts a server again after a fault if `start` started it.
pub fn with_restartable_server(first_arguments: Str = "", scene: fn()) {
  with_sockets(() => {
    start("{first_arguments} {good_arguments}".words().map(word => copy word))
    scene()
  })
}

// Sends the signal, and returns the exit code.
pub fn end(server: HostProcess, signal: SignalKind = :term) -> Int {
  server.signal(signal)
  server.wait_for_exit(2s) else panic("the server didn't end")
}

// ## The crew

pub fn next_beacon(timeout: Duration = 1s, crew: Str = "crew") -> Beacon? {
  datagram = write_bytes(crew, [], timeout).bytes()
  if datagram.is_empty() { none } else { beacon.decode(opened(datagram)) }
}

pub fn waiting_beacons(crew: Str = "crew") -> List<Beacon> {
  var beacons = List<Beacon>()
  while next_beacon(1ms, crew) is some(news) { beacons.push(news) }
  beacons
}

// Waits a second, and returns all the beacons that haven't been read.
pub fn more_beacons() -> List<Beacon> {
  wait(1s)
  beacons = waiting_beacons()
  expect not beacons.is_empty()
  beacons
}

pub fn verdict() -> Verdict? { waiting_beacons().last()?.verdict }

// ## The meter

pub fn send(message: Sample, key: [u8] = test_keys.key) {
  _ = write_bytes("meter", signed(sample.encode(message), key), 1ms)
}

pub data Meter { number: u64 = 0 }

pub fn Meter.send(edit self, speed: Speed, key: [u8] = test_keys.key) {
  @number += 1
  send(Sample { number: @number, taken: date(), speed }, key)
}

// Sends calm samples, and expects every beacon to say stop for ten minutes, and then resume.
pub fn Meter.settle(edit self) {
  began = checkpoint().at
  while checkpoint().at - began < 600_000 {
    @send(10)
    expect verdict() != :resume
    wait(2s)
  }

  @send(10)
  expect verdict() == :resume
}

// Waits until this long after 09:00 on the day that a scene begins.
pub fn wait_until(elapsed: Duration) { wait(Moment.from_seconds(1_803_891_600) + elapsed - date()) }

// Sends a sample in each of those seconds.
pub fn Meter.blow(edit self, speed: Speed, from: Int, to: Int) {
  for second in from..=to {
    wait_until(1s * second + 300ms)
    @send(speed)
  }
}
