// Runs the real meter on a simulated network and clock, and checks what it sends.
import net
import server/scenarios { HostProcess, start_command, udp_listen_at, wait, write_bytes }
import /share/sample { Sample, Speed }
import /share/scenes { date }
import /share/test_keys { key_setting, opened }
import ./main as program

// What the anemometer prints, and how long after the meter is ready.
pub type Line = (Duration, Text)

pub fn repeated(text: Str, period: Duration, count: Size) -> List<Line> {
  List.filled_by(count, i => (period * i, copy text))
}

// The times of `repeated`'s lines, less those on a whole second.
pub fn between_seconds(period: Duration, count: Size) -> List<Duration> {
  List.filled_by(count, i => period * i).filter(time => time.ms() % 1000 != 0)
}

// A sample in one datagram, and when that was sent. Both times count as a Line's does.
pub data Sent { number: u64, speed: Speed, dated: Duration, at: Duration }

pub fn Sent.words(self) -> Text { "{@number}: {@speed} at {F64(@dated.ms()) / 1000.0}" }

// Notes each send as it's made, since a socket only holds so many.
pub shared port Tap = Datagrams { add, first, since }

pub data Datagrams { all: List<(Moment, List<u8>)> = [] }

pub fn Datagrams.add(edit self, at: Moment, bytes: [u8]) { @all.push((at, copy bytes)) }

pub fn Datagrams.first(self, count: Size) -> List<List<u8>> {
  @all.first_items(count).map(((_, bytes)) => copy bytes)
}

pub fn Datagrams.since(self, began: Moment) -> List<Sent> {
  @all.map(((at, bytes)) => {
    Sample { number, taken, speed } = sample.decode(opened(bytes)) else panic("not a sample")
    Sent { number, speed, dated: taken.round_down(1ms) - began, at: at.round_down(1ms) - began }
  })
}

pub data TappedUdp {}

pub TappedUdp is Udp {
  forward listen, connect, connect_public, write, write_all, send_public, receive, receive_now
  forward reply, reply_all, close

  fn send(self, s: net.Socket, to: net.Host, port: net.Port, bytes: [u8]) -> Udp.send {
    Tap.add(Clock.now(), bytes)
    Udp.send(s, to, port, bytes)
  }
}

pub fn with_meter(option: Str, scene: fn(HostProcess)) {
  scenarios.run(program.main, autostart: false, () => {
    udp_listen_at("server", 9000)
    meter = start_command("{key_setting} --to 127.0.0.1:9000 {option}")
    wait(1s)
    scene(meter)

    // What the tap saw has to reach the server.
    for datagram in Tap.first(4) { expect write_bytes("server", [], 1s).bytes() == datagram }
  })
}

// Gives a meter each line at its time and then ends its input. It has to exit with 0. Returns what
// it sent, and its log.
pub fn run_meter(lines: [Line], option: Str, ending: Str = "\n") -> (List<Sent>, Text) {
  var sends = List<Sent>(), log = ""
  with_meter(option, meter => {
    began = date()
    for (time, text) in lines {
      wait(began + time - date())
      meter.type_text("{text}{ending}")
    }

    meter.close_input()
    expect meter.wait_for_exit(1s) == 0
    (sends, log) = (Tap.since(began), meter.stderr())
  })

  (sends, log)
}

// The meter has to send just these samples, each twice as it's read. At each time in `copies` it
// has to send its last sample once more, unchanged. It may log nothing but `log`.
pub fn expect_samples(
  lines: [Line],
  samples: [Text],
  copies: [Duration] = [],
  log: Str = "",
  option: Str = "--thin",
  ending: Str = "\n",
) {
  (sends, logged) = run_meter(lines, option, ending)
  expect logged == log
  groups = sends.chunks_by(sent => (sent.number, sent.speed, sent.dated)).list()
  expect groups.map(group => group[0].words()) == samples
  for group in groups {
    expect group.size >= 2 and group[0] == group[1] and group[0].at == group[0].dated
  }

  expect groups.flat_map(group => group[2..].map(sent => sent.at)) == copies
}
