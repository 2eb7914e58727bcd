import net
import sim
import server/scenarios { move_clock, run_command, start_command, udp_listen_at, wait, write_bytes }
import /share/sample { Sample, Speed }
import /share/scenes { date }
import /share/test_keys { key_setting, opened }
import ./speeds { parse_speed }

with scenarios, Tap = Datagrams {}, Udp = TappedUdp {}

test "each line is sent twice, and an unreadable one leaves a gap" {
  scenarios.run(main, autostart: false, () => {
    udp_listen_at("server", 9000)
    outcome = run_command("{key_setting} --to 127.0.0.1:9000", input: "4.5\nERR\n16\n")
    expect outcome.exit_code == 0 and outcome.stderr.contains("line 2 isn't a speed")

    var received = List<Text>()
    loop {
      datagram = write_bytes("server", [], 1s).bytes()
      if datagram.is_empty() { break }
      Sample { number, speed, .. } = sample.decode(opened(datagram)) else panic("not a sample")
      received.push("{number}: {speed}")
    }

    expect received == ["1: 4.50", "1: 4.50", "3: 16.00", "3: 16.00"]
  })
}

test "a number that's too large for a float is sent as the largest, unless it's negative" {
  expect_samples(
    [(0s, "1e400"), (1s, "-1e400"), (2s, "inf"), (3s, "4.2")],
    ["1: 42949672.95 at 0", "4: 4.20 at 3"],
    log: "line 2 isn't a speed\nline 3 isn't a speed\n",
    option: "",
  )
}

test "a speed may have a sign, spaces or an exponent, but no comma" {
  expect_samples(
    [(0s, "-0"), (1s, "+4.2"), (2s, "18,5"), (3s, " 7 "), (4s, "1e1")],
    ["1: 0.00 at 0", "2: 4.20 at 1", "4: 7.00 at 3", "5: 10.00 at 4"],
    log: "line 3 isn't a speed\n",
    option: "",
  )
}

test "a server that's given by name is refused" {
  scenarios.run(main, autostart: false, () => {
    outcome = run_command("{key_setting} --to crane:9000")
    expect outcome.exit_code == 2
    expect outcome.stderr.contains("--to: has to be an IPv4 address and a port")
  })
}

test "a sample is dated when its line arrives" {
  scenarios.run(main, autostart: false, () => {
    udp_listen_at("server", 9000)
    meter = start_command("{key_setting} --to 127.0.0.1:9000")
    wait(1m)
    typed = date()
    meter.type_text("4.5\n")
    heard = sample.decode(opened(write_bytes("server", [], 1s).bytes())) else panic("not a sample")
    expect 0s <= heard.taken - typed <= 10ms
  })
}

test "a repeated option is refused by its name" {
  scenarios.run(main, autostart: false, () => {
    (name, value) = each(("--to", "127.0.0.1:9001"), ("--thin", ""))
    outcome = run_command("{key_setting} --to 127.0.0.1:9000 --thin {name} {value}", input: "4.2\n")
    expect outcome.exit_code == 2 and outcome.stderr.contains("{name} was given twice")
    expect Udp.send never called
  })
}

// ## Thinning

// What the anemometer prints, and how long after its first line.
type Line = (Duration, Text)

fn repeated(text: Str, period: Duration, count: Size) -> List<Line> {
  List.filled_by(count, i => (period * i, copy text))
}

// The times of `repeated`'s lines, less those on a whole second.
fn between_seconds(period: Duration, count: Size) -> List<Duration> {
  List.filled_by(count, i => period * i).filter(time => time.ms() % 1000 != 0)
}

// A sample in one datagram, and when that was sent. Both times are since the first line.
data Sent { number: u64, speed: Speed, dated: Duration, at: Duration }

fn Sent.words(self) -> Text { "{@number}: {@speed} at {F64(@dated.ms()) / 1000.0}" }

// Notes each send as it's made, since a socket only holds so many.
shared port Tap = Datagrams { add, since }

data Datagrams { all: List<(Moment, List<u8>)> = [] }

fn Datagrams.add(edit self, at: Moment, bytes: [u8]) { @all.push((at, copy bytes)) }

fn Datagrams.since(self, began: Moment) -> List<Sent> {
  @all.map(((at, bytes)) => {
    Sample { number, taken, speed } = sample.decode(opened(bytes)) else panic("not a sample")
    Sent { number, speed, dated: taken.round_down(1ms) - began, at: at.round_down(1ms) - began }
  })
}

data TappedUdp {}

TappedUdp is Udp {
  forward listen, connect, connect_public, write, write_all, send_public, receive, receive_now
  forward reply, reply_all, close

  fn send(self, s: net.Socket, to: net.Host, port: net.Port, bytes: [u8]) -> Udp.send {
    Tap.add(Clock.now(), bytes)
    Udp.send(s, to, port, bytes)
  }
}

// Gives a meter each line at its time and then ends its input. It has to exit with 0. Returns what
// it sent, and its log.
fn run_meter(lines: [Line], option: Str, ending: Str = "\n") -> (List<Sent>, Text) {
  var sends = List<Sent>(), log = ""
  scenarios.run(main, autostart: false, () => {
    udp_listen_at("server", 9000)
    meter = start_command("{key_setting} --to 127.0.0.1:9000 {option}")
    wait(1s)
    began = date()
    for (time, text) in lines {
      wait(began + time - date())
      meter.type_text("{text}{ending}")
    }

    meter.close_input()
    expect meter.wait_for_exit(1s) == 0
    (sends, log) = (Tap.since(began), meter.stderr())
  })

  (sends, log)
}

// The meter has to send just these samples, each twice as it's read. At each time in `copies` it
// has to send its last sample once more, unchanged. It may log nothing but `log`.
fn expect_samples(
  lines: [Line],
  samples: [Text],
  copies: [Duration] = [],
  log: Str = "",
  option: Str = "--thin",
  ending: Str = "\n",
) {
  (sends, logged) = run_meter(lines, option, ending)
  expect logged == log
  groups = sends.chunks_by(sent => (sent.number, sent.speed, sent.dated)).list()
  expect groups.map(group => group[0].words()) == samples
  for group in groups {
    expect group.size >= 2 and group[0] == group[1] and group[0].at == group[0].dated
  }

  expect groups.flat_map(group => group[2..].map(sent => sent.at)) == copies
}

test "--thin sends a steady wind once a second, and nothing more when the input ends" {
  expect_samples(
    repeated("4.2", 100ms, 30),
    ["1: 4.20 at 0", "2: 4.20 at 1", "3: 4.20 at 2"],
    copies: between_seconds(100ms, 30),
  )
}

test "without --thin, every speed is sent" {
  samples = List.filled_by(30, i => "{i + 1}: 4.20 at {F64(i) / 10.0}")
  expect_samples(repeated("4.2", 100ms, 30), samples, option: "")
}

test "--thin skips a falling wind, and rounds up what it sends" {
  expect_samples(
    [(0s, "8"), (250ms, "7.5"), (500ms, "7"), (750ms, "6.5"), (1s, "6.001")],
    ["1: 8.00 at 0", "2: 6.01 at 1"],
    copies: [250ms, 500ms, 750ms],
  )
}

test "the second runs from the last sample sent" {
  expect_samples(
    [(0s, "5"), (999ms, "5"), (1.5s, "5"), (2.25s, "5"), (2.5s, "5")],
    ["1: 5.00 at 0", "2: 5.00 at 1.5", "3: 5.00 at 2.5"],
    copies: [999ms, 2.25s],
  )
}

test "the log counts the skipped lines, and the samples' numbers don't" {
  expect_samples(
    repeated("4", 250ms, 4) + [(1.25s, "ERR"), (1.5s, "4")],
    ["1: 4.00 at 0", "3: 4.00 at 1.5"],
    copies: [250ms, 500ms, 750ms],
    log: "line 5 isn't a speed\n",
  )
}

test "an unreadable line within the second still leaves a gap" {
  expect_samples(
    [(0s, "4"), (250ms, "ERR"), (500ms, "4"), (1s, "4")],
    ["1: 4.00 at 0", "3: 4.00 at 0.5"],
    copies: [1s],
    log: "line 2 isn't a speed\n",
  )
}

test "a stronger speed is sent at once, and begins a new second" {
  expect_samples(
    [(0s, "4"), (100ms, "16"), (100ms, "18"), (200ms, "4"), (300ms, "17"), (1s, "4"), (1.1s, "4")],
    ["1: 4.00 at 0", "2: 16.00 at 0.1", "3: 18.00 at 0.1", "4: 4.00 at 1.1"],
    copies: [200ms, 300ms, 1s],
  )
}

test "a skipped speed sends the last sample again, unless something was just sent" {
  expect_samples(
    [(0s, "4.2"), (300ms, "20"), (320ms, "20"), (400ms, "20"), (500ms, "19"), (1.3s, "19")],
    ["1: 4.20 at 0", "2: 20.00 at 0.3", "3: 19.00 at 1.3"],
    copies: [400ms, 500ms],
  )
}

test "the first speed after a line that isn't one is never skipped" {
  expect_samples(
    [(0s, "4.2"), (100ms, "OVER"), (200ms, "4.2"), (300ms, "4.2")],
    ["1: 4.20 at 0", "3: 4.20 at 0.2"],
    copies: [300ms],
    log: "line 2 isn't a speed\n",
  )
}

test "a speed is only stronger if its sample would be" {
  expect_samples(
    [(0s, "9.991"), (100ms, "10"), (200ms, "10.001")],
    ["1: 10.00 at 0", "2: 10.01 at 0.2"],
    copies: [100ms],
  )
}

test "a jump in the date doesn't alter the second" {
  (jump, second_sample) = each((-1h, "2: 4.20 at -3599"), (1h, "2: 4.20 at 3601"))
  scenarios.run(main, autostart: false, () => {
    udp_listen_at("server", 9000)
    meter = start_command("{key_setting} --to 127.0.0.1:9000 --thin")
    wait(1s)
    began = date()
    for quarter in 0..8 {
      meter.type_text("4.2\n")
      wait(100ms)
      if quarter == 2 { move_clock(jump) }
      wait(150ms)
    }

    expect Tap.since(began).map(sent => sent.words())
      == List<Text>.filled(5, "1: 4.20 at 0") + List<Text>.filled(5, second_sample)
  })
}

test "ten calm minutes end on sample 601" {
  expect_samples(
    repeated("4.2", 250ms, 2401),
    List.filled_by(601, i => "{i + 1}: 4.20 at {i}"),
    copies: between_seconds(250ms, 2401),
  )
}

// Both are coarse, so that equal speeds and waits of exactly 0.05 seconds or a second are common.
type Pause = quarters(Few) | fortieths(Few)
type Few = Int where 0 <= it <= 5
type Wind = Int where 0 <= it <= 3

test "any input gives the samples, the copies and the log of a plain model" (
  steps: List<(Pause, Wind?)>,
) {
  thin = each(true, false)
  var lines = List<Line>(), samples = List<Text>(), repeats = List<Duration>(), log = ""
  var time = 0s, sent = List<(Duration, Wind)>(), unreadable = 0
  for i, (pause, reading) in steps {
    time += match pause {
      :quarters(count) => 250ms * count
      :fortieths(count) => 25ms * count
    }

    wind = reading else {
      lines.push((time, "ERR"))
      log.add("line {i + 1} isn't a speed\n")
      unreadable += 1
      continue
    }

    lines.push((time, "{wind}"))
    is_skipped = thin
      and sent.last() is some((then, speed))
      and time - then < 1s
      and wind <= speed
      and steps[i - 1].1 is not none
    if not is_skipped {
      sent.push((time, wind))
      samples.push("{sent.size + unreadable}: {wind}.00 at {F64(time.ms()) / 1000.0}")
    } else if (sent.map(send => send.0) + repeats).all(then => time - then >= 50ms) {
      repeats.push(time)
    }
  }

  expect_samples(lines, samples, repeats, log, if thin { "--thin" } else { "" })
}

type Ticks = Int where 1 <= it <= 12

// Whatever was lost before, the server can then learn of a gust or an unreadable line.
test "each speed is answered by a datagram that's no weaker, and under 0.05 seconds old" (
  steps: List<(Ticks, Wind?)>,
) {
  var lines = List<Line>(), time = 0s
  for (ticks, reading) in steps {
    time += 10ms * ticks
    lines.push((time, if reading is some(wind) { "{wind}" } else { "OVER" }))
  }

  (sends, _) = run_meter(lines, each("--thin", ""))
  var unreadable_at = 0s
  for i, (read_at, _) in lines {
    wind = steps[i].1 else {
      unreadable_at = read_at
      continue
    }

    expect sends.any(sent => {
      0s <= read_at - sent.at < 50ms
        and sent.speed.units >= wind * 100
        and sent.dated > unreadable_at
    })
  }
}

// ## Line endings

// As `expect_samples`, without --thin, for pieces of input that have their own endings.
fn expect_from_pieces(pieces: [Line], samples: [Text], log: Str = "") {
  sim.set_max_delay(0ms)  // Or the end of the input would be read 2 ms after the last piece.
  expect_samples(pieces, samples, log: log, option: "", ending: "")
}

test "CR, LF and CR LF each end a line, and a prompt empty line is part of the ending" {
  expect_from_pieces(
    [
      (0s, "4.2\r"),
      (1s, "5\r\n"),
      (2s, "6\n"),
      (2.01s, "\n"),
      (3s, "7\n"),
      (3.1s, "\n"),
      (4s, "8\n"),
    ],
    ["1: 4.20 at 0", "2: 5.00 at 1", "3: 6.00 at 2", "4: 7.00 at 3", "6: 8.00 at 4"],
    log: "line 5 isn't a speed\n",
  )
}

test "a terminal's doubled endings cost --thin no numbers" {
  expect_samples(
    repeated("4.2", 100ms, 30),
    ["1: 4.20 at 0", "2: 4.20 at 1", "3: 4.20 at 2"],
    copies: between_seconds(100ms, 30),
    ending: "\n\n",
  )
}

test "a byte-order mark is dropped at the start only, and the last line needs no ending" {
  expect_from_pieces(
    [(0s, "\u{feff}4\n"), (1s, "\u{feff}5\n"), (2s, "6")],
    ["1: 4.00 at 0", "3: 6.00 at 2"],
    log: "line 2 isn't a speed\n",
  )
}

table Symbol | byte: u8 {
  digit      | '1'
  blank      | ' '
  cr         | '\r'
  lf         | '\n'
}

test "any bytes, in any pieces, give the lines of a plain model" (
  steps: List<(Few, List<Symbol>)>,
) {
  var pieces = List<Line>(), input = List<(Duration, u8)>(), time = 0s
  for (pause, symbols) in steps {
    time += 25ms * pause
    pieces.push((time, symbols.map(symbol => symbol.byte).utf8_lossy()))
    input += symbols.map(symbol => (time, symbol.byte))
  }

  var lines = List<Line>(), text = ""
  for i, (read_at, byte) in input {
    if byte is '1' | ' ' {
      text.push(byte)
    } else if not (byte == '\n' and i > 0 and input[i - 1].1 == '\r') {
      lines.push((read_at, replace(edit text, "")))
    }
  }

  if text != "" { lines.push((time, text)) }

  var samples = List<Text>(), log = "", number = 0
  for i, (read_at, line) in lines {
    if line == "" and i > 0 and lines[i - 1].1 != "" and read_at - lines[i - 1].0 < 50ms {
      continue
    }

    number += 1
    match parse_speed(line) {
      some(speed) => samples.push("{number}: {speed} at {F64(read_at.ms()) / 1000.0}")
      none => log.add("line {number} isn't a speed\n")
    }
  }

  expect_from_pieces(pieces, samples, log)
}
