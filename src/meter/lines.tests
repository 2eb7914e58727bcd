// How the running meter splits its input into lines.
import sim
import server/scenarios
import ./meter_scene { Datagrams, Line, Tap, TappedUdp, between_seconds, expect_samples, repeated }
import ./speeds { parse_speed }

with scenarios, Tap = Datagrams {}, Udp = TappedUdp {}

// As `expect_samples`, without --thin, for pieces of input that have their own endings.
fn expect_from_pieces(pieces: [Line], samples: [Text], log: Str = "") {
  sim.set_max_delay(0ms)  // Or the end of the input would be read 2 ms after the last piece.
  expect_samples(pieces, samples, log: log, option: "", ending: "")
}

test "CR, LF and CR LF each end a line, and a prompt empty line is part of the ending" {
  expect_from_pieces(
    [
      (0s, "4.2\r"),
      (1s, "5\r\n"),
      (2s, "6\n"),
      (2.01s, "\n"),
      (3s, "7\n"),
      (3.1s, "\n"),
      (4s, "8\n"),
    ],
    ["1: 4.20 at 0", "2: 5.00 at 1", "3: 6.00 at 2", "4: 7.00 at 3", "6: 8.00 at 4"],
    log: "line 5 isn't a speed\n",
  )
}

test "a terminal's doubled endings cost --thin no numbers" {
  expect_samples(
    repeated("4.2", 100ms, 30),
    ["1: 4.20 at 0", "2: 4.20 at 1", "3: 4.20 at 2"],
    copies: between_seconds(100ms, 30),
    ending: "\n\n",
  )
}

test "a byte-order mark is dropped at the start only, and the last line needs no ending" {
  expect_from_pieces(
    [(0s, "\u{feff}4\n"), (1s, "\u{feff}5\n"), (2s, "6")],
    ["1: 4.00 at 0", "3: 6.00 at 2"],
    log: "line 2 isn't a speed\n",
  )
}

// In fortieths of a second.
type Pause = Int where 0 <= it <= 5

table Symbol | byte: u8 {
  digit      | '1'
  blank      | ' '
  cr         | '\r'
  lf         | '\n'
}

test "any bytes, in any pieces, give the lines of a plain model" (
  steps: List<(Pause, List<Symbol>)>,
) {
  var pieces = List<Line>(), input = List<(Duration, u8)>(), time = 0s
  for (pause, symbols) in steps {
    time += 25ms * pause
    pieces.push((time, symbols.map(symbol => symbol.byte).utf8_lossy()))
    input += symbols.map(symbol => (time, symbol.byte))
  }

  var lines = List<Line>(), text = ""
  for i, (read_at, byte) in input {
    if byte is '1' | ' ' {
      text.push(byte)
    } else if not (byte == '\n' and i > 0 and input[i - 1].1 == '\r') {
      lines.push((read_at, replace(edit text, "")))
    }
  }

  if text != "" { lines.push((time, text)) }

  var samples = List<Text>(), log = "", number = 0
  for i, (read_at, line) in lines {
    if line == "" and i > 0 and lines[i - 1].1 != "" and read_at - lines[i - 1].0 < 50ms {
      continue
    }

    number += 1
    match parse_speed(line) {
      some(speed) => samples.push("{number}: {speed} at {F64(read_at.ms()) / 1000.0}")
      none => log.add("line {number} isn't a speed\n")
    }
  }

  expect_from_pieces(pieces, samples, log)
}
