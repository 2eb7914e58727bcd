// Splits the anemometer's output into lines, which may end in CR, LF or CR LF.
import io

// A terminal with default settings turns CR LF into two LFs, so one empty line that comes this soon
// after a line with text is part of its ending.
const ending_window = 50ms

const byte_order_mark = "\u{feff}"

type Splitter {
  unended: List<u8> = [],
  is_first_line: Bool = true,
  follows_cr: Bool = false,              // whether the last byte was a CR
  text_ended_at: MonotonicTime? = none,  // when the last line was read, unless it was empty
}

// Passes on each line of standard input, without its ending, as soon as that begins.
pub fn each_from_stdin(handle: fn([u8])) {
  var splitter = Splitter {}
  while io.read_stdin_chunk() is some(piece) { splitter.split(piece, Clock.monotonic(), handle) }
  if not splitter.unended.is_empty() { splitter.end_line(Clock.monotonic(), handle) }
}

fn Splitter.split(edit self, piece: [u8], now: MonotonicTime, handle: fn([u8])) {
  for byte in piece {
    if byte is not '\r' | '\n' {
      @unended.push(byte)
    } else if not (byte == '\n' and @follows_cr) {
      @end_line(now, handle)
    }

    @follows_cr = byte == '\r'
  }
}

fn Splitter.end_line(edit self, now: MonotonicTime, handle: fn([u8])) {
  line = if @is_first_line {
    @unended.strip_prefix(byte_order_mark) else @unended
  } else {
    @unended
  }

  is_ending = line.is_empty() and @text_ended_at is some(then) and now - then < ending_window
  if not is_ending { handle(line) }
  @text_ended_at = if line.is_empty() { none } else { now }
  @is_first_line = false
  @unended.clear()
}
