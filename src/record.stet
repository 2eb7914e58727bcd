// Keeps the record of holds. A task of its own writes the lines, so the server never waits for the
// disk.
import cli
import cores
import error
import io
import tasks
import /share/timing
import /share/warnings { Warnings }
import ./holds { Entry }

const header = "date,event,wind,seconds\n"

// No beacon is sent until the record has opened, so a stalled disk mustn't hang the start.
const open_timeout = 5s

// How long a server that's ending waits for the disk. It has to fit in a shutdown's grace.
const close_timeout = 1s

const changed = tasks.Notify.new()

// The entries that have yet to be written. None of these operations can wait or fail.
pub shared port Backlog = Unwritten { add, next, is_empty, close, is_closed }

default Backlog = Unwritten {}

// It needs no limit, since a hold has two entries and lasts at least ten minutes.
pub type Unwritten { entries: Deque<Entry> = Deque(), is_open: Bool = true }

pub fn Unwritten.add(edit self, entry: Entry) {
  @entries.push_back(entry)
  changed.wake_all()
}

pub fn Unwritten.next(edit self) -> Entry? { @entries.pop_front() }

pub fn Unwritten.is_empty(self) -> Bool { @entries.size == 0 }

pub fn Unwritten.close(edit self) {
  @is_open = false
  changed.wake_all()
}

pub fn Unwritten.is_closed(self) -> Bool { not @is_open }

// A line in the state file would keep the server from ever starting again.
pub fn check_apart(file: Path, state: Path) {
  if at_startup(file, () => io.is_same_file(file, state)) {
    fail error.other("--record and --state have to be different files")
  }
}

// Creates the record if it's missing, and fails if it can't be opened.
pub fn check_opens(file: Path) {
  at_startup(file, () => {
    // Another program's lock only makes the lines wait, and mustn't keep the server from starting.
    _ = io.open_appender(file, wait: 0s) catch e {
      if e.reason is not :busy { fail e }
    }
  })
}

fn at_startup<R: Owned>(file: Path, work: concurrent fn() -> R fails io.Error) -> R {
  tasks.limit_waits(open_timeout, () => cores.without_blocking(work)) catch cores.Interrupted(_) {
    fail error.other("{file.display()} took too long to open")
  }
}

// Runs `serve`, and meanwhile writes what it adds to the backlog to `file`, if there is one.
pub fn keep<E>(file: cli.File?, serve: fn() fails E) fails E {
  _ = tasks.all(
    () => {
      _closing = Closing {}
      serve()
    },
    // The last entry comes after a shutdown's cancel, so only the timeout may interrupt a write.
    () => tasks.uncanceled(
      forever,
      () => tasks.cancel_when(() => write_backlog(file), await_close_timeout),
    ),
  )
}

unique type Closing {} cleanup Backlog.close()

fn await_close_timeout() {
  if changed.wait_until(forever, () => Backlog.is_closed()) { _ = tasks.sleep(close_timeout) }
}

fn write_backlog(file: cli.File?) {
  var warnings = Warnings.new()
  while changed.wait_until(forever, () => Backlog.is_closed() or not Backlog.is_empty()) {
    entry = Backlog.next() else return
    if file is some(known) {
      cores.without_blocking(() => write(known.path(), entry)) catch _ {
        warnings.report(:not_recorded)
      }
    }
  }
}

fn write(file: Path, entry: Entry) {
  if entry.event == :started { secure_last_line(file) }
  io.append_lines(file, line(entry), header)
}

// A crash may have left the last line cut off, or not yet on the disk. Its newline has to get there
// first, or a power cut could lose that and keep the next line, which would join the two.
fn secure_last_line(file: Path) {
  var log = io.open_appender(file)
  if log.size > 0 and log.file.read_exact(log.size - 1, 1) is not some(['\n']) { log.add("\n") }
  log.sync()
}

fn line(entry: Entry) -> Text {
  wind = if entry.wind is some(speed) { "{speed}" } else { "" }
  seconds = if entry.seconds is some(length) { "{length}" } else { "" }
  "{timing.as_printed(entry.date)},{entry.event.name},{wind},{seconds}\n"
}
