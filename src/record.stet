// Keeps the record of holds. A task of its own writes the lines, so the server never waits for the
// disk.
import cli
import cores
import io
import tasks
import unix { FileControl }
import /share/timing
import /share/warnings { Warnings }
import ./holds { Entry }

const header = "date,event,wind,seconds\n"

// How long a server that's ending waits for the disk. It has to fit in a shutdown's grace.
const close_timeout = 1s

// How much of that it gives another program to finish with its lock, before it writes anyway.
const lock_timeout = 250ms

const changed = tasks.Notify.new()

// The entries that have yet to be written. None of these operations can wait or fail.
pub shared port Backlog = Unwritten { add, take_all, is_empty, close, is_closed }

default Backlog = Unwritten {}

// It needs no limit, since a hold has two entries and lasts at least ten minutes.
pub type Unwritten { entries: List<Entry> = [], is_open: Bool = true }

pub fn Unwritten.add(edit self, entry: Entry) {
  @entries.push(entry)
  changed.wake_all()
}

pub fn Unwritten.take_all(edit self) -> List<Entry> { replace(edit @entries, []) }

pub fn Unwritten.is_empty(self) -> Bool { @entries.size == 0 }

pub fn Unwritten.close(edit self) {
  @is_open = false
  changed.wake_all()
}

pub fn Unwritten.is_closed(self) -> Bool { not @is_open }

// Runs `serve`, and meanwhile writes what it adds to the backlog to `file`, if there is one.
pub fn keep<E>(file: cli.File?, serve: fn() fails E) fails E {
  _ = tasks.all(
    () => {
      _closing = Closing {}
      serve()
    },
    // The last entry comes after a shutdown's cancel, so only the timeout may interrupt a write.
    () => tasks.uncanceled(
      forever,
      () => tasks.cancel_when(() => write_backlog(file), await_close_timeout),
    ),
  )
}

unique type Closing {} cleanup Backlog.close()

fn await_close() -> Bool { changed.wait_until(forever, () => Backlog.is_closed()) }

fn await_close_timeout() {
  if await_close() { _ = tasks.sleep(close_timeout) }
}

fn write_backlog(file: cli.File?) {
  var warnings = Warnings.new()
  while changed.wait_until(forever, () => Backlog.is_closed() or not Backlog.is_empty()) {
    entries = Backlog.take_all()
    if entries.is_empty() { return }
    if file is some(known) {
      write(known.path(), entries) catch _ { warnings.report(:not_recorded) }
    }
  }
}

// Waits for another program's lock only while the server runs. The entries that are added meanwhile
// go in the same write, since a shutdown hasn't the time to sync each one.
fn write(file: Path, take entries: List<Entry>) {
  while not Backlog.is_closed() {
    if cores.without_blocking(() => write_in_turn(file, entries, wait: 0s)) { return }
    tasks.cancel_when(() => await_unlock(file), () => _ = await_close())
    entries += Backlog.take_all()
  }

  cores.without_blocking(() => {
    if not write_in_turn(file, entries, wait: lock_timeout) { write_despite_lock(file, entries) }
  })
}

// Any failure is left for the next write to meet.
fn await_unlock(file: Path) {
  cores.without_blocking(() => _ = io.open_appender(file)) catch _ {}
}

// Returns false, with no entry written, if the record stays locked for all of `wait`.
fn write_in_turn(file: Path, entries: [Entry], wait: Duration) -> Bool {
  {
    if begins_run(entries) { secure_last_line(file, wait) }
    io.append_lines(file, lines(entries), header, wait)
    true
  } catch io.Error { reason: :busy, .. } {
    false
  }
}

// A crash may have left the last line cut off, or not yet on the disk. Its newline has to get there
// first, or a power cut could lose that and keep the next line, which would join the two.
fn secure_last_line(file: Path, wait: Duration) {
  var log = io.open_appender(file, wait: wait)
  if is_cut_off(log.file) { log.add("\n") }
  log.sync()
}

// All of io's ways to append take the lock, and `File.add` could write over what its holder adds.
fn write_despite_lock(file: Path, entries: [Entry]) {
  log = match FileControl.open_append(:path(file), 0o666) {
    :ok(handle) => io.File.of(handle, file.display())
    :failed(reason) => fail io.error(file, reason)
  }

  if is_cut_off(io.open(file)) { append(log, "\n") }
  if begins_run(entries) { log.sync() }
  append(log, if log.size() == 0 { header + lines(entries) } else { lines(entries) })
  log.sync()
}

fn append(log: io.File, text: Str) {
  if FileControl.append(log.handle, text) is :failed(reason) { fail log.error(reason) }
}

fn begins_run(entries: [Entry]) -> Bool { entries.first()?.event == :started }

fn is_cut_off(log: io.File) -> Bool {
  size = log.size()
  size > 0 and log.read_exact(size - 1, 1) is not some(['\n'])
}

fn lines(entries: [Entry]) -> Text { entries.map(line).join("") }

fn line(entry: Entry) -> Text {
  wind = if entry.wind is some(speed) { "{speed}" } else { "" }
  seconds = if entry.seconds is some(length) { "{length}" } else { "" }
  "{timing.as_printed(entry.date)},{entry.event.name},{wind},{seconds}\n"
}
