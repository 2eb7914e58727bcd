// Writes the backlog to the record in a task of its own, so the server never waits for the disk.
import cli
import cores
import io
import tasks
import /share/warnings { Warnings }
import ../holds { Entry }
import ./appending
import ./backlog { Backlog }

// How long a server that's ending waits for the disk. It has to fit in a shutdown's grace.
const close_timeout = 1s

// How much of that it gives another program to finish with its lock, before it writes anyway.
const lock_timeout = 250ms

// Runs `serve`, and meanwhile writes what it adds to the backlog to `record`, if there is one.
pub fn run_beside<E>(record: cli.File?, serve: fn() fails E) fails E {
  _ = tasks.all(
    () => {
      _closing = Closing {}
      serve()
    },
    // The last entry comes after a shutdown's cancel, so only the timeout may interrupt a write.
    () => tasks.uncanceled(
      forever,
      () => tasks.cancel_when(() => drain_backlog(record), await_close_timeout),
    ),
  )
}

unique type Closing {} cleanup Backlog.close()

fn await_close_timeout() {
  if backlog.await_close() { _ = tasks.sleep(close_timeout) }
}

fn drain_backlog(record: cli.File?) {
  var warnings = Warnings.new()
  while backlog.next_batch() is some(entries) {
    if record is some(file) {
      append_batch(file.path(), entries) catch _ { warnings.report(:not_recorded) }
    }
  }
}

// Waits for another program's lock only while the server runs. The entries that are added meanwhile
// go in the same write, since a shutdown hasn't the time to sync each one.
fn append_batch(record: Path, take entries: List<Entry>) {
  while not Backlog.is_closed() {
    if cores.without_blocking(() => append_in_turn(record, entries, wait: 0s)) { return }
    tasks.cancel_when(() => await_unlock(record), () => _ = backlog.await_close())
    entries += Backlog.take_all()
  }

  cores.without_blocking(() => {
    if not append_in_turn(record, entries, wait: lock_timeout) {
      appending.append(record, entries, :ignore_lock)
    }
  })
}

// Returns false, with no entry written, if the record stays locked for all of `wait`.
fn append_in_turn(record: Path, entries: [Entry], wait: Duration) -> Bool {
  appending.append(record, entries, :wait_up_to(wait)) catch io.Error { reason: :busy, .. } {
    return false
  }

  true
}

// Any failure is left for the next write to meet.
fn await_unlock(record: Path) {
  cores.without_blocking(() => _ = io.open_appender(record)) catch _ {}
}
