// Gets the server's two files ready, before any beacon is sent.
import cli
import cores
import error
import io
import tasks
import ./runs

// No beacon is sent until the record has opened, so a stalled disk mustn't hang the start.
const open_timeout = 5s

// Returns this run's number, once it's saved and any record has opened.
pub fn prepare_files(state: cli.File, record: cli.File?) -> u64 {
  record_file = record else return runs.begin(state.path())

  // The files are compared twice, since saving the state may create it, or break a link to it.
  check_apart(record_file.path(), state.path())
  run = runs.begin(state.path())
  check_apart(record_file.path(), state.path())
  check_opens(record_file.path())
  run
}

// A line in the state file would keep the server from ever starting again.
fn check_apart(record: Path, state: Path) {
  if with_open_timeout(record, () => io.is_same_file(record, state)) {
    fail error.other("--record and --state have to be different files")
  }
}

// Creates the record if it's missing, and fails if it can't be opened.
fn check_opens(record: Path) {
  with_open_timeout(record, () => {
    // Another program's lock only makes the lines wait, and mustn't keep the server from starting.
    _ = io.open_appender(record, wait: 0s) catch e {
      if e.reason is not :busy { fail e }
    }
  })
}

fn with_open_timeout<R: Owned>(record: Path, work: concurrent fn() -> R fails io.Error) -> R {
  tasks.limit_waits(open_timeout, () => cores.without_blocking(work)) catch cores.Interrupted(_) {
    fail error.other("{record.display()} took too long to open")
  }
}
