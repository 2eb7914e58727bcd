// Holds the entries that have yet to be written, between the task that decides and the writer.
import tasks
import ../holds { Entry }

const changed = tasks.Notify.new()

// None of these operations can wait or fail.
pub shared port Backlog = Unwritten { add, take_all, is_empty, close, is_closed }

default Backlog = Unwritten {}

// It needs no limit, since a hold has two entries and lasts at least ten minutes.
pub type Unwritten { entries: List<Entry> = [], is_open: Bool = true }

pub fn Unwritten.add(edit self, entry: Entry) {
  @entries.push(entry)
  changed.wake_all()
}

pub fn Unwritten.take_all(edit self) -> List<Entry> { replace(edit @entries, []) }

pub fn Unwritten.is_empty(self) -> Bool { @entries.size == 0 }

pub fn Unwritten.close(edit self) {
  @is_open = false
  changed.wake_all()
}

pub fn Unwritten.is_closed(self) -> Bool { not @is_open }

// Waits for entries, and takes them all. Returns none once the backlog is closed and empty, or if
// the task is canceled.
pub fn next_batch() -> List<Entry>? {
  if not changed.wait_until(forever, () => Backlog.is_closed() or not Backlog.is_empty()) {
    return none
  }

  if Backlog.is_empty() { none } else { Backlog.take_all() }
}

// Returns false if the task is canceled first.
pub fn await_close() -> Bool { changed.wait_until(forever, () => Backlog.is_closed()) }
