// Adds entries to the record's file, each on a line of its own.
import io
import unix { FileControl }
import ../holds { Entry }
import ./text

// What to do about another program's lock on the record.
pub type Locking = wait_up_to(Duration) | ignore_lock

// Returns once the entries are on the disk. Fails with `:busy`, and no entry written, if the wait
// for a lock runs out.
pub fn append(record: Path, entries: [Entry], locking: Locking) {
  // A crash may have left the last line cut off, or not yet on the disk. Its newline has to get
  // there first, or a power cut could lose that and keep the next line, which would join the two.
  if entries.first()?.event == :started { append_lines(record, "", header: "", locking) }
  append_lines(record, text.lines(entries), text.header, locking)
}

// Gives an empty file the header, or ends a line that was cut off. Then it adds the lines, if there
// are any, and syncs.
fn append_lines(record: Path, lines: Str, header: Str, locking: Locking) {
  match locking {
    :wait_up_to(time) => io.append_lines(record, lines, header, time)
    :ignore_lock => append_lines_unlocked(record, lines, header)
  }
}

// All of io's ways to append take the lock, and `File.add` could write over what its holder adds.
fn append_lines_unlocked(record: Path, lines: Str, header: Str) {
  file = match FileControl.open_append(:path(record), 0o666) {
    :ok(handle) => io.File.of(handle, record.display())
    :failed(reason) => fail io.error(record, reason)
  }

  lead = if is_cut_off(io.open(record)) { "\n" } else if file.size() == 0 { header } else { "" }
  if FileControl.append(file.handle, lead + lines) is :failed(reason) { fail file.error(reason) }
  file.sync()
}

fn is_cut_off(file: io.File) -> Bool {
  size = file.size()
  size > 0 and file.read_exact(size - 1, 1) is not some(['\n'])
}
