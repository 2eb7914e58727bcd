// Adds entries to the record's file.
import io
import unix { FileControl }
import ../holds { Entry }
import ./text { header, lines }

// Returns false, with no entry written, if the record stays locked for all of `wait`.
pub fn append_in_turn(file: Path, entries: [Entry], wait: Duration) -> Bool {
  {
    if begins_run(entries) { secure_last_line(file, wait) }
    io.append_lines(file, lines(entries), header, wait)
    true
  } catch io.Error { reason: :busy, .. } {
    false
  }
}

// A crash may have left the last line cut off, or not yet on the disk. Its newline has to get there
// first, or a power cut could lose that and keep the next line, which would join the two.
fn secure_last_line(file: Path, wait: Duration) {
  var log = io.open_appender(file, wait: wait)
  if is_cut_off(log.file) { log.add("\n") }
  log.sync()
}

// All of io's ways to append take the lock, and `File.add` could write over what its holder adds.
pub fn append_despite_lock(file: Path, entries: [Entry]) {
  log = match FileControl.open_append(:path(file), 0o666) {
    :ok(handle) => io.File.of(handle, file.display())
    :failed(reason) => fail io.error(file, reason)
  }

  if is_cut_off(io.open(file)) { append(log, "\n") }
  if begins_run(entries) { log.sync() }
  append(log, if log.size() == 0 { header + lines(entries) } else { lines(entries) })
  log.sync()
}

fn append(log: io.File, text: Str) {
  if FileControl.append(log.handle, text) is :failed(reason) { fail log.error(reason) }
}

fn begins_run(entries: [Entry]) -> Bool { entries.first()?.event == :started }

fn is_cut_off(log: io.File) -> Bool {
  size = log.size()
  size > 0 and log.read_exact(size - 1, 1) is not some(['\n'])
}
