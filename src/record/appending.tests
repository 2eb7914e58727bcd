import system { FakeDisk }
import ../holds

with Fs, Disk, FileInfo, FileControl = FakeDisk.new()

const started: Entry = Entry { date: Moment.epoch(), event: :started }

fn any_locking() -> Locking { each<Locking>(:wait_up_to(0s), :ignore_lock) }

test "with the lock or without, an empty record gets its header and a cut-off line its end" {
  (before, after) = each<(Text, Text)>(("", text.header), ("2027,gu", "2027,gu\n"), ("x\n", "x\n"))
  io.save("holds.csv", before)
  event = each<holds.Event>(:started, :gap)
  append("holds.csv", [Entry { ..started, event }], any_locking())
  Disk.restart(each(0..10))
  expect io.read_text("holds.csv") == "{after}1970-01-01T00:00:00.000Z,{event.name},,\n"
}

// A run begins with this, and io's page doesn't say what it does with no lines.
test "appending no lines still ends a cut-off line, and syncs it" {
  io.save("holds.csv", "2027,gu")
  append_lines("holds.csv", "", header: "", any_locking())
  Disk.restart(each(0..10))
  expect io.read_text("holds.csv") == "2027,gu\n"
}

test "a power cut as a run begins never joins its first line to one that a crash left unsynced" {
  locking = any_locking()
  io.save("holds.csv", "2027,gu")
  :ok(crashed) = FileControl.open_append(:path("holds.csv"), 0o666) else panic("it didn't open")
  expect FileControl.append(crashed, each("st", "st,18.00,\n")) is :done

  Disk.power_loss_after = each(0..6)
  append("holds.csv", [started], locking) catch _ {}
  Disk.restart(each(0..10))
  for line in io.read("holds.csv").split('\n') {
    expect not (line.starts_with("2027") and line.contains("1970"))
  }
}
