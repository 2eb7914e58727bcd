// Numbers the server's runs, so that listeners can put beacons in order across a restart, whatever
// the clock has done meanwhile.
import error
import io

// The date gives a floor, so that the numbers usually go on rising even if the file is lost.
fn next_run(saved: [u8]?, now: Moment) -> u64? {
  claim if saved is some(bytes) and result is some(run) {
    bytes.trim().to_u64() is some(earlier) and run > earlier
  }

  previous = if saved is some(bytes) { try bytes.trim().to_u64() } else { 0 }
  max(try previous.checked_add(1), u64(max(now.ms(), 0)))
}

// Returns a number above that of every earlier run, once it's safely on the disk.
pub fn begin(file: Path) -> u64 {
  now = Clock.now()
  var run = u64(0)
  io.update(file, saved => {
    run = next_run(saved, now)
      else fail error.other("{file.display()} doesn't hold a usable run number")
    "{run}\n".into_bytes()
  })

  run
}
