// Turns verdicts into beacons: at once when the verdict changes, and twice a second otherwise.
import /share/beacon { Beacon, Figures, Serial, Verdict }
import /share/timing { Instant }

const interval = 500ms

pub type Announcer { serial: Serial, latest: (Verdict, MonotonicTime)? = none }

pub fn Announcer.new(run: u64) -> Announcer { Announcer { serial: Serial { run, number: 0 } } }

// Returns the beacon to send now, if one is due.
pub fn Announcer.next(edit self, verdict: Verdict, figures: Figures?, now: Instant) -> Beacon? {
  // A verdict is only held back if the last beacon said the same, under half a second ago.
  claim if result is none {
    identical(self, old self)
      and @latest is some((said, when))
      and said == verdict
      and now.steady - when < 500ms
  }

  // And then it always is, whatever the figures are.
  claim if old @latest is some((said, when)) and said == verdict and now.steady - when < 500ms {
    result is none
  }

  claim if result is some(beacon) {
    beacon.verdict == verdict
      and beacon.figures == figures
      and beacon.sent == now.date
      and beacon.serial == @serial
      and @serial.run == old @serial.run
      and @serial.number > old @serial.number
      and @latest == (verdict, now.steady)
  }

  if @latest is some((said, when)) and said == verdict and now.steady - when < interval {
    return none
  }

  @latest = (verdict, now.steady)
  @serial.number += 1
  Beacon { serial: @serial, sent: now.date, verdict, figures }
}
