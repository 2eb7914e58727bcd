import /share/instants { at }
import /share/sample { Sample }
import ./monitor_rig { Rig }

// A tracker behind a real monitor, with the entries that haven't been looked at.
type Site { rig: Rig = Rig {}, tracker: Tracker = Tracker.new(at(0s)), entries: List<Entry> = [] }

fn date(elapsed: Duration) -> Moment { at(elapsed).date }

fn Site.track(edit self, verdict: Verdict, speed: Speed?) {
  if @tracker.step(verdict, speed, @rig.now()) is some(entry) { @entries.push(entry) }
}

fn Site.blow(edit self, speed: Speed, seconds: Int = 1) {
  for _ in 0..seconds { @track(@rig.blow(speed), speed) }
}

fn Site.deliver(edit self, sample: Sample) { @track(@rig.deliver(sample), sample.speed) }

fn Site.wait(edit self, time: Duration) { @track(@rig.wait(time), none) }

fn Site.last_entry(self) -> Entry { @tracker.last_entry(@rig.now()) }

// The next sample comes twenty minutes after the start.
fn working() -> Site {
  var site = Site {}
  site.blow(4.2, seconds: 1198)
  site.blow(14.99)
  expect site.entries == [Entry { date: date(601s), event: :resumed, wind: 4.2, seconds: 601 }]
  site.entries.clear()
  site
}

test "a passing gust gives one entry as it stops work, and one with its peak as work resumes" {
  var site = working()
  site.blow(15)
  site.blow(18.5)
  site.blow(10.01)
  site.blow(10, seconds: 1000)
  expect site.entries == [
    Entry { date: date(20m), event: :gust, wind: 15 },
    Entry { date: date(30m + 3s), event: :resumed, wind: 18.5, seconds: 603 },
  ]
}

test "a lost sample is a gap, unless a gust reveals it" {
  var site = working()
  _ = site.rig.measure(0)  // This one is lost.
  (speed, event, wind) =
    each<(Speed, Event, Speed?)>((5, :gap, none), (12, :gap, none), (16, :gust, 16))
  site.blow(speed)
  site.blow(5, seconds: 59)
  site.wait(500ms)
  expect site.entries == [Entry { date: date(20m + 1s), event, wind }]
  expect site.last_entry()
    == Entry { date: date(21m + 500ms), event: :ended, wind: speed, seconds: 59 }
}

test "a gust that reveals a silence is a gust" {
  var site = working()
  site.rig.elapsed += 3s
  site.blow(16)
  expect site.entries == [Entry { date: date(20m + 3s), event: :gust, wind: 16 }]
}

test "an end during work has no peak or length" {
  expect working().last_entry() == Entry { date: date(1199s), event: :ended }
}

test "a silence or a jump in the date begins a hold, which has no peak until a sample comes" {
  var site = working()
  (silence, jump) = each((3001ms, 0s), (0s, 1h), (0s, -1h))
  site.rig.date_jump = jump
  site.wait(silence)
  expect site.entries == [Entry { date: site.rig.now().date, event: :gap }]
  site.wait(1m)
  expect site.last_entry() == Entry { date: site.rig.now().date, event: :ended, seconds: 60 }
}

test "gusts, gaps and jumps in the date within a hold add no entry, and don't alter its length" {
  var site = Site {}
  site.blow(20)
  site.wait(9s)
  site.deliver(Sample { number: 1, taken: date(-1h), speed: 30 })
  site.rig.date_jump = each(-1h, 1h)
  site.blow(1, seconds: 601)
  expect site.entries
    == [Entry { date: site.rig.now().date, event: :resumed, wind: 30, seconds: 611 }]
}

test "the sample that ends a hold can be its peak" {
  var site = Site {}
  site.blow(1, seconds: 600)
  site.blow(9)
  expect site.entries == [Entry { date: date(601s), event: :resumed, wind: 9, seconds: 601 }]
}
