import /share/instants { at }
import /share/sample { Sample }
import ./monitor { Limits, Monitor }

// A tracker behind a real monitor, with the entries that haven't been looked at.
type Rig {
  monitor: Monitor = Monitor.new(Limits { stop: 15, calm: 10 }),
  tracker: Tracker = Tracker.new(at(0s)),
  elapsed: Duration = 0s,
  date_jump: Duration = 0s,
  number: u64 = 0,
  entries: List<Entry> = [],
}

fn Rig.now(self) -> Instant {
  Instant { ..at(@elapsed), date: date(@elapsed + @date_jump) }
}

fn date(elapsed: Duration) -> Moment { at(elapsed).date }

fn Rig.step(edit self, heard: Sample?) {
  now = @now()
  verdict = @monitor.step(heard, now)
  if @tracker.step(verdict, heard?.speed, now) is some(entry) { @entries.push(entry) }
}

fn Rig.blow(edit self, speed: Speed, seconds: Int = 1) {
  for _ in 0..seconds {
    @measure()
    @step(Sample { number: @number, taken: @now().date, speed })
  }
}

fn Rig.measure(edit self) {
  @elapsed += 1s
  @number += 1
}

fn Rig.wait(edit self, time: Duration) {
  @elapsed += time
  @step(none)
}

fn Rig.last_entry(self) -> Entry { @tracker.last_entry(@now()) }

// The next sample comes twenty minutes after the start.
fn working() -> Rig {
  var rig = Rig {}
  rig.blow(4.2, seconds: 1198)
  rig.blow(14.99)
  expect rig.entries == [Entry { date: date(601s), event: :resumed, wind: 4.2, seconds: 601 }]
  rig.entries.clear()
  rig
}

test "a passing gust gives one entry as it stops work, and one with its peak as work resumes" {
  var rig = working()
  rig.blow(15)
  rig.blow(18.5)
  rig.blow(10.01)
  rig.blow(10, seconds: 1000)
  expect rig.entries == [
    Entry { date: date(20m), event: :gust, wind: 15 },
    Entry { date: date(30m + 3s), event: :resumed, wind: 18.5, seconds: 603 },
  ]
}

test "a lost sample is a gap, unless a gust reveals it" {
  var rig = working()
  rig.measure()  // This one is lost.
  (speed, event, wind) =
    each<(Speed, Event, Speed?)>((5, :gap, none), (12, :gap, none), (16, :gust, 16))
  rig.blow(speed)
  rig.blow(5, seconds: 59)
  rig.wait(500ms)
  expect rig.entries == [Entry { date: date(20m + 1s), event, wind }]
  expect rig.last_entry()
    == Entry { date: date(21m + 500ms), event: :ended, wind: speed, seconds: 59 }
}

test "a gust that reveals a silence is a gust" {
  var rig = working()
  rig.elapsed += 3s
  rig.blow(16)
  expect rig.entries == [Entry { date: date(20m + 3s), event: :gust, wind: 16 }]
}

test "an end during work has no peak or length" {
  expect working().last_entry() == Entry { date: date(1199s), event: :ended }
}

test "a silence or a jump in the date begins a hold, which has no peak until a sample comes" {
  var rig = working()
  (silence, jump) = each((3001ms, 0s), (0s, 1h), (0s, -1h))
  rig.date_jump = jump
  rig.wait(silence)
  expect rig.entries == [Entry { date: rig.now().date, event: :gap }]
  rig.wait(1m)
  expect rig.last_entry() == Entry { date: rig.now().date, event: :ended, seconds: 60 }
}

test "gusts, gaps and jumps in the date within a hold add no entry, and don't alter its length" {
  var rig = Rig {}
  rig.blow(20)
  rig.wait(9s)
  rig.step(Sample { number: 1, taken: date(-1h), speed: 30 })
  rig.date_jump = each(-1h, 1h)
  rig.blow(1, seconds: 601)
  expect rig.entries == [Entry { date: rig.now().date, event: :resumed, wind: 30, seconds: 611 }]
}

test "the sample that ends a hold can be its peak" {
  var rig = Rig {}
  rig.blow(1, seconds: 600)
  rig.blow(9)
  expect rig.entries == [Entry { date: date(601s), event: :resumed, wind: 9, seconds: 601 }]
}
