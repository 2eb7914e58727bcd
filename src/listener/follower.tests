import /share/instants { at }

const resume: Status = :told(:resume)

// A follower, with its server and its clocks.
type Rig {
  follower: Follower = Follower.new(at(0s)),
  elapsed: Duration = 0s,
  serial: Serial = Serial { run: 1, number: 0 },
}

fn Rig.issue(edit self, verdict: Verdict, figures: Figures? = none) -> Beacon {
  @serial.number += 1
  Beacon { serial: @serial, sent: at(@elapsed).date, verdict, figures }
}

fn Rig.deliver(edit self, beacon: Beacon) -> Status { @follower.step(beacon, at(@elapsed)) }

fn Rig.tell(edit self, verdict: Verdict, figures: Figures? = none) -> Status {
  beacon = @issue(verdict, figures)
  @deliver(beacon)
}

fn Rig.wait(edit self, time: Duration) -> Status {
  @elapsed += time
  @follower.step(none, at(@elapsed))
}

fn Rig.restart_server(edit self) { @serial = Serial { run: @serial.run + 1, number: 0 } }

// Sends a resume twice a second, and returns how long it is until one is shown.
fn Rig.time_to_resume(edit self) -> Duration {
  for beacons in 0..100 {
    if @tell(:resume) == resume { return 500ms * beacons }
    _ = @wait(500ms)
  }

  panic("resume was never shown")
}

fn working() -> Rig {
  var rig = Rig {}
  expect rig.time_to_resume() == 5s
  rig
}

fn any_stop() -> Verdict { each<Verdict>(:no_samples, :windy, :not_calm, :settling) }

test "a listener shows stop at startup, even to a resume" {
  var rig = Rig {}
  expect rig.wait(0s) == :no_beacons
  expect rig.tell(:resume) == :confirming
}

test "a stop is shown at once, and for five seconds" {
  var rig = working()
  verdict = any_stop()
  expect rig.tell(verdict) == :told(verdict)
  expect rig.time_to_resume() == 5s
}

test "a stop is obeyed whatever its serial and date" {
  var rig = working()
  stop = Beacon {
    serial: Serial { run: 0, number: 0 },
    sent: at(each(-1h, 1h)).date,
    verdict: :windy,
  }

  expect rig.deliver(stop) == :told(:windy)
  expect rig.time_to_resume() == 5s
}

test "three seconds without a beacon are allowed, and no more" {
  var rig = working()
  expect rig.wait(3s) == resume and rig.tell(:resume) == resume
  expect rig.wait(3s) == resume
  expect rig.wait(1us) == :no_beacons
  expect rig.time_to_resume() == 5s
}

test "a stop's reason gives way to a silence" {
  var rig = Rig {}
  expect rig.tell(:windy) == :told(:windy) and rig.wait(3001ms) == :no_beacons
}

test "a repeated resume doesn't fill a silence" {
  var rig = working()
  beacon = rig.issue(:resume)
  for _ in 0..3 {
    expect rig.deliver(beacon) == resume and rig.wait(1s) == resume
  }

  expect rig.wait(1ms) == :no_beacons and rig.deliver(beacon) == :out_of_date
}

test "a delayed resume doesn't override a newer stop, even if its date looks fresh" {
  var rig = working()
  delayed = rig.issue(:resume)
  if each(true, false) { rig.restart_server() }
  _ = rig.tell(any_stop())
  _ = rig.wait(each(0s, 1s, 6s, 1h))
  expect rig.deliver(Beacon { ..delayed, sent: at(rig.elapsed).date }) != resume
}

test "a delayed resume doesn't override the stop at startup or after a silence" {
  var rig = working()
  _ = rig.wait(2900ms)
  delayed = rig.issue(:resume)
  expect rig.wait(200ms) == :no_beacons
  if each(true, false) { rig.follower = Follower.new(at(rig.elapsed)) }
  _ = rig.wait(100ms * each(0..100))
  expect rig.deliver(delayed) != resume
}

test "a delayed resume doesn't end a long silence" {
  var rig = working()
  expect rig.wait(4s) == :no_beacons and rig.wait(1m) == :no_beacons
  delayed = rig.issue(:resume)
  _ = rig.wait(100ms)
  _lost = rig.issue(:windy)
  expect rig.wait(1800ms) == :no_beacons
  expect rig.deliver(delayed) != resume
}

test "a silence stops a crew for five seconds even if it was already stopped" {
  var rig = working()
  _ = rig.tell(any_stop())
  _ = rig.wait(2500ms)
  if each(true, false) { expect rig.tell(:resume) == :confirming }
  _ = rig.wait(2900ms)
  delayed = rig.issue(:resume)
  expect rig.wait(200ms) == :no_beacons
  expect rig.deliver(delayed) == :confirming
}

test "resumes that come over three seconds apart never start work" {
  var rig = if each(true, false) { working() } else { Rig {} }
  interval = each(4s, 9s, 1h)
  is_noticed = each(true, false)
  for _ in 0..10 {
    if is_noticed { _ = rig.wait(interval) } else { rig.elapsed += interval }
    expect rig.tell(:resume) == :confirming
  }
}

test "a resume with a wrong date isn't shown, and a right one still can be" {
  var rig = Rig {}
  _ = rig.wait(1m)
  beacon = rig.issue(:resume)
  sent = beacon.sent + each(-2001ms, 2001ms, 1_000_000h)
  expect rig.deliver(Beacon { ..beacon, sent }) == :out_of_date
  expect rig.time_to_resume() == 5s
}

test "a listener follows a server that has restarted" {
  var rig = working()
  rig.restart_server()
  _ = rig.tell(:no_samples)
  expect rig.time_to_resume() == 5s
}

test "a machine that wakes from sleep shows stop" {
  var rig = working()
  now = at(rig.elapsed)
  expect rig.follower.step(none, Instant { ..now, date: now.date + 1m }) == :no_beacons
}

test "a short sleep counts as a silence, even if a delayed resume comes on waking" {
  var rig = working()
  now = at(rig.elapsed)
  delayed = Beacon { ..rig.issue(:resume), sent: now.date + 3s }
  expect rig.follower.step(delayed, Instant { ..now, date: now.date + 4900ms }) == :confirming
}

test "every status but resume is worded as stop" (status: Status) {
  expect if status == resume {
    status.words() == "RESUME"
  } else {
    status.words().starts_with("STOP: ")
  }
}

const breeze: Figures = Figures { wind: 4.2 }
const gale: Figures = Figures { wind: 20 }

test "a stop only has figures if it's dated within two seconds" {
  var rig = working()
  stop = rig.issue(any_stop(), gale)
  (offset, figures) = each<(Duration, Figures?)>((2s, gale), (2001ms, none))
  sent = stop.sent + offset * each(-1, 1)
  expect rig.deliver(Beacon { ..stop, sent }) == :told(stop.verdict)
  expect rig.follower.shown_figures() == figures
}

test "a repeated stop keeps its figures until it's overtaken" {
  var rig = working()
  stop = rig.issue(:windy, gale)
  for _ in 0..2 {
    expect rig.deliver(stop) == :told(:windy) and rig.follower.shown_figures() == gale
  }

  if each(true, false) { rig.restart_server() }
  _ = rig.tell(each(Verdict.all), breeze)
  expect rig.deliver(stop) == :told(:windy) and rig.follower.shown_figures() is none
}

test "an ignored resume changes no figure" {
  var rig = working()
  overtaken = rig.issue(:resume, breeze)
  verdict = each<Verdict>(:resume, :windy)
  _ = rig.tell(verdict, gale)
  late = Beacon { ..rig.issue(:resume, breeze), sent: at(0s).date }
  expect rig.deliver(each(overtaken, late)) == :told(verdict)
  expect rig.follower.shown_figures() == gale
}

test "the listener's own stops have no figures" {
  var rig = Rig {}
  beacon = rig.issue(:resume, breeze)
  expect rig.deliver(beacon) == :confirming and rig.follower.shown_figures() is none
  expect rig.wait(4s) == :no_beacons and rig.follower.shown_figures() is none
  expect rig.deliver(beacon) == :out_of_date and rig.follower.shown_figures() is none
}
