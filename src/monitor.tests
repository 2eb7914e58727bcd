import /share/instants { at }
import ./monitor_rig { Rig }

fn working() -> Rig {
  var rig = Rig {}
  expect rig.time_to_resume() == 10m
  rig
}

// One more calm sample would resume work.
fn nearly_settled() -> Rig {
  var rig = Rig {}
  for _ in 0..600 { expect rig.blow(0) == :settling }
  rig
}

fn working_or_nearly() -> Rig {
  if each(true, false) { working() } else { nearly_settled() }
}

test "a new monitor says stop until it has seen ten calm minutes" {
  var rig = Rig {}
  expect rig.wait(1h) == :no_samples
  expect rig.time_to_resume() == 10m
}

test "one sample at or above the stop speed stops work for ten minutes" {
  var rig = working_or_nearly()
  expect rig.blow(each<Speed>(15, 15.01, 42_949_672.95)) == :windy
  expect rig.time_to_resume() == 10m
}

test "wind between the two speeds doesn't stop work" {
  var rig = working()
  for _ in 0..1000 { expect rig.blow(14.99) == :resume }
}

test "wind between the two speeds starts the ten minutes again" {
  var rig = nearly_settled()
  expect rig.blow(10.01) == :not_calm
  expect rig.time_to_resume() == 10m
}

test "three seconds of silence are allowed, and no more" {
  var rig = working()
  expect rig.blow(0, after: 3s) == :resume
  expect rig.wait(3s) == :resume
  expect rig.wait(1us) == :no_samples
  expect rig.time_to_resume() == 10m
}

test "a silence counts even if only the next sample reveals it" {
  var rig = working_or_nearly()
  expect rig.blow(0, after: each(3001ms, 1h)) == :settling
  expect rig.time_to_resume() == 10m - 1s
}

test "one lost sample is a gap" {
  var rig = working_or_nearly()
  _ = rig.measure(0)
  expect rig.time_to_resume() == 10m
}

test "a gap between measurements counts even if they arrive close together" {
  var rig = working()
  early = rig.measure(0)
  expect rig.wait(2s) == :resume and rig.deliver(early) == :resume
  expect rig.blow(0, after: 2s) == :settling
}

test "an anemometer that restarts its numbers starts the ten minutes again" {
  var rig = working_or_nearly()
  rig.number = each<u64>(0, u64.max_value() - 601)
  expect rig.time_to_resume() == 10m
}

test "a repeated calm sample does no harm, and doesn't fill a silence" {
  var rig = working()
  sample = rig.measure(0)
  for _ in 0..3 {
    expect rig.deliver(sample) == :resume and rig.wait(1s) == :resume
  }

  expect rig.wait(1ms) == :no_samples and rig.deliver(sample) == :no_samples
}

test "a calm sample with a wrong date counts for nothing" {
  var rig = nearly_settled()
  sample = rig.measure(0)
  taken = sample.taken + each(-2001ms, 2001ms, 1_000_000h)
  expect rig.deliver(Sample { ..sample, taken }) == :settling
  expect rig.time_to_resume() == 10m
}

test "a gust stops work whatever its date and number" {
  var rig = working_or_nearly()
  expect rig.deliver(Sample { number: 1, taken: at(each(-1h, 1s, 1h)).date, speed: 15 }) == :windy
  expect rig.time_to_resume() == 10m
}

test "a fast clock on either machine doesn't shorten the ten minutes" {
  var rig = nearly_settled()
  sample = rig.measure(0, after: 1ms)
  now = rig.now()
  expect rig.monitor.step(Sample { ..sample, taken: sample.taken + each(0s, 1s) }, now) == :settling

  rig = nearly_settled()
  expect rig.monitor.step(sample, Instant { ..now, steady: now.steady + 1s }) == :settling
}

test "a machine that wakes from sleep says stop" {
  var rig = working()
  now = rig.now()
  expect rig.monitor.step(none, Instant { ..now, date: now.date + 1m }) == :no_samples
}

test "a short sleep counts as a silence too" {
  var rig = working()
  now = rig.now()
  expect rig.monitor.step(none, Instant { ..now, date: now.date + 4s }) == :no_samples
}

test "after the site's clocks are set back, work resumes in ten minutes" {
  var rig = working()
  for seconds in 0..=600 {
    sample = rig.measure(0)
    now = Instant { ..at(rig.elapsed), date: sample.taken - 1h }
    verdict = rig.monitor.step(Sample { ..sample, taken: now.date }, now)
    expect (verdict == :resume) == (seconds == 600)
  }
}

test "the time left runs from 10:00 to 0:01, and only a sample changes it" {
  var rig = Rig {}
  expect rig.monitor.figures() is none
  for seconds_left in reverse 1..=600 {
    expect rig.blow(4.2, after: 0s) == :settling
    expect rig.monitor.figures() == Figures { wind: 4.2, seconds_left }
    expect rig.wait(1s) == :settling
    expect rig.monitor.figures() == Figures { wind: 4.2, seconds_left }
  }

  expect rig.blow(4.2, after: 0s) == :resume and rig.monitor.figures() == Figures { wind: 4.2 }
  expect rig.wait(4s) == :no_samples and rig.monitor.figures() is none
}

test "each sample of a passing gust gives its own words and speed" {
  var rig = working()
  steps: List<(Speed, Verdict)> = [
    (14.99, :resume),
    (15, :windy),
    (18.5, :windy),
    (16, :windy),
    (10.01, :not_calm),
  ]
  for (wind, verdict) in steps {
    expect rig.blow(wind) == verdict and rig.monitor.figures() == Figures { wind }
  }

  expect rig.blow(10) == :settling
  expect rig.monitor.figures() == Figures { wind: 10, seconds_left: 600 }
}

test "the time left goes by the clock that gives less calm, and is rounded up" {
  var rig = Rig {}
  for _ in 0..100 { _ = rig.blow(4.2) }
  (arrived, taken) = each((101s, 100.5s), (100.5s, 101s))
  rig.elapsed = arrived
  expect rig.deliver(Sample { number: 101, taken: at(taken).date, speed: 5 }) == :settling
  expect rig.monitor.figures() == Figures { wind: 5, seconds_left: 8 * 60 + 21 }
}

test "a late sample only gives the figures if it keeps work stopped" {
  var rig = nearly_settled()
  expect rig.deliver_late(3) == :settling
  expect rig.monitor.figures() == Figures { wind: 0, seconds_left: 1 }
  expect rig.deliver_late(20) == :windy and rig.monitor.figures() == Figures { wind: 20 }
  expect rig.deliver_late(12) == :not_calm and rig.monitor.figures() == Figures { wind: 12 }
  expect rig.deliver_late(3) == :not_calm and rig.monitor.figures() == Figures { wind: 12 }
  expect rig.blow(4) == :settling
    and rig.monitor.figures() == Figures { wind: 4, seconds_left: 600 }
}

test "a late sample below the stop speed changes no figure during work" {
  var rig = working()
  expect rig.deliver_late(14.99) == :resume and rig.monitor.figures() == Figures { wind: 10 }
}
