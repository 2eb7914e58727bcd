// Decides from the samples whether crews may work.
import /share/beacon { Verdict }
import /share/sample { Sample, Speed }
import /share/timing { Instant, has_expired, is_fresh, max_silence }

const calm_period = 10m

// The supervisor's two speeds.
pub data Limits { stop: Speed, calm: Speed } where calm < stop

data Reading { sample: Sample, arrived: MonotonicTime }

type Phase = no_samples | windy | settling(since: Reading) | working

// `latest` is the newest sample that arrived in time, until it expires.
pub type Monitor { limits: Limits, latest: Reading? = none, phase: Phase = :no_samples }

// Nothing is kept from an earlier run, so a restart means stop and ten new minutes.
pub fn Monitor.new(limits: Limits) -> Monitor { Monitor { limits } }

// Moves on to `now`, takes in the sample that has just arrived, if any, and returns what to tell
// the crews.
pub fn Monitor.step(edit self, heard: Sample?, now: Instant) -> Verdict {
  if @latest is some(latest) and has_expired(latest.sample.taken, latest.arrived, now) {
    @latest = none
  }

  if @latest is none { @phase = :no_samples }
  if heard is some(sample) { @take_in(sample, now) }

  match @phase {
    :no_samples => :no_samples
    :windy => :windy
    :settling(_) => :settling
    :working => :resume
  }
}

// A sample that's late or repeated can stop work, but it never counts toward resuming it.
fn Monitor.take_in(edit self, sample: Sample, now: Instant) {
  reading = Reading { sample, arrived: now.steady }
  is_new = is_fresh(sample.taken, now) and not is_behind(sample, @latest)
  if is_new {
    if @latest is some(latest) and not follows(sample, latest.sample) { @phase = :no_samples }
    @latest = reading
  }

  is_too_strong = if @phase is :working {
    sample.speed >= @limits.stop
  } else {
    sample.speed > @limits.calm
  }

  if is_too_strong {
    @phase = :windy
  } else if is_new {
    match @phase {
      :no_samples | :windy => @phase = :settling(reading)
      :settling(since) => if spans_calm_period(since, reading) { @phase = :working }
      :working => {}
    }
  }
}

// Dates come before numbers, because the numbers start again when the anemometer does.
fn is_behind(sample: Sample, latest: Reading?) -> Bool {
  latest is some(known)
    and (sample.taken, sample.number) <= (known.sample.taken, known.sample.number)
}

fn follows(sample: Sample, previous: Sample) -> Bool {
  previous.number.checked_add(1) == sample.number and sample.taken - previous.taken <= max_silence
}

// Both clocks have to agree, so that neither one can shorten the wait.
fn spans_calm_period(first: Reading, last: Reading) -> Bool {
  last.arrived - first.arrived >= calm_period
    and last.sample.taken - first.sample.taken >= calm_period
}
