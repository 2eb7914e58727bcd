// Decides from the samples whether crews may work.
import /share/beacon { Figures, Verdict }
import /share/sample { Sample, Speed }
import /share/timing { Instant, has_expired, is_fresh, max_silence }

const calm_period = 10m

// The supervisor's two speeds.
pub data Limits { stop: Speed, calm: Speed } where calm < stop

data Reading { sample: Sample, arrived: Instant }

type Phase = no_samples | windy(Speed) | not_calm(Speed) | settling(since: Reading) | working

pub type Monitor {
  limits: Limits,
  latest: Reading? = none,  // the newest sample that arrived in time, until it expires
  phase: Phase = :no_samples,
  clock: MonotonicTime = MonotonicTime.distant_past(),  // the time of the last step

  // For the claims: every sample since the server started, and those since the count last began.
  history: ProofOnly<List<Reading>> = proof_only([]),
  counted: ProofOnly<List<Reading>> = proof_only([]),
}
  claim every reading in @history { reading.arrived.steady <= @clock }
  claim if @latest is some(latest) { @history.has(latest) and arrived_fresh(latest) }
  claim if @phase is :settling(_) | :working {
    is_unbroken(@counted)
      and @latest == @counted[@counted.size - 1]
      and (every reading in @counted { @history.has(reading) and arrived_fresh(reading) })
  }
  claim if @phase is :settling(since) {
    @counted.first() == since
      and @latest is some(latest)
      and 0s <= calm_between(since, latest) < 10m
      and (every reading in @counted { reading.sample.speed <= @limits.calm })
      and (every reading in @history {
        reading.sample.speed <= @limits.calm or reading.arrived.steady <= since.arrived.steady
      })
  }
  claim if @phase is :working {
    lasts_ten_minutes(@counted)
      and (every reading in @history {
        reading.sample.speed < @limits.stop or @clock - reading.arrived.steady >= 10m
      })
  }

// Nothing is kept from an earlier run, so a restart means stop and ten new minutes.
pub fn Monitor.new(limits: Limits) -> Monitor {
  claim result.limits == limits and result.history.is_empty() and result.phase is :no_samples

  Monitor { limits }
}

// Moves on to `now`, takes in the sample that has just arrived, if any, and returns what to tell
// the crews.
pub fn Monitor.step(edit self, heard: Sample?, now: Instant) -> Verdict {
  require now.steady >= @clock

  claim @limits == old @limits
  claim (result == :resume) == (@phase is :working)
    and (result == :settling) == (@phase is :settling(_))
  claim @history == match heard {
    some(sample) => old @history + [Reading { sample, arrived: now }]
    none => old @history
  }

  // A gust stops work at once, and nobody is told to resume within ten minutes of one.
  claim if heard is some(sample) and sample.speed >= @limits.stop { result == :windy }
  claim if result == :resume {
    every reading in @history {
      reading.sample.speed < @limits.stop or now.steady - reading.arrived.steady >= 10m
    }
  }

  // Every resume rests on ten minutes of samples with none missing, up to the last three seconds.
  claim if result == :resume {
    is_unbroken(@counted)
      and lasts_ten_minutes(@counted)
      and now.steady - @counted[@counted.size - 1].arrived.steady <= 3s
      and (every reading in @counted { @history.has(reading) })
  }

  // Each of those was fresh when it arrived, so a recording of a calm day can't resume work.
  claim if result == :resume {
    every reading in @counted { arrived_fresh(reading) }
  }

  // A machine that has slept, or whose date has jumped, says stop and counts from nothing, though
  // its steady clock shows no silence.
  claim if result == :resume {
    -3s <= now.date - @counted[@counted.size - 1].arrived.date <= 3s
      and -5s <= now.date - @counted[@counted.size - 1].sample.taken <= 5s
  }

  claim if old @latest is some(latest) and has_lapsed(latest, now) {
    result != :resume and if result == :settling { @counted.size == 1 }
  }

  // When work resumes, those were all calm, as was anything else that arrived in ten minutes.
  claim if result == :resume and old @phase is not :working {
    (every reading in @counted { reading.sample.speed <= @limits.calm })
      and (every reading in @history {
        reading.sample.speed <= @limits.calm or now.steady - reading.arrived.steady >= 10m
      })
  }

  // While samples come on time, work goes on below the stop speed, and resumes when it's due to.
  claim if heard is some(sample) and is_on_time(sample, old @latest, now) {
    match old @phase {
      :working => (result == :resume) == (sample.speed < @limits.stop)
      :settling(_) => if sample.speed <= @limits.calm {
        @counted == old @counted + [Reading { sample, arrived: now }]
          and result == if lasts_ten_minutes(@counted) { :resume } else { :settling }
      }
      :no_samples | :windy(_) | :not_calm(_) => if sample.speed <= @limits.calm {
        result == :settling and @counted == [Reading { sample, arrived: now }]
      }
    }
  }

  // Nothing can hold up the count for good. After any gap, the next fresh sample is the one to
  // follow, and if it's calm it begins the ten minutes.
  claim if heard is some(sample) and is_news(sample, old @latest, now) {
    @latest == Reading { sample, arrived: now }
      and if sample.speed <= @limits.calm { result is :settling | :resume }
  }

  // The wait for the next sample changes nothing, unless it's too long or the date jumps. Nor does
  // a repeated or late sample that's too weak to matter.
  claim if old @latest is some(latest) and not has_lapsed(latest, now) {
    if heard is none
        or (heard is some(sample)
          and not is_news(sample, latest, now)
          and is_harmless(sample.speed, old @phase, @limits)) {
      @phase == old @phase
        and @latest == latest
        and @counted == old @counted
        and @figures() == (old self).figures()
    }
  }

  // The last sample to stop work or keep it stopped gives the words and the speed, however late.
  claim if heard is some(sample) and sample.speed > @limits.calm and result != :resume {
    result == (if sample.speed >= @limits.stop { :windy } else { :not_calm })
      and @figures() == Figures { wind: sample.speed }
  }

  claim never panics

  @clock = now.steady
  if @latest is some(latest) and has_expired(latest.arrived, now) { @latest = none }
  if @latest is none { @phase = :no_samples }
  if heard is some(sample) { @take_in(sample, now) }

  match @phase {
    :no_samples => :no_samples
    :windy(_) => :windy
    :not_calm(_) => :not_calm
    :settling(_) => :settling
    :working => :resume
  }
}

// The figures that go with the latest verdict.
pub fn Monitor.figures(self) -> Figures? {
  claim (result is none) == (@phase is :no_samples)
  claim (result is some(figures) and figures.seconds_left is not none) == (@phase is :settling(_))
  claim if @phase is :settling(_) | :working {
    result is some(figures) and figures.wind == @counted[@counted.size - 1].sample.speed
  }

  // The time left credits no calm that either clock hasn't counted, and is under a second too long.
  claim if result is some(figures) and figures.seconds_left is some(left) {
    lasts(@counted, 10m - 1s * left) and not lasts(@counted, 10m - 1s * (left - 1))
  }

  claim never panics

  match @phase {
    :no_samples => none
    :windy(wind) | :not_calm(wind) => Figures { wind }
    :working => @latest.map(latest => Figures { wind: latest.sample.speed })
    :settling(since) => @latest.map(latest => Figures {
      wind: latest.sample.speed,
      seconds_left: (calm_period - calm_between(since, latest)).round_up(1s).seconds(),
    })
  }
}

// A sample that's late or repeated can stop work, but it never counts toward resuming it.
fn Monitor.take_in(edit self, sample: Sample, now: Instant) {
  proved require now.steady == @clock
  proved require if @latest is some(latest) { now.steady - latest.arrived.steady <= 3s }

  reading = Reading { sample, arrived: now }
  @history = proof_only(@history + [reading])
  is_new = is_fresh(sample.taken, now) and not is_behind(sample, @latest)
  if is_new {
    if @latest is some(latest) and not follows(sample, latest.sample) { @phase = :no_samples }
    @latest = reading
  }

  if sample.speed >= @limits.stop {
    @phase = :windy(sample.speed)
  } else if sample.speed > @limits.calm and @phase is not :working {
    @phase = :not_calm(sample.speed)
  } else if is_new {
    @counted =
      proof_only(if @phase is :settling(_) | :working { @counted + [reading] } else { [reading] })
    match @phase {
      :no_samples | :windy(_) | :not_calm(_) => @phase = :settling(reading)
      :settling(since) => if calm_between(since, reading) >= calm_period { @phase = :working }
      :working => {}
    }
  }
}

// Dates come before numbers, because the numbers start again when the anemometer does.
fn is_behind(sample: Sample, latest: Reading?) -> Bool {
  latest is some(known)
    and (sample.taken, sample.number) <= (known.sample.taken, known.sample.number)
}

fn follows(sample: Sample, previous: Sample) -> Bool {
  previous.number.checked_add(1) == sample.number and sample.taken - previous.taken <= max_silence
}

// Goes by the clock that gives less, so that neither one can shorten the wait.
fn calm_between(first: Reading, last: Reading) -> Duration {
  min(last.arrived.steady - first.arrived.steady, last.sample.taken - first.sample.taken)
}

// ## Terms for the claims
// These are written apart from the code and its constants, so that one slip can't change both.

spec fn arrived_fresh(reading: Reading) -> Bool {
  -2s <= reading.arrived.date - reading.sample.taken <= 2s
}

spec fn has_lapsed(reading: Reading, now: Instant) -> Bool {
  not (now.steady - reading.arrived.steady <= 3s and -3s <= now.date - reading.arrived.date <= 3s)
}

spec fn is_next(previous: Reading, reading: Reading) -> Bool {
  reading.sample.number == previous.sample.number + 1
    and 0s <= reading.sample.taken - previous.sample.taken <= 3s
    and 0s <= reading.arrived.steady - previous.arrived.steady <= 3s
}

spec fn is_unbroken(readings: [Reading]) -> Bool {
  readings.size > 0 and every i in 1..readings.size { is_next(readings[i - 1], readings[i]) }
}

spec fn lasts_ten_minutes(readings: [Reading]) -> Bool { lasts(readings, 10m) }

spec fn lasts(readings: [Reading], time: Duration) -> Bool {
  readings.first() is some(first)
    and readings.last() is some(last)
    and last.arrived.steady - first.arrived.steady >= time
    and last.sample.taken - first.sample.taken >= time
}

spec fn is_on_time(sample: Sample, previous: Reading?, now: Instant) -> Bool {
  -2s <= now.date - sample.taken <= 2s
    and (if previous is some(reading) {
      is_next(reading, Reading { sample, arrived: now }) and not has_lapsed(reading, now)
    } else {
      true
    })
}

// It's fresh, and later than any sample that still counts.
spec fn is_news(sample: Sample, previous: Reading?, now: Instant) -> Bool {
  arrived_fresh(Reading { sample, arrived: now })
    and (if previous is some(reading) and not has_lapsed(reading, now) {
      sample.taken > reading.sample.taken
        or (sample.taken == reading.sample.taken and sample.number > reading.sample.number)
    } else {
      true
    })
}

spec fn is_harmless(speed: Speed, phase: Phase, limits: Limits) -> Bool {
  speed <= limits.calm or (phase is :working and speed < limits.stop)
}
