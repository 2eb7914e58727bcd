// A monitor, with its anemometer and its clocks. It stops work at 15, and counts 10 as calm.
import /share/beacon { Verdict }
import /share/instants { at }
import /share/sample { Sample, Speed }
import /share/timing { Instant }
import ./monitor { Limits, Monitor }

const limits: Limits = Limits { stop: 15, calm: 10 }

pub data Rig {
  monitor: Monitor = Monitor.new(limits),
  elapsed: Duration = 0s,
  date_jump: Duration = 0s,  // how far the dates of both machines have been moved
  number: u64 = 0,
}

pub fn Rig.now(self) -> Instant {
  Instant { ..at(@elapsed), date: at(@elapsed + @date_jump).date }
}

// Takes the next sample, which is lost unless it's delivered.
pub fn Rig.measure(edit self, speed: Speed, after: Duration = 1s) -> Sample {
  @elapsed += after
  @number += 1
  Sample { number: @number, taken: @now().date, speed }
}

pub fn Rig.deliver(edit self, sample: Sample) -> Verdict { @monitor.step(sample, @now()) }

pub fn Rig.deliver_late(edit self, speed: Speed) -> Verdict {
  @deliver(Sample { number: 1, taken: @now().date - 1m, speed })
}

pub fn Rig.blow(edit self, speed: Speed, after: Duration = 1s) -> Verdict {
  sample = @measure(speed, after)
  @deliver(sample)
}

pub fn Rig.wait(edit self, time: Duration) -> Verdict {
  @elapsed += time
  @monitor.step(none, @now())
}

// Sends a calm sample each second, and returns the time from the first of them until work resumes.
pub fn Rig.time_to_resume(edit self) -> Duration {
  for seconds in 0..3600 {
    if @blow(limits.calm) == :resume { return 1s * seconds }
  }

  panic("work never resumed")
}
