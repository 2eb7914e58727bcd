// Decides what each speed is worth sending. This is the whole rule for `--thin`.
import /share/sample { Sample, Speed }

// How long a sample stands for the speeds that are no stronger.
const sample_interval = 1s

// A skipped speed sends the last sample again if nothing has been sent for this long, since that
// sample may have been a gust that was lost.
const copy_interval = 50ms

pub type Choice = new_sample | copy_of(Sample) | nothing

data Reading { sample: Sample, read_at: MonotonicTime, follows_loss: Bool }

pub type Thinner {
  is_on: Bool,
  latest: Reading? = none,      // the last sample that was sent
  has_lost_line: Bool = false,  // whether a line since then wasn't a speed

  // When the last send ended, so that sends which stall can't keep the meter from its input.
  quiet_since: MonotonicTime = MonotonicTime.distant_past(),

  // For the claims: every sample that was sent.
  history: ProofOnly<List<Reading>> = proof_only([]),
}
  claim @latest == @history.last()

  // Unless the wind rises or a line is lost, samples are at least a second apart.
  claim if @is_on {
    every i in 1..@history.size {
      @history[i].read_at - @history[i - 1].read_at >= 1s
        or @history[i].sample.speed > @history[i - 1].sample.speed
        or @history[i].follows_loss
    }
  }

pub fn Thinner.new(is_on: Bool) -> Thinner {
  claim result.is_on == is_on and result.history.is_empty() and not result.has_lost_line

  Thinner { is_on }
}

// Returns what to send for a speed that was read at `now`. A rise is never skipped, since only the
// server knows whether it's a gust or the end of a calm.
pub fn Thinner.choose(self, speed: Speed, now: MonotonicTime) -> Choice {
  // A speed is skipped just when a sample under a second old is at least as strong, with no line
  // lost since. So whatever the supervisor's speeds, no gust or broken calm is understated.
  claim (result is not :new_sample)
    == (@is_on
      and not @has_lost_line
      and @history.last() is some(latest)
      and now - latest.read_at < 1s
      and latest.sample.speed >= speed)

  // It sends a copy of that sample, unless something was sent in the last 0.05 seconds.
  claim if result is :copy_of(sample) {
    @history.last()?.sample == sample and now - @quiet_since >= 50ms
  }

  claim if result is :nothing { now - @quiet_since < 50ms }

  claim never panics

  latest = @latest else return :new_sample
  is_covered = now - latest.read_at < sample_interval and speed <= latest.sample.speed
  if not @is_on or @has_lost_line or not is_covered { return :new_sample }
  if now - @quiet_since >= copy_interval { :copy_of(latest.sample) } else { :nothing }
}

// Takes in a new sample, whose speed was read at `read_at`.
pub fn Thinner.note_sample(edit self, sample: Sample, read_at: MonotonicTime) {
  proved require @choose(sample.speed, read_at) is :new_sample

  // A lost line excuses this sample, and no other.
  claim @history == old @history + [Reading { sample, read_at, follows_loss: old @has_lost_line }]
  claim not @has_lost_line and @is_on == old @is_on and @quiet_since == old @quiet_since
  claim never panics

  reading = Reading { sample, read_at, follows_loss: @has_lost_line }
  @has_lost_line = false
  @latest = reading
  @history = proof_only(@history + [reading])
}

// Takes in a send that has just ended, whether of a new sample or a copy.
pub fn Thinner.note_send(edit self, now: MonotonicTime) {
  claim identical(self, Thinner { ..old self, quiet_since: now })

  @quiet_since = now
}

// Takes in a line that isn't a speed. The server only sees that gap with the next sample.
pub fn Thinner.note_lost_line(edit self) {
  claim identical(self, Thinner { ..old self, has_lost_line: true })

  @has_lost_line = true
}
