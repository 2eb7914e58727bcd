// Decides which of a fast anemometer's speeds are worth a sample.
import /share/sample { Speed }

const interval = 1s

data Reading { speed: Speed, at: MonotonicTime }

pub type Thinner {
  last_sent: Reading? = none,

  // For the claims: every speed that was let through.
  sent: ProofOnly<List<Reading>> = proof_only([]),
}
  claim @last_sent == @sent.last()

  // Unless the wind rises, samples are at least a second apart.
  claim every i in 1..@sent.size {
    @sent[i].at - @sent[i - 1].at >= 1s or @sent[i].speed > @sent[i - 1].speed
  }

pub fn Thinner.new() -> Thinner {
  claim result.sent.is_empty()

  Thinner {}
}

// Takes in a speed that was read at `now`, and returns whether to send it. A rise is never skipped,
// since only the server knows whether it's a gust or the end of a calm.
pub fn Thinner.admit(edit self, speed: Speed, now: MonotonicTime) -> Bool {
  claim @sent == if result { old @sent + [Reading { speed, at: now }] } else { old @sent }

  // The first speed is sent, and so is any that's read a second or more after the last sample.
  claim result or ((old @sent).last() is some(sample) and now - sample.at < 1s)

  // Whatever the supervisor's speeds, the newest sample never understates a gust or a broken calm.
  claim @sent.last() is some(newest) and newest.speed >= speed

  claim never panics

  if @last_sent is some(sent) and now - sent.at < interval and speed <= sent.speed { return false }
  reading = Reading { speed, at: now }
  @last_sent = reading
  @sent = proof_only(@sent + [reading])
  true
}
