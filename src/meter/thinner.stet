// Decides which of a fast anemometer's speeds are worth a sample.
import /share/sample { Speed }

const interval = 1s

data Reading { speed: Speed, at: MonotonicTime, follows_loss: Bool }

pub type Thinner {
  last_sent: Reading? = none,
  has_lost_line: Bool = false,  // whether a line since then wasn't a speed

  // For the claims: every speed that was let through.
  sent: ProofOnly<List<Reading>> = proof_only([]),
}
  claim @last_sent == @sent.last()

  // Unless the wind rises or a line is lost, samples are at least a second apart.
  claim every i in 1..@sent.size {
    @sent[i].at - @sent[i - 1].at >= 1s
      or @sent[i].speed > @sent[i - 1].speed
      or @sent[i].follows_loss
  }

pub fn Thinner.new() -> Thinner {
  claim result.sent.is_empty() and not result.has_lost_line

  Thinner {}
}

// Takes in a line that isn't a speed. The server only sees that gap with the next sample.
pub fn Thinner.lose_line(edit self) {
  claim @has_lost_line and @sent == old @sent

  @has_lost_line = true
}

// Takes in a speed that was read at `now`, and returns whether to send it. A rise is never skipped,
// since only the server knows whether it's a gust or the end of a calm.
pub fn Thinner.admit(edit self, speed: Speed, now: MonotonicTime) -> Bool {
  claim @sent
    == if result {
      old @sent + [Reading { speed, at: now, follows_loss: old @has_lost_line }]
    } else {
      old @sent
    }

  // The first speed is sent, and so is any that's read a second or more after the last sample.
  claim result or ((old @sent).last() is some(sample) and now - sample.at < 1s)

  // So is the first after a lost line, and that line excuses no other.
  claim (result or not old @has_lost_line) and not @has_lost_line

  // Whatever the supervisor's speeds, the newest sample never understates a gust or a broken calm.
  claim @sent.last() is some(newest) and newest.speed >= speed

  claim never panics

  is_covered = @last_sent is some(sent) and now - sent.at < interval and speed <= sent.speed
  if is_covered and not @has_lost_line { return false }
  reading = Reading { speed, at: now, follows_loss: @has_lost_line }
  @has_lost_line = false
  @last_sent = reading
  @sent = proof_only(@sent + [reading])
  true
}
