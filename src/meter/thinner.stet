// Decides which of a fast anemometer's speeds are worth a sample.
import /share/sample { Speed }

const interval = 1s

data Reading { speed: Speed, at: MonotonicTime }

pub type Thinner { last_sent: Reading? = none }

pub fn Thinner.new() -> Thinner { Thinner {} }

// Takes in a speed that was read at `now`, and returns whether to send it. A rise is never skipped,
// since only the server knows whether it's a gust or the end of a calm.
pub fn Thinner.admit(edit self, speed: Speed, now: MonotonicTime) -> Bool {
  if @last_sent is some(sent) and now - sent.at < interval and speed <= sent.speed { return false }
  @last_sent = Reading { speed, at: now }
  true
}
