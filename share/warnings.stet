// Tells the operator about trouble that repeats with every datagram, without flooding the log.

const repeat_interval = 1m

pub type Trouble = unsigned | not_a_sample | wrong_date | not_sent(destination: Text) | not_recorded

fn Trouble.words(self) -> LogLine {
  match self {
    :unsigned => "ignoring datagrams that aren't signed with this WIND_KEY"
    :not_a_sample => "ignoring messages that aren't samples"
    :wrong_date => "samples are late, or the anemometer's clock differs from this one"
    :not_sent(destination) => "couldn't send to {destination}"
    :not_recorded => "dropping lines that can't be written to the record"
  }
}

pub type Warnings { logged_at: Map<Trouble, MonotonicTime> = Map() }

pub fn Warnings.new() -> Warnings { Warnings {} }

pub fn Warnings.report(edit self, trouble: Trouble) {
  now = Clock.monotonic()
  if @logged_at.get(trouble) is some(last) and now - last < repeat_interval { return }
  @logged_at[trouble] = now
  Log.line("warning: {trouble.words()}")
}
