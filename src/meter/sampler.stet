// Turns the anemometer's lines into numbered samples, and sends those that the thinner chooses.
import /share/link { Sender }
import /share/sample { Sample, Speed }
import ./speeds { parse_speed }
import ./thinner { Thinner }

// One lost sample costs the crews ten minutes, and a repeat costs nothing.
const sends_per_sample = 2

pub type Sampler { sender: Sender, thinner: Thinner, sample_number: u64 = 0, line_number: Int = 0 }

pub fn Sampler.new(take sender: Sender, thin: Bool) -> Sampler {
  Sampler { sender, thinner: Thinner.new(thin) }
}

pub fn Sampler.take_line(edit self, line: [u8]) {
  // A speed is taken once. Any other line uses up a number, is noted as lost, and sends nothing.
  claim last parse_speed(line) returned parsed and match parsed {
    some(speed) => Sampler.take_speed(speed: speed) called and Sampler.take_speed.calls.size == 1
    none => Sampler.take_speed never called
  }

  claim (Thinner.note_lost_line called) == (parse_speed returned none)
  claim never uses Sender.send except [Sampler.take_speed]

  // The thinner hears of a send just when there was one.
  claim (Thinner.note_send called) == (Sender.send called)

  // Only a skipped speed uses up no number.
  claim @sample_number
    == old @sample_number + (if Thinner.choose returned :copy_of(_) | :nothing { 0 } else { 1 })

  @line_number += 1
  speed = parse_speed(line) else {
    @sample_number += 1  // The server will see the missing number as a gap.
    @thinner.note_lost_line()
    return Log.line("line {@line_number} isn't a speed")
  }

  @take_speed(speed)
}

fn Sampler.take_speed(edit self, speed: Speed) {
  // The thinner chooses once, on this speed and by the steady clock.
  claim Thinner.choose.calls.size == 1
  claim before Thinner.choose(_, given, now) {
    given == speed and last Clock.monotonic returned time and time == now
  }

  // What it chose is sent: a new sample twice, or a copy once.
  claim last Thinner.choose returned choice and match choice {
    :new_sample => Sender.send.calls.size == 2 and Thinner.note_sample.calls.size == 1
    :copy_of(_) => Sender.send.calls.size == 1 and Thinner.note_sample never called
    :nothing => Sender.send never called and Thinner.note_sample never called
  }

  claim before Sender.send(_, message) {
    (last Thinner.choose returned :copy_of(latest) and message == sample.encode(latest))
      or (last Sampler.next_sample(_, given, read_at) returned measured
        and given == speed
        and message == sample.encode(measured)
        and last Thinner.choose(_, _, now) returned :new_sample
        and now == read_at)
  }

  now = Clock.monotonic()
  match @thinner.choose(speed, now) {
    :new_sample => {
      measured = @next_sample(speed, now)
      @send(measured, times: sends_per_sample)
    }
    :copy_of(latest) => @send(latest, times: 1)
    :nothing => {}
  }
}

fn Sampler.next_sample(edit self, speed: Speed, read_at: MonotonicTime) -> Sample {
  proved require @thinner.choose(speed, read_at) is :new_sample

  // It has the next number and the date, and it's the sample that the thinner remembers.
  claim last Clock.now returned taken
    and result == Sample { number: old @sample_number + 1, taken, speed }
    and @sample_number == result.number
  claim Thinner.note_sample(sample: result, read_at: read_at) called

  @sample_number += 1
  measured = Sample { number: @sample_number, taken: Clock.now(), speed }
  @thinner.note_sample(measured, read_at)
  measured
}

fn Sampler.send(edit self, outgoing: Sample, times: Size) {
  // The thinner is told when the last of the sends ended.
  claim before Thinner.note_send(_, now) {
    Sender.send.calls.size == times and last Clock.monotonic returned time and time == now
  }

  message = sample.encode(outgoing)
  for _ in 0..times { @sender.send(message) }
  @thinner.note_send(Clock.monotonic())
}
