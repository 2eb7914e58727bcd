// The listener, which follows the beacons and shows a crew whether it may work.
import cli
import net
import serving
import tasks
import /share/beacon { Figures }
import /share/link { Receiver }
import /share/shutdown
import /share/site_key
import /share/timing
import ./follower { Follower, Status }

// A status is printed again this often, so that a listener that has hung or been killed can be told
// from one that still says resume.
const repeat_interval = 1s

// Shows a crew whether to stop or resume work.
data Options is cli.Cli {
  listen: net.Address,  // where beacons arrive; use :PORT for broadcasts
}

// Apart from the help, every line goes through `show`.
claim never uses Stdout except [show, cli.read]

// One follower hears every beacon, so no stop is forgotten.
claim never uses Follower.step except [follow]
claim before Follower.new(_) { Follower.step never called }

fn describe(figures: Figures?) -> LogLine {
  Figures { wind, seconds_left } = figures else return ""
  match seconds_left {
    some(left) => " (wind {wind}, {left / 60}:{(left % 60).zero_pad(2)} left)"
    none => " (wind {wind})"
  }
}

fn show(words: Literal, figures: Figures? = none) {
  Console.line("{timing.as_printed(Clock.now())} {words}{describe(figures)}")
}

fn follow(edit receiver: Receiver) {
  // The follower is given the beacon that was just received, and the time.
  claim before Follower.step(_, heard, now) {
    (last timing.now returned time and time == now)
      and (last Receiver.receive returned message
        and heard == match message {
          some(bytes) => beacon.decode(bytes)
          none => none
        })
  }

  // Every line says stop, unless the follower has just decided on a resume.
  claim before show(words) {
    words.starts_with("STOP: ") or last Follower.step returned :told(:resume)
  }

  claim before show(_, figures) {
    figures is none or (last Follower.shown_figures returned latest and figures == latest)
  }

  // Nothing more is received until the last message has been decided on, and the latest line shows
  // that decision.
  claim before Receiver.receive(_) {
    Receiver.receive.calls.size == Follower.step.calls.size
      and (if last Follower.step returned status {
        last show(words) returned _ and words == status.words()
      })
  }

  started = timing.now()
  var follower = Follower.new(started), shown: Status = :no_beacons, shown_at = started.steady
  show(shown.words())
  while not tasks.is_canceled() {
    invariant last show(words) returned _ and words == shown.words()

    heard = if receiver.receive() is some(bytes) { beacon.decode(bytes) } else { none }
    now = timing.now()
    status = follower.step(heard, now)
    if status != shown or now.steady - shown_at >= repeat_interval {
      show(status.words(), follower.shown_figures())
      shown = status
      shown_at = now.steady
    }
  }
}

// The exit code is 2 for a bad option, and 1 for any other failure.
fn main() {
  _serving = serving.begin()
  shutdown.until_signal(() => {
    _farewell = Farewell {}
    Options { listen } = cli.read<Options>("wind-listener", reject_repeats: true)
    key = site_key.from_env()

    // A panic in main's own task would skip the farewell.
    tasks.isolated(() => {
      var receiver = Receiver.open(listen, key)
      follow(edit receiver)
    })
  })
}

// Keeps a resume from being the last line, however the listener ends. That includes a failure to
// start, since the display may still have the resume of an earlier run that was killed.
unique type Farewell {} cleanup show("STOP: the listener has ended")
