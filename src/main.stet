// The server, which receives an anemometer's samples and broadcasts whether crews may work.
import cli
import net
import serving
import settings
import tasks
import /share/beacon
import /share/link { Receiver, Sender }
import /share/sample { Sample, Speed }
import /share/shutdown
import /share/site_key
import /share/timing
import /share/warnings { Warnings }
import ./announcer { Announcer }
import ./holds { Entry, Tracker }
import ./monitor { Limits, Monitor }
import ./record/backlog { Backlog }
import ./record/writer
import ./runs
import ./startup

type Destinations = List<settings.Peer> where it.size > 0, "is needed"

// Tells crews to stop or resume work, from an anemometer's samples.
data Options is cli.Cli {
  listen: net.Address,  // where samples arrive
  to: Destinations,     // a broadcast address or one listener's
  stop: Speed,          // one sample at or above this speed stops work
  calm: Speed,          // ten minutes at or below this speed resume it
  state: cli.File,      // a small file that the server keeps between runs
  record: cli.File?,    // a comma-separated file that gains a line as each hold begins and ends
} where calm < stop, "--calm has to be below --stop"

// Only the announcer's beacons are sent, and a resume only while it's the monitor's latest verdict.
claim never uses Udp.send except [Sender.send]

claim before Sender.send(_, message) {
  last Announcer.next returned some(news)
    and message == beacon.encode(news)
    and (news.verdict != :resume or last Monitor.step returned :resume)
}

claim before Announcer.next(_, verdict, _, now) {
  verdict != :resume or (last Monitor.step(_, _, decided) returned :resume and decided == now)
}

// The figures are the monitor's.
claim before Announcer.next(_, _, figures, _) {
  figures is none or (last Monitor.figures returned latest and figures == latest)
}

// One monitor sees every sample and one announcer numbers every beacon, so neither starts over.
claim before Monitor.new(_) { Monitor.step never called }
claim before Announcer.new(_) { Announcer.next never called }

// Beacons carry the run number that was saved.
claim before Announcer.new(run) { last runs.begin returned saved and run == saved }

// The monitor is given the supervisor's speeds, the sample that was just received, and the time.
claim before Monitor.new(limits) {
  last cli.read<Options>(_, _, _, _, _) returned options
    and limits.stop == options.stop
    and limits.calm == options.calm
}

claim before Monitor.step(_, heard, now) {
  (last timing.now returned time and time == now)
    and (last Receiver.receive returned message
      and heard == match message {
        some(bytes) => sample.decode(bytes)
        none => none
      })
}

fn next_sample(edit receiver: Receiver, edit warnings: Warnings) -> Sample? {
  heard = sample.decode(try receiver.receive())
  match heard {
    none => warnings.report(:not_a_sample)
    some(known) => if not timing.is_fresh(known.taken, timing.now()) {
      warnings.report(:wrong_date)
    }
  }

  heard
}

// Listeners would notice the silence, but a last stop tells them sooner.
fn sign_off(edit announcer: Announcer, edit sender: Sender, tracker: Tracker) {
  now = timing.now()
  if announcer.next(:no_samples, none, now) is some(news) { sender.send(beacon.encode(news)) }
  Backlog.add(tracker.last_entry(now))
}

// One task both receives and sends, so a resume can't go on being sent while the samples go unread.
fn serve(edit receiver: Receiver, edit sender: Sender, limits: Limits, run: u64) {
  // Nothing more is received until the last message has been decided on, and any beacon that's due
  // for that verdict has been sent.
  claim before Receiver.receive(_) {
    Receiver.receive.calls.size == Monitor.step.calls.size
      and Monitor.step.calls.size == Announcer.next.calls.size
  }

  claim before Receiver.receive(_) {
    (if last Monitor.step returned verdict {
      last Announcer.next(_, said, _, _) returned _ and said == verdict
    })
      and (if last Announcer.next returned some(news) {
        last Sender.send(_, message) returned _ and message == beacon.encode(news)
      })
  }

  // However this ends, the last verdict is a stop, and any beacon for it has gone to the sender.
  claim last Announcer.next(_, said, _, _) returned _ and said != :resume
  claim after Announcer.next returned some(news) {
    Sender.send(message: beacon.encode(news)) returned _
  }

  // The tracker is given each verdict that was announced, with its sample, and each of its entries
  // goes to the backlog before anything more is received. This task never touches the disk.
  claim before Tracker.new(_) { Monitor.step never called }
  claim before Tracker.step(_, verdict, speed, now) {
    (last Announcer.next(_, said, _, when) returned _ and said == verdict and when == now)
      and (last Monitor.step(_, heard, _) returned _ and speed == heard?.speed)
  }

  claim before Receiver.receive(_) {
    Tracker.step.calls.size == Monitor.step.calls.size
      and (if last Tracker.step returned some(entry) {
        last Backlog.add(added) returned _ and added == entry
      })
  }

  claim never uses files

  started = timing.now()
  Backlog.add(Entry { date: started.date, event: :started })
  var tracker = Tracker.new(started)
  var monitor = Monitor.new(limits), announcer = Announcer.new(run), warnings = Warnings.new()
  while not tasks.is_canceled() {
    heard = next_sample(edit receiver, edit warnings) catch e {
      sign_off(edit announcer, edit sender, tracker)
      fail e
    }

    now = timing.now()
    verdict = monitor.step(heard, now)
    if announcer.next(verdict, monitor.figures(), now) is some(news) {
      sender.send(beacon.encode(news))
    }

    if tracker.step(verdict, heard?.speed, now) is some(entry) { Backlog.add(entry) }
  }

  sign_off(edit announcer, edit sender, tracker)
}

// The exit code is 2 for a bad option, and 1 for any other failure.
fn main() {
  Options { listen, to, stop, calm, state, record } =
    cli.read<Options>("wind-server", reject_repeats: true)
  key = site_key.from_env()
  var sender = Sender.open(to, key)
  run = startup.prepare_files(state, record)

  _serving = serving.begin()
  var receiver = Receiver.open(listen, key)
  Console.line("listening on {listen}")
  shutdown.until_signal(() => {
    writer.run_beside(record, () => serve(edit receiver, edit sender, Limits { stop, calm }, run))
  })
}
