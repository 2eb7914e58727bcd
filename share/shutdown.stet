// Gives a program time to say stop before a signal ends it.
import sockets { SignalQueue, Signals }
import tasks
import unix { SignalKind }

const grace = 2s

// `sockets.until_signal` catches the requests to stop, and takes no other signal. So the rest are
// read from a queue. Only SIGTERM and Ctrl-C count as a success, so that a supervisor can tell the
// others from them.
type Handling =
  | request_then_succeed
  | request_then_end_by_signal
  | queue_then_end_by_signal
  | leave_alone

fn handling(kind: SignalKind) -> Handling {
  match kind {
    :term | :int => :request_then_succeed
    :hup | :quit | :xcpu => :request_then_end_by_signal
    :chld | :cont | :urg | :winch => :leave_alone  // These do nothing to a program.
    :tstp => :leave_alone  // This only suspends it.
    _ if not kind.can_be_received => :leave_alone  // These include SIGKILL and the faults.
    else => :queue_then_end_by_signal  // These include SIGUSR1, SIGALRM and the real-time signals.
  }
}

const requests: List<SignalKind> = SignalKind.all.filter(
  kind => handling(kind) is :request_then_succeed | :request_then_end_by_signal
)

const queued: List<SignalKind> =
  SignalKind.all.filter(kind => handling(kind) is :queue_then_end_by_signal)

// Runs `work`, and cancels it at any signal that would end the program.
pub fn until_signal<E>(work: fn() fails E) fails E {
  sockets.receive_signals(queued, queue => until_request(() => until_queued(queue, work)))
}

fn until_request<E>(work: fn() fails E) fails E {
  (_, request) = sockets.until_signal(requests, grace, work)
  if request is some(kind) and handling(kind) is :request_then_end_by_signal {
    Signals.exit_with_signal(kind)
  }
}

fn until_queued<E>(queue: SignalQueue, work: fn() fails E) fails E {
  tasks.cancel_when(work, () => if queue.next() is some(kind) { Signals.exit_with_signal(kind) })
}
