// Gives a program time to say stop before a signal ends it.
import sockets { Signals }
import tasks
import unix { SignalKind }

const grace = 2s

// These are all that `sockets.until_signal` takes.
const requests: List<SignalKind> = [:term, :int, :hup, :quit, :xcpu]

// Every other signal that would end a program, and that it can catch.
const others: List<SignalKind> = SignalKind.all.filter(kind => {
  kind.can_be_received
    and not requests.has(kind)
    and kind is not :chld | :cont | :tstp | :urg | :winch
})

// Runs `work`, and cancels it at any signal that would end the program. Only SIGTERM and Ctrl-C
// count as a success, so that a supervisor can tell the others from them.
pub fn until_signal<E>(work: fn() fails E) fails E {
  sockets.receive_signals(others, queue => {
    (_, request) = sockets.until_signal(requests, grace, () => {
      tasks.cancel_when(work, () => if queue.next() is some(kind) {
        Signals.exit_with_signal(kind)
      })
    })

    if request is some(kind) and kind is :hup | :quit | :xcpu { Signals.exit_with_signal(kind) }
  })
}
