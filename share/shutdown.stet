// Gives a program time to say stop before a signal ends it.
import sockets { Signals }

const grace = 2s

// Runs `work`, and cancels it if any signal asks the program to end.
pub fn until_signal<E>(work: fn() fails E) fails E {
  (_, signal) = sockets.until_signal([:term, :int, :hup, :quit, :xcpu], grace, work)

  // Only SIGTERM and Ctrl-C count as a success, so that a supervisor can tell the others from them.
  if signal is some(kind) and kind is :hup | :quit | :xcpu { Signals.exit_with_signal(kind) }
}
