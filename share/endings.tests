// The ways that a program can be asked to end.
import unix { SignalKind }

// POSIX has these do nothing to a program, or only suspend it.
const harmless: List<SignalKind> = [:chld, :cont, :urg, :winch, :tstp]

// Each signal that would end a program and that it can catch, with the exit code that a shell
// should then see.
pub fn each_ending() -> (SignalKind, Int) {
  signal = each(SignalKind.all.filter(kind => kind.can_be_received and not harmless.has(kind)))
  (signal, if signal is :term | :int { 0 } else { 128 + signal.number })
}
