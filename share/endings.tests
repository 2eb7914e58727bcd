// The ways that a program can be asked to end.
import unix { SignalKind }

// Each signal that asks a program to end, with the exit code that a shell should then see.
pub fn each_ending() -> (SignalKind, Int) {
  each<(SignalKind, Int)>((:term, 0), (:int, 0), (:hup, 129), (:quit, 131), (:xcpu, 152))
}
