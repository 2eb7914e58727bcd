// What the scenes of all three programs use.
import server/scenarios { HostProcess, checkpoint }

// The date in the scene, which keeps time in whole milliseconds.
pub fn date() -> Moment { Moment.from_ms(checkpoint().at) }

pub fn without_date(line: Str, separator: Str) -> Text {
  line.cut_text(separator).1 else panic("a line begins with a date")
}

// The lines in a listener's output, without their dates.
pub fn shown(output: Str) -> List<Text> { output.lines().map(line => without_date(line, " ")) }

pub fn last_shown(listener: HostProcess) -> Text {
  output = listener.stdout()
  expect output.ends_with("\n")
  without_date(output.lines().last() else panic("a listener prints a line as it starts"), " ")
}
