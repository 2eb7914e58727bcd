// Reads the record in a scene.
import server/scenarios { read_file }
import /share/scenes { without_date }

pub const header = "date,event,wind,seconds"

pub fn record_lines() -> List<Text> {
  text = read_file("holds.csv") else panic("there's no record")
  expect text.ends_with("\n")
  text.lines().map(line => copy line)
}

// The lines below the header, without their dates.
pub fn recorded() -> List<Text> {
  lines = record_lines()
  expect lines[0] == header
  lines[1..].map(line => without_date(line, ","))
}

pub fn recorded_events() -> List<Text> { recorded().map(line => copy line.cut(',').0) }
