// The record's text.
import /share/timing
import ../holds { Entry }

pub const header = "date,event,wind,seconds\n"

pub fn lines(entries: [Entry]) -> Text { entries.map(line).join("") }

fn line(entry: Entry) -> Text {
  wind = if entry.wind is some(speed) { "{speed}" } else { "" }
  seconds = if entry.seconds is some(length) { "{length}" } else { "" }
  "{timing.as_printed(entry.date)},{entry.event.name},{wind},{seconds}\n"
}
