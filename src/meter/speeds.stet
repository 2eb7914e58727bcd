// Reads one of the anemometer's lines as a speed.
import /share/sample { Hundredths, Speed, max_speed }

// Rounds up, so that the wind is never reported as weaker than it is. A reading that's too large
// for a sample is sent as the largest, which is at or above any stop speed.
pub fn parse_speed(line: [u8]) -> Speed? {
  text = try line.trim().utf8()
  if is_negative(text) { return none }
  speed = text.parse_float() catch e {
    if e is :too_large { F64.infinity() } else { return none }
  }

  Speed.of(try Hundredths.from_float(min(speed, F64(max_speed)), :up))
}

// It goes by the digits, since a float can't tell -1e-400 from -0.
fn is_negative(number: Str) -> Bool {
  number.starts_with("-") and number.lower_ascii().cut('e').0.bytes.any(byte => byte is '1'..='9')
}
