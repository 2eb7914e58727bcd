test "speeds are rounded up" {
  expect parse_speed("0") == 0 and parse_speed(" 10.1 \r") == 10.1 and parse_speed("10") == 10
  expect parse_speed("10.001") == 10.01 and parse_speed("14.999") == 15
}

test "a reading that's off the scale is a gust" { expect parse_speed("99999999") == 42_949_672.95 }

test "any reading at or above a stop speed is sent as one" (stop: Speed, excess: u64) {
  hundredths = i128(stop.units) + i128(excess)
  expect parse_speed("{hundredths}e-2") is some(speed) and speed >= stop
}

type Exponent = Int where -1000 <= it <= 1000

test "whatever its size, a number is a speed unless it's negative" (
  digits: u32,
  exponent: Exponent,
) {
  number = "{digits}e{exponent}"
  speed = parse_speed("{each("", "+")}{number}") else panic("{number} isn't a speed")
  if digits > 0 and exponent >= 8 { expect speed == 42_949_672.95 }
  if digits == 0 or exponent <= -12 { expect speed <= 0.01 }
  expect parse_speed("-{number}") == if digits == 0 { speed } else { none }
}

test "a speed with two places is exact" (speed: Speed) { expect parse_speed("{speed}") == speed }

test "what isn't a speed is never taken for calm" {
  expect parse_speed(each("", "ERR", "NaN", "inf", "-1", "-0.001", "-1e30", "-1e-400", "5 m/s"))
    is none
}
