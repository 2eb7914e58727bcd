import server/scenarios { checkpoint, run_command, start_command, udp_listen_at, wait, write_bytes }
import /share/test_keys { key_setting, opened }

test "speeds are rounded up" {
  expect parse_speed("0") == 0 and parse_speed(" 10.1 \r") == 10.1 and parse_speed("10") == 10
  expect parse_speed("10.001") == 10.01 and parse_speed("14.999") == 15
}

test "a reading that's off the scale is a gust" { expect parse_speed("99999999") == 42_949_672.95 }

test "any reading at or above a stop speed is sent as one" (stop: Speed, excess: u64) {
  hundredths = i128(stop.units) + i128(excess)
  expect parse_speed("{hundredths}e-2") is some(speed) and speed >= stop
}

test "a speed with two places is exact" (speed: Speed) { expect parse_speed("{speed}") == speed }

test "what isn't a speed is never taken for calm" {
  expect parse_speed(each("", "ERR", "NaN", "inf", "-1", "-0.001", "-1e30", "5 m/s")) is none
}

test "each line is sent twice, and an unreadable one leaves a gap" with scenarios {
  scenarios.run(main, autostart: false, () => {
    udp_listen_at("server", 9000)
    outcome = run_command("{key_setting} --to 127.0.0.1:9000", input: "4.5\nERR\n16\n")
    expect outcome.exit_code == 0 and outcome.stderr.contains("line 2 isn't a speed")

    var received = List<Text>()
    loop {
      datagram = write_bytes("server", [], 1s).bytes()
      if datagram.is_empty() { break }
      Sample { number, speed, .. } = sample.decode(opened(datagram)) else panic("not a sample")
      received.push("{number}: {speed}")
    }

    expect received == ["1: 4.50", "1: 4.50", "3: 16.00", "3: 16.00"]
  })
}

test "a sample is dated when its line arrives" with scenarios {
  scenarios.run(main, autostart: false, () => {
    udp_listen_at("server", 9000)
    meter = start_command("{key_setting} --to 127.0.0.1:9000")
    wait(1m)
    typed = Moment.from_ms(checkpoint().at)
    meter.type_text("4.5\n")
    heard = sample.decode(opened(write_bytes("server", [], 1s).bytes())) else panic("not a sample")
    expect 0s <= heard.taken - typed <= 10ms
  })
}
