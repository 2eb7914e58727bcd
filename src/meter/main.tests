// What the meter sends without --thin, and its options.
import server/scenarios { run_command }
import /share/test_keys { key_setting }
import ./meter_scene { Datagrams, Tap, TappedUdp, expect_samples, repeated }

with scenarios, Tap = Datagrams {}, Udp = TappedUdp {}

test "each line is sent twice, and an unreadable one leaves a gap" {
  expect_samples(
    [(0s, "4.5\nERR\n16")],
    ["1: 4.50 at 0", "3: 16.00 at 0"],
    log: "line 2 isn't a speed\n",
    option: "",
  )
}

test "without --thin, every speed is sent" {
  samples = List.filled_by(30, i => "{i + 1}: 4.20 at {F64(i) / 10.0}")
  expect_samples(repeated("4.2", 100ms, 30), samples, option: "")
}

test "a sample is dated when its line arrives" {
  expect_samples([(1m, "4.5")], ["1: 4.50 at 60"], option: "")
}

test "a number that's too large for a float is sent as the largest, unless it's negative" {
  expect_samples(
    [(0s, "1e400"), (1s, "-1e400"), (2s, "inf"), (3s, "4.2")],
    ["1: 42949672.95 at 0", "4: 4.20 at 3"],
    log: "line 2 isn't a speed\nline 3 isn't a speed\n",
    option: "",
  )
}

test "a speed may have a sign, spaces or an exponent, but no comma" {
  expect_samples(
    [(0s, "-0"), (1s, "+4.2"), (2s, "18,5"), (3s, " 7 "), (4s, "1e1")],
    ["1: 0.00 at 0", "2: 4.20 at 1", "4: 7.00 at 3", "5: 10.00 at 4"],
    log: "line 3 isn't a speed\n",
    option: "",
  )
}

test "a repeated option is refused by its name" {
  scenarios.run(main, autostart: false, () => {
    (name, value) = each(("--to", "127.0.0.1:9001"), ("--thin", ""))
    outcome = run_command("{key_setting} --to 127.0.0.1:9000 --thin {name} {value}", input: "4.2\n")
    expect outcome.exit_code == 2 and outcome.stderr.contains("{name} was given twice")
    expect Udp.send never called
  })
}

test "a server that's given by name is refused" {
  scenarios.run(main, autostart: false, () => {
    outcome = run_command("{key_setting} --to crane:9000")
    expect outcome.exit_code == 2
    expect outcome.stderr.contains("--to: has to be an IPv4 address and a port")
  })
}
