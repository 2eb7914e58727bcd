// What the running meter sends with --thin.
import server/scenarios { move_clock, wait }
import /share/scenes { date }
import ./meter_scene {
  Datagrams, Line, Tap, TappedUdp, between_seconds, expect_samples, repeated, run_meter, with_meter,
}

with scenarios, Tap = Datagrams {}, Udp = TappedUdp {}

// ## Cases

test "--thin sends a steady wind once a second, and nothing more when the input ends" {
  expect_samples(
    repeated("4.2", 100ms, 30),
    ["1: 4.20 at 0", "2: 4.20 at 1", "3: 4.20 at 2"],
    copies: between_seconds(100ms, 30),
  )
}

test "--thin skips a falling wind, and rounds up what it sends" {
  expect_samples(
    [(0s, "8"), (250ms, "7.5"), (500ms, "7"), (750ms, "6.5"), (1s, "6.001")],
    ["1: 8.00 at 0", "2: 6.01 at 1"],
    copies: [250ms, 500ms, 750ms],
  )
}

test "the second runs from the last sample sent" {
  expect_samples(
    [(0s, "5"), (999ms, "5"), (1.5s, "5"), (2.25s, "5"), (2.5s, "5")],
    ["1: 5.00 at 0", "2: 5.00 at 1.5", "3: 5.00 at 2.5"],
    copies: [999ms, 2.25s],
  )
}

test "the log counts the skipped lines, and the samples' numbers don't" {
  expect_samples(
    repeated("4", 250ms, 4) + [(1.25s, "ERR"), (1.5s, "4")],
    ["1: 4.00 at 0", "3: 4.00 at 1.5"],
    copies: [250ms, 500ms, 750ms],
    log: "line 5 isn't a speed\n",
  )
}

test "an unreadable line within the second still leaves a gap" {
  expect_samples(
    [(0s, "4"), (250ms, "ERR"), (500ms, "4"), (1s, "4")],
    ["1: 4.00 at 0", "3: 4.00 at 0.5"],
    copies: [1s],
    log: "line 2 isn't a speed\n",
  )
}

test "a stronger speed is sent at once, and begins a new second" {
  expect_samples(
    [(0s, "4"), (100ms, "16"), (100ms, "18"), (200ms, "4"), (300ms, "17"), (1s, "4"), (1.1s, "4")],
    ["1: 4.00 at 0", "2: 16.00 at 0.1", "3: 18.00 at 0.1", "4: 4.00 at 1.1"],
    copies: [200ms, 300ms, 1s],
  )
}

test "a skipped speed sends the last sample again, unless something was just sent" {
  expect_samples(
    [(0s, "4.2"), (300ms, "20"), (320ms, "20"), (400ms, "20"), (500ms, "19"), (1.3s, "19")],
    ["1: 4.20 at 0", "2: 20.00 at 0.3", "3: 19.00 at 1.3"],
    copies: [400ms, 500ms],
  )
}

test "the first speed after a line that isn't one is never skipped" {
  expect_samples(
    [(0s, "4.2"), (100ms, "OVER"), (200ms, "4.2"), (300ms, "4.2")],
    ["1: 4.20 at 0", "3: 4.20 at 0.2"],
    copies: [300ms],
    log: "line 2 isn't a speed\n",
  )
}

test "a speed is only stronger if its sample would be" {
  expect_samples(
    [(0s, "9.991"), (100ms, "10"), (200ms, "10.001")],
    ["1: 10.00 at 0", "2: 10.01 at 0.2"],
    copies: [100ms],
  )
}

test "a jump in the date doesn't alter the second" {
  (jump, second_sample) = each((-1h, "2: 4.20 at -3599"), (1h, "2: 4.20 at 3601"))
  with_meter("--thin", meter => {
    began = date()
    for quarter in 0..8 {
      meter.type_text("4.2\n")
      wait(100ms)
      if quarter == 2 { move_clock(jump) }
      wait(150ms)
    }

    expect Tap.since(began).map(sent => sent.words())
      == List<Text>.filled(5, "1: 4.20 at 0") + List<Text>.filled(5, second_sample)
  })
}

test "ten calm minutes end on sample 601" {
  expect_samples(
    repeated("4.2", 250ms, 2401),
    List.filled_by(601, i => "{i + 1}: 4.20 at {i}"),
    copies: between_seconds(250ms, 2401),
  )
}

// ## Drawn input

// Both are coarse, so that equal speeds and waits of exactly 0.05 seconds or a second are common.
type Pause = quarters(Few) | fortieths(Few)
type Few = Int where 0 <= it <= 5
type Wind = Int where 0 <= it <= 3

test "any input gives the samples, the copies and the log of a plain model" (
  steps: List<(Pause, Wind?)>,
) {
  thin = each(true, false)
  var lines = List<Line>(), samples = List<Text>(), repeats = List<Duration>(), log = ""
  var time = 0s, sent = List<(Duration, Wind)>(), unreadable = 0
  for i, (pause, reading) in steps {
    time += match pause {
      :quarters(count) => 250ms * count
      :fortieths(count) => 25ms * count
    }

    wind = reading else {
      lines.push((time, "ERR"))
      log.add("line {i + 1} isn't a speed\n")
      unreadable += 1
      continue
    }

    lines.push((time, "{wind}"))
    is_skipped = thin
      and sent.last() is some((then, speed))
      and time - then < 1s
      and wind <= speed
      and steps[i - 1].1 is not none
    if not is_skipped {
      sent.push((time, wind))
      samples.push("{sent.size + unreadable}: {wind}.00 at {F64(time.ms()) / 1000.0}")
    } else if (sent.map(send => send.0) + repeats).all(then => time - then >= 50ms) {
      repeats.push(time)
    }
  }

  expect_samples(lines, samples, repeats, log, if thin { "--thin" } else { "" })
}

type Ticks = Int where 1 <= it <= 12

// Whatever was lost before, the server can then learn of a gust or an unreadable line.
test "each speed is answered by a datagram that's no weaker, and under 0.05 seconds old" (
  steps: List<(Ticks, Wind?)>,
) {
  var lines = List<Line>(), time = 0s
  for (ticks, reading) in steps {
    time += 10ms * ticks
    lines.push((time, if reading is some(wind) { "{wind}" } else { "OVER" }))
  }

  (sends, _) = run_meter(lines, each("--thin", ""))
  var unreadable_at = 0s
  for i, (read_at, _) in lines {
    wind = steps[i].1 else {
      unreadable_at = read_at
      continue
    }

    expect sends.any(sent => {
      0s <= read_at - sent.at < 50ms
        and sent.speed.units >= wind * 100
        and sent.dated > unreadable_at
    })
  }
}
