// Which lines the running server adds to its record.
import server/scenarios { wait }
import /share/beacon { Figures }
import /share/endings { each_ending }
import /share/sample { Sample }
import /share/scenes { date }
import ./reading { header, record_lines, recorded, recorded_events }
import ../server_scene {
  Meter, end, more_beacons, next_beacon, send, verdict, wait_until, waiting_beacons, with_server,
}

with scenarios

// ## Holds

test "the record has a line for each start, gust, gap, resume and end" {
  with_server("--record holds.csv", server => {
    var meter = Meter {}
    meter.blow(4.2, 1, 601)
    meter.blow(14.99, 602, 602)
    meter.blow(15, 603, 603)
    meter.blow(18.5, 604, 604)
    meter.blow(10.01, 605, 605)
    expect recorded_events() == ["started", "resumed", "gust"]
    meter.blow(10, 606, 1206)
    meter.number += 1
    meter.blow(5, 1208, 1267)
    wait_until(1267.8s)
    expect end(server) == 0
    expect record_lines() == [
      header,
      "2027-03-01T09:00:00.000Z,started,,",
      "2027-03-01T09:10:01.000Z,resumed,4.20,601",
      "2027-03-01T09:10:03.000Z,gust,15.00,",
      "2027-03-01T09:20:06.000Z,resumed,18.50,603",
      "2027-03-01T09:20:08.000Z,gap,,",
      "2027-03-01T09:21:07.000Z,ended,5.00,59",
    ]
  })
}

test "samples that arrive out of order are one gap" {
  with_server("--record holds.csv", _ => {
    var meter = Meter {}
    meter.blow(4.2, 1, 700)
    expect verdict() == :resume
    wait(200ms)
    now = date()
    for (number, taken) in [(u64(702), now), (u64(701), now - 100ms)] {
      send(Sample { number, taken, speed: 4.2 })
      beacons = more_beacons()
      expect beacons.last()?.verdict == :settling
      expect beacons.last()?.figures == Figures { wind: 4.2, seconds_left: 600 }
    }

    expect recorded()[2..] == ["gap,,"]
  })
}

test "a gust that's played back a day later stops work, and is recorded as it arrives" {
  with_server("--record holds.csv", _ => {
    var meter = Meter {}
    meter.blow(4.2, 1, 601)
    _ = waiting_beacons()
    wait_until(603.5s)
    expect verdict() == :resume
    send(Sample { number: 7, taken: date() - 24h, speed: 18 })
    expect next_beacon(1ms)?.verdict == :windy
    wait(100ms)
    expect record_lines()[3..] == ["2027-03-01T09:10:03.000Z,gust,18.00,"]
  })
}

// ## Endings

test "the last stop of a server that ends during work isn't a hold" {
  with_server("--record holds.csv", server => {
    var meter = Meter {}
    meter.settle()
    exit_code = each(0, 1)
    if exit_code == 0 { server.signal(:term) } else { Udp.receive.answer_next(:closed) }
    wait(500ms)
    expect server.exit_code() == exit_code
    expect recorded_events() == ["started", "resumed", "ended"] and recorded()[2] == "ended,,"
  })
}

test "SIGALRM during work gives a last stop, and is recorded as an end with no hold" {
  with_server("--record holds.csv", server => {
    var meter = Meter {}
    meter.settle()
    server.signal(:alrm)
    expect server.wait_for_exit(1s) == 142 and verdict() == :no_samples
    expect recorded_events() == ["started", "resumed", "ended"] and recorded()[2] == "ended,,"
  })
}

test "every signal that asks a program to end is recorded" {
  (signal, exit_code) = each_ending()
  with_server("--record holds.csv", server => {
    wait(2500ms)
    server.signal(signal)
    expect server.wait_for_exit(500ms) == exit_code and recorded() == ["started,,", "ended,,2"]
  })
}
