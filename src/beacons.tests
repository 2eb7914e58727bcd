// What the running server broadcasts.
import server/scenarios { udp_listen_at, wait, write_bytes }
import /share/sample { Sample }
import /share/test_keys { signed }
import /share/troubled_udp { Faults, Trouble, TroubledUdp }
import ./server_scene {
  Meter, end, next_beacon, start_server, verdict, waiting_beacons, with_server,
}

with scenarios, Trouble = Faults {}, Udp = TroubledUdp {}

// ## Verdicts

test "with no samples, the server says stop twice a second" {
  with_server(_ => {
    first = next_beacon() else panic("no beacon came")
    second = next_beacon() else panic("no beacon came")
    expect first.verdict == :no_samples and second.verdict == :no_samples
    expect second.serial.number == first.serial.number + 1
    expect 500ms <= second.sent - first.sent <= 610ms
  })
}

test "work resumes after ten calm minutes, and a gust stops it without waiting for the next beacon" {
  with_server(_ => {
    var meter = Meter {}
    meter.settle()
    meter.send(14.99)
    expect next_beacon()?.verdict == :resume
    meter.send(15)
    expect next_beacon(1ms)?.verdict == :windy
  })
}

test "a change of figures waits for the next beacon, and a change of words doesn't" {
  with_server(_ => {
    var meter = Meter {}
    meter.send(15)
    first = waiting_beacons().last() else panic("no beacon came")
    meter.send(18.5)
    second = next_beacon() else panic("no beacon came")
    expect first.figures?.wind == 15 and second.figures?.wind == 18.5
    expect second.sent - first.sent >= 500ms
    meter.send(12)
    expect next_beacon(1ms)?.verdict == :not_calm
  })
}

test "silence stops work" {
  with_server(_ => {
    var meter = Meter {}
    meter.settle()
    wait(3150ms)
    expect verdict() == :no_samples
  })
}

test "a restart stops work for ten minutes" {
  with_server(server => {
    var meter = Meter {}
    meter.settle()
    _ = end(server, :kill)
    _ = start_server()
    meter.settle()
  })
}

// ## Samples that don't count

test "calm samples from another site don't fill a silence" {
  with_server(_ => {
    var meter = Meter {}
    meter.settle()
    for _ in 0..4 {
      wait(1s)
      meter.send(0, key: "the key of the site next door")
    }

    expect verdict() == :no_samples
  })
}

test "the reason that samples don't count is logged once a minute" {
  with_server(server => {
    stale = sample.encode(Sample { number: 1, taken: Moment.epoch(), speed: 0 })
    (datagram, complaint) =
      each((stale, "aren't signed"), (signed("hello"), "aren't samples"), (signed(stale), "clock"))
    for _ in 0..90 { _ = write_bytes("meter", datagram, 1s) }
    expect server.stderr().lines().count(line => line.contains(complaint)) == 2
  })
}

// ## Destinations

test "every destination gets the same beacons" {
  with_server("--to 127.0.0.1:9003 --to 127.0.0.1:9004", _ => {
    udp_listen_at("roof", 9003)
    udp_listen_at("crane", 9004)
    wait(1s)
    latest = waiting_beacons().last() else panic("no beacon came")
    for crew in ["roof", "crane"] { expect waiting_beacons(crew).has(latest) }
  })
}

test "sends that stall don't hold back a stop from the other crews" {
  others = List.filled_by(each(1, 20), i => "--to 127.0.0.1:{9100 + i}")
  with_server(others.join(" "), server => {
    var meter = Meter {}
    meter.settle()
    Trouble.stall_from(9100)
    wait(1s)
    expect verdict() == :resume

    // A gust may come while a beacon is being sent, so try one at each point of the cycle.
    for step in 0..24 {
      meter.send(15)
      wait(105ms)
      expect verdict() == :windy
      meter.send(10)
      wait(200ms + 30ms * step)
      expect verdict() == :settling
    }

    expect server.stderr().contains("couldn't send to 127.0.0.1:9100")
  })
}

test "a receive or a send that's refused leaves the server running" {
  with_server(server => {
    var meter = Meter {}
    meter.settle()
    if each(true, false) {
      Udp.receive.answer_next(:refused)
    } else {
      Udp.send.answer_next(:refused)
    }

    wait(1500ms)
    meter.send(10)
    expect verdict() == :resume
    meter.send(15)
    expect verdict() == :windy and server.exit_code() is none
  })
}
