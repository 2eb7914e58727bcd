// The running server's record, when its file, its disk or another program gets in the way.
import io
import server/scenarios {
  DiskFault, checkpoint, main_host, power_loss, remove_file, set_disk_fault, start, start_command,
  wait, write_file,
}
import /share/troubled_udp { Faults, Trouble, TroubledUdp }
import ./reading { header, record_lines, recorded, recorded_events }
import ../server_scene {
  Meter, end, good_arguments, next_beacon, start_server, verdict, waiting_beacons,
  with_restartable_server, with_server, with_sockets,
}

// The wrapped socket gives the simulation more points at which to try a fault.
with scenarios, Trouble = Faults {}, Udp = TroubledUdp {}

// ## The file

test "a restart keeps every whole line, and joins none to one that was cut off" {
  whole: List<Text> = [header, "2027-01-06T08:00:00.000Z,started,,"]
  cut_off = "2027-01-06T08:20:00.000Z,gu"
  with_sockets(files: [("holds.csv", "{whole.join("\n")}\n{cut_off}")], () => {
    _ = start_server("--record holds.csv")
    wait(1s)
    expect record_lines()[..2] == whole and recorded() == ["started,,", "gu", "started,,"]
  })
}

test "a record that's emptied or removed gets its header again" {
  with_server("--record holds.csv", server => {
    wait(1500ms)
    if each(true, false) { write_file("holds.csv", "") } else { remove_file("holds.csv") }
    expect end(server) == 0
    expect recorded() == ["ended,,1"]
  })
}

// ## The disk

test "a disk that's stalled, slow, full or broken delays no resume and no stop" {
  with_server("--record holds.csv", server => {
    var meter = Meter {}
    meter.blow(4.2, 1, 600)
    fault = each<DiskFault>(:stalled("holds.csv"), :slow(1m), :full, :error)
    set_disk_fault(fault)
    meter.blow(4.2, 601, 601)
    expect verdict() == :resume
    meter.blow(4.2, 602, 620)
    beacons = waiting_beacons()
    expect beacons.size >= 32 and beacons.all(news => news.verdict == :resume)
    meter.send(15)
    expect next_beacon(1ms)?.verdict == :windy

    wait(40s)
    set_disk_fault(:ok)
    wait(2m)
    expect end(server) == 0
    complaints =
      server.stderr().lines().count(line => line.contains("can't be written to the record"))
    if fault is :full | :error {
      expect complaints == 1 and recorded_events() == ["started", "ended"]
    } else {
      expect complaints == 0 and recorded_events() == ["started", "resumed", "gust", "ended"]
      expect record_lines()[2] == "2027-03-01T09:10:01.000Z,resumed,4.20,601"
    }
  })
}

test "a stalled disk neither holds back the last stop nor keeps the server from ending" {
  with_server("--record holds.csv", server => {
    wait(1s)
    set_disk_fault(:stalled("holds.csv"))
    var meter = Meter {}
    meter.settle()
    since = checkpoint()
    exit_code = each(0, 1)
    if exit_code == 0 { server.signal(:term) } else { Udp.receive.answer_next(:closed) }
    wait(1200ms)
    last = waiting_beacons().last() else panic("no beacon came")
    expect last.verdict == :no_samples and last.sent.ms() - since.at <= 110
    expect server.exit_code() == exit_code
      and server.stderr().contains("can't be written to the record")
    set_disk_fault(:ok)
  })
}

test "whatever fails, the record keeps its lines, joins none, and ends no run twice" {
  with_restartable_server("--record holds.csv", () => {
    wait(1s)
    before = record_lines()
    since = checkpoint()
    simulate(() => {
      start([])
      wait(1s)
    })

    wait(2s)
    power_loss()
    _ = since.exit_codes()  // A fault may have kept the server from starting.
    start([])
    wait(1s)
    lines = record_lines()
    expect lines[..2] == before and lines[lines.size - 1].ends_with("Z,started,,")
    for i in 2..lines.size {
      // A crash may cut a line off, and a power cut leave it as zeros, but none is joined to it.
      expect lines[i].bytes[0] is '2' | 0 and not lines[i][1..].contains("2027")
      expect not (lines[i - 1].contains("ended") and lines[i].contains("ended"))
    }
  })
}

// ## Locks

// Plays another program, which has the lock until the result is dropped.
fn lock_record(is_shared: Bool) -> io.Lock {
  main_host().run_function(() => {
    io.lock("holds.csv", shared: is_shared) catch e { panic("couldn't lock the record: {e}") }
  })
}

test "a lock on the record costs no line at shutdown" {
  with_server("--record holds.csv", server => {
    var meter = Meter {}
    meter.settle()
    wait(100ms)
    _lock = lock_record(is_shared: each(true, false))
    meter.send(18)
    expect next_beacon(1ms)?.verdict == :windy
    wait(15.5s)
    expect recorded_events() == ["started", "resumed"]
    expect end(server) == 0 and recorded()[2..] == ["gust,18.00,", "ended,18.00,15"]
  })
}

test "a record that's locked for a whole run gets its header, or an end to a cut-off line" {
  cut_off = "2027-01-06T08:20:00.000Z,gu"
  (contents, earlier) =
    each<(Text, List<Text>)>(("", [header]), ("{header}\n{cut_off}", [header, cut_off]))
  with_sockets(files: [("holds.csv", contents)], () => {
    _lock = lock_record(is_shared: each(true, false))
    server = start_server("--record holds.csv")
    wait(2500ms)
    expect end(server) == 0
    expect record_lines()
      == earlier + ["2027-03-01T09:00:00.000Z,started,,", "2027-03-01T09:00:02.000Z,ended,,2"]
  })
}

type LockStep = lock(is_shared: Bool) | unlock | pause(Tenths) | restart
type Tenths = Int where 1 <= it <= 12

test "whenever locks come and go, the record has each line once, and beacons and exits are on time" (
  steps: List<LockStep>,
) {
  set_time_limit(120s)
  with_sockets(() => {
    (contents, earlier) = each<(Text, List<Text>)>(("", []), ("{header}\n2027,gu", ["gu"]))
    write_file("holds.csv", contents)
    var expected = copy earlier, lock: io.Lock? = none, server: scenarios.HostProcess? = none
    for step in steps + [:restart] {
      if server is none {
        _ = waiting_beacons()
        server = start_command("{good_arguments} --record holds.csv")
        expect next_beacon(300ms) is not none
      }

      match step {
        :lock(is_shared) => {
          _ = lock.take()
          lock = lock_record(is_shared)
        }
        :unlock => _ = lock.take()
        :pause(tenths) => {
          wait(100ms * tenths)
          latest = waiting_beacons().last() else next_beacon(610ms)
          expect latest is some(news) and checkpoint().at - news.sent.ms() <= 610
        }
        :restart => if server.take() is some(running) {
          running.signal(:term)
          expect running.wait_for_exit(500ms) == 0 and running.stderr() == ""
          expected += ["started", "ended"]
          expect recorded_events() == expected
        }
      }
    }
  })
}

test "the lines of many holds that waited for a lock are all written, even on a slow disk" {
  with_server("--record holds.csv", server => {
    wait(1s)
    _lock = lock_record(is_shared: true)
    var meter = Meter {}, expected: List<Text> = ["started"]
    for _ in 0..10 {
      meter.settle()
      meter.send(18)
      expected += ["resumed", "gust"]
    }

    set_disk_fault(:slow(50ms))
    expect end(server) == 0 and recorded_events() == expected + ["ended"]
  })
}
