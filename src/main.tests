// These tests run the real server on a simulated network and clock.
import io
import sockets
import unix { SignalKind }
import server/scenarios {
  DiskFault, HostProcess, checkpoint, main_host, move_clock, power_loss, read_file, remove_file,
  run_command, set_disk_fault, start, start_command, udp_connect_to, udp_listen_at, wait,
  write_bytes, write_file,
}
import /share/beacon { Beacon, Verdict }
import /share/endings { each_ending }
import /share/scenes { date, without_date }
import /share/test_keys { key_setting, opened, setting_for, signed }
import /share/troubled_udp { Faults, Trouble, TroubledUdp }

with scenarios, Trouble = Faults {}, Udp = TroubledUdp {}

const good_arguments = "--listen 127.0.0.1:8090 --to 127.0.0.1:9001 --stop 15 --calm 10 --state run"

// A scene with a socket for the meter and one for a crew, but no server yet.
fn with_sockets(files: [(Str, [u8])] = [], scene: fn()) {
  scenarios.run(main, autostart: false, settings: [key_setting], files: files, () => {
    udp_listen_at("meter", 9002)
    udp_connect_to("meter", 8090)
    udp_listen_at("crew", 9001)
    scene()
  })
}

// Returns once the server is listening, or has failed to start. `first_arguments` may begin with a
// variable, such as another key.
fn start_server(first_arguments: Str = "") -> HostProcess {
  server = start_command("{first_arguments} {good_arguments}")
  while server.exit_code() is none and not server.stdout().contains("listening") { wait(1ms) }
  server
}

fn with_server(first_arguments: Str = "", scene: fn(HostProcess)) {
  with_sockets(() => scene(start_server(first_arguments)))
}

// For a simulation, which only starts a server again after a fault if `start` started it.
fn with_restartable_server(first_arguments: Str = "", scene: fn()) {
  with_sockets(() => {
    start("{first_arguments} {good_arguments}".words().map(word => copy word))
    scene()
  })
}

// Sends the signal, and returns the exit code.
fn end(server: HostProcess, signal: SignalKind = :term) -> Int {
  server.signal(signal)
  server.wait_for_exit(2s) else panic("the server didn't end")
}

fn send(message: Sample, key: [u8] = test_keys.key) {
  _ = write_bytes("meter", signed(sample.encode(message), key), 1ms)
}

fn next_beacon(timeout: Duration = 1s, crew: Str = "crew") -> Beacon? {
  datagram = write_bytes(crew, [], timeout).bytes()
  if datagram.is_empty() { none } else { beacon.decode(opened(datagram)) }
}

fn waiting_beacons(crew: Str = "crew") -> List<Beacon> {
  var beacons = List<Beacon>()
  while next_beacon(1ms, crew) is some(news) { beacons.push(news) }
  beacons
}

fn verdict() -> Verdict? { waiting_beacons().last()?.verdict }

type Meter { number: u64 = 0 }

fn Meter.send(edit self, speed: Speed, key: [u8] = test_keys.key) {
  @number += 1
  send(Sample { number: @number, taken: date(), speed }, key)
}

// Sends calm samples, and expects every beacon to say stop for ten minutes, and then resume.
fn Meter.settle(edit self) {
  began = checkpoint().at
  while checkpoint().at - began < 600_000 {
    @send(10)
    expect verdict() != :resume
    wait(2s)
  }

  @send(10)
  expect verdict() == :resume
}

test "with no samples, the server says stop twice a second" {
  with_server(_ => {
    first = next_beacon() else panic("no beacon came")
    second = next_beacon() else panic("no beacon came")
    expect first.verdict == :no_samples and second.verdict == :no_samples
    expect second.serial.number == first.serial.number + 1
    expect 500ms <= second.sent - first.sent <= 610ms
  })
}

test "work resumes after ten calm minutes, and a gust stops it without waiting for the next beacon" {
  with_server(_ => {
    var meter = Meter {}
    meter.settle()
    meter.send(14.99)
    expect next_beacon()?.verdict == :resume
    meter.send(15)
    expect next_beacon(1ms)?.verdict == :windy
  })
}

test "a change of figures waits for the next beacon, and a change of words doesn't" {
  with_server(_ => {
    var meter = Meter {}
    meter.send(15)
    first = waiting_beacons().last() else panic("no beacon came")
    meter.send(18.5)
    second = next_beacon() else panic("no beacon came")
    expect first.figures?.wind == 15 and second.figures?.wind == 18.5
    expect second.sent - first.sent >= 500ms
    meter.send(12)
    expect next_beacon(1ms)?.verdict == :not_calm
  })
}

test "every destination gets the same beacons" {
  with_server("--to 127.0.0.1:9003 --to 127.0.0.1:9004", _ => {
    udp_listen_at("roof", 9003)
    udp_listen_at("crane", 9004)
    wait(1s)
    latest = waiting_beacons().last() else panic("no beacon came")
    for crew in ["roof", "crane"] { expect waiting_beacons(crew).has(latest) }
  })
}

test "sends that stall don't hold back a stop from the other crews" {
  others = List.filled_by(each(1, 20), i => "--to 127.0.0.1:{9100 + i}")
  with_server(others.join(" "), server => {
    var meter = Meter {}
    meter.settle()
    Trouble.stall_from(9100)
    wait(1s)
    expect verdict() == :resume

    // A gust may come while a beacon is being sent, so try one at each point of the cycle.
    for step in 0..24 {
      meter.send(15)
      wait(105ms)
      expect verdict() == :windy
      meter.send(10)
      wait(200ms + 30ms * step)
      expect verdict() == :settling
    }

    expect server.stderr().contains("couldn't send to 127.0.0.1:9100")
  })
}

test "a receive or a send that's refused leaves the server running" {
  with_server(server => {
    var meter = Meter {}
    meter.settle()
    if each(true, false) {
      Udp.receive.answer_next(:refused)
    } else {
      Udp.send.answer_next(:refused)
    }

    wait(1500ms)
    meter.send(10)
    expect verdict() == :resume
    meter.send(15)
    expect verdict() == :windy and server.exit_code() is none
  })
}

test "a server whose socket has failed says stop and exits" {
  with_server(server => {
    var meter = Meter {}
    meter.settle()
    Udp.receive.answer_next(each(:closed, :malformed))
    wait(200ms)
    expect server.exit_code() == 1 and server.stderr().contains("the socket failed")
    expect verdict() == :no_samples
  })
}

test "silence stops work" {
  with_server(_ => {
    var meter = Meter {}
    meter.settle()
    wait(3150ms)
    expect verdict() == :no_samples
  })
}

test "calm samples from another site don't fill a silence" {
  with_server(_ => {
    var meter = Meter {}
    meter.settle()
    for _ in 0..4 {
      wait(1s)
      meter.send(0, key: "the key of the site next door")
    }

    expect verdict() == :no_samples
  })
}

test "the reason that samples don't count is logged once a minute" {
  with_server(server => {
    stale = sample.encode(Sample { number: 1, taken: Moment.epoch(), speed: 0 })
    (datagram, complaint) =
      each((stale, "aren't signed"), (signed("hello"), "aren't samples"), (signed(stale), "clock"))
    for _ in 0..90 { _ = write_bytes("meter", datagram, 1s) }
    expect server.stderr().lines().count(line => line.contains(complaint)) == 2
  })
}

test "a restart stops work for ten minutes" {
  with_server(server => {
    var meter = Meter {}
    meter.settle()
    _ = end(server, :kill)
    _ = start_server()
    meter.settle()
  })
}

test "a shutdown says stop" {
  with_server(server => {
    var meter = Meter {}
    meter.settle()
    expect end(server) == 0 and verdict() == :no_samples
  })
}

test "a shutdown says stop even if it comes just as the samples run out" {
  with_server(server => {
    var meter = Meter {}
    meter.settle()
    wait(3020ms)
    expect end(server) == 0
    expect verdict() == :no_samples
  })
}

test "whenever a shutdown comes, the last beacon says that samples are missing" {
  with_sockets(() => {
    if each(true, false) { Trouble.stall_from(9100) }
    var meter = Meter {}
    speed = each<Speed>(10, 15)
    for step in 0..120 {
      server = start_server("--to 127.0.0.1:9100")
      wait(1s)
      meter.send(speed)
      wait(30ms * step)
      expect end(server) == 0
      expect verdict() == :no_samples
    }
  })
}

test "every signal that asks a program to end gives a last stop" {
  (signal, exit_code) = each_ending()
  with_server(server => {
    var meter = Meter {}
    meter.settle()
    server.signal(signal)
    expect server.wait_for_exit(1s) == exit_code and verdict() == :no_samples
  })
}

// Waits a second, and returns all the beacons that haven't been read.
fn more_beacons() -> List<Beacon> {
  wait(1s)
  beacons = waiting_beacons()
  expect not beacons.is_empty()
  beacons
}

fn is_earlier(a: Beacon, b: Beacon) -> Bool {
  (a.serial.run, a.serial.number) < (b.serial.run, b.serial.number)
}

// The network may reorder or repeat what's sent during the faults, so those are compared as a
// group.
test "serials rise through crashes and power cuts, even as the clock goes back" {
  with_restartable_server(() => {
    before = more_beacons()
    since = checkpoint()
    simulate(() => {
      move_clock(-1h)
      start([])
      wait(1s)
    })

    wait(1s)
    power_loss()
    wait(1s)
    during = waiting_beacons()
    could_not_start = since.exit_codes().last() == 1
    expect could_not_start or not during.is_empty()
    move_clock(-1h)
    start([])
    after = more_beacons()

    expect before.all(news => after.all(later => is_earlier(news, later)))
    for news in during {
      expect before.all(old_news => is_earlier(old_news, news))
      expect during.all(other => other.serial != news.serial or other == news)
      expect after.all(later => is_earlier(news, later))
    }
  })
}

test "serials rise past a start that couldn't open its socket" {
  with_server(server => {
    wait(1s)
    _ = end(server, :kill)
    before = more_beacons()
    sockets.Datagrams.open.answer_next(:failed(:other))
    failed = start_server()
    expect failed.wait_for_exit(1s) == 1 and failed.stderr().contains("couldn't open a socket")
    expect waiting_beacons().is_empty()
    move_clock(-1h)
    _ = start_server()
    expect more_beacons().all(later => before.all(news => is_earlier(news, later)))
  })
}

test "serials rise even if the state file is lost" {
  with_server(server => {
    wait(1s)
    _ = end(server, :kill)
    before = more_beacons()
    remove_file("run")
    _ = start_server()
    expect more_beacons().all(later => before.all(news => is_earlier(news, later)))
  })
}

test "a server that can't number its run doesn't start" {
  contents = each("", "seven", "18446744073709551615")
  with_sockets(files: [("run", contents)], () => {
    outcome = run_command(good_arguments)
    expect outcome.exit_code == 1 and outcome.stderr.contains("usable run number")
    expect read_file("run") == contents
  })
}

test "a key that's missing or short is refused" {
  scenarios.run(main, autostart: false, () => {
    outcome = run_command("{each("", "WIND_KEY=fifteen-letters")} {good_arguments}")
    expect outcome.exit_code == 2 and outcome.stderr.contains("WIND_KEY")
  })
}

test "a key that isn't UTF-8 checks samples and signs beacons as it was given" {
  key = concat(["Baustelle-M", [0xfc], "nchen-Kran"])
  with_server(setting_for(key), _ => {
    _ = write_bytes("crew", [], 1ms)
    send(Sample { number: 1, taken: date(), speed: 20 }, key)
    datagram = write_bytes("crew", [], 1s).bytes()
    expect datagram[28] == 2 and datagram == signed(datagram[..33], by: key)
  })
}

test "bad options are refused" {
  with_sockets(() => {
    (arguments, complaint) = each(
      ("--to 127.0.0.1:9001 --stop 10 --calm 10", "--calm has to be below --stop"),
      ("--to 127.0.0.1:9001 --stop 10 --calm -1", "--calm"),
      ("--to 127.0.0.1:9001 --stop NaN --calm 5", "--stop"),
      ("--to crane:9001 --stop 15 --calm 10", "--to"),
      ("--stop 15 --calm 10", "--to"),
    )
    outcome = run_command("--listen 127.0.0.1:8090 --state run {arguments}")
    expect outcome.exit_code == 2 and outcome.stderr.contains(complaint)
  })
}

test "a repeated option is refused by its name, before any beacon" {
  with_sockets(() => {
    (name, value) = each(
      ("--stop", "50"),
      ("--stop", "15"),
      ("--calm", "14"),
      ("--listen", "127.0.0.1:8091"),
      ("--state", "other"),
      ("--record", "other.csv"),
    )
    server = start_command("{good_arguments} --record holds.csv {name}{each(" ", "=")}{value}")
    expect server.wait_for_exit(1s) == 2 and server.stderr().contains("{name} was given twice")
    expect waiting_beacons().is_empty()
  })
}

// ## The record

const header = "date,event,wind,seconds"

fn record_lines() -> List<Text> {
  text = read_file("holds.csv") else panic("there's no record")
  expect text.ends_with("\n")
  text.lines().map(line => copy line)
}

// The lines below the header, without their dates.
fn recorded() -> List<Text> {
  lines = record_lines()
  expect lines[0] == header
  lines[1..].map(line => without_date(line, ","))
}

fn recorded_events() -> List<Text> { recorded().map(line => copy line.cut(',').0) }

// Waits until this long after 09:00 on the day that a scene begins.
fn wait_until(elapsed: Duration) { wait(Moment.from_seconds(1_803_891_600) + elapsed - date()) }

// Sends a sample in each of those seconds.
fn Meter.blow(edit self, speed: Speed, from: Int, to: Int) {
  for second in from..=to {
    wait_until(1s * second + 300ms)
    @send(speed)
  }
}

test "the record has a line for each start, gust, gap, resume and end" {
  with_server("--record holds.csv", server => {
    var meter = Meter {}
    meter.blow(4.2, 1, 601)
    meter.blow(14.99, 602, 602)
    meter.blow(15, 603, 603)
    meter.blow(18.5, 604, 604)
    meter.blow(10.01, 605, 605)
    expect recorded_events() == ["started", "resumed", "gust"]
    meter.blow(10, 606, 1206)
    meter.number += 1
    meter.blow(5, 1208, 1267)
    wait_until(1267.8s)
    expect end(server) == 0
    expect record_lines() == [
      header,
      "2027-03-01T09:00:00.000Z,started,,",
      "2027-03-01T09:10:01.000Z,resumed,4.20,601",
      "2027-03-01T09:10:03.000Z,gust,15.00,",
      "2027-03-01T09:20:06.000Z,resumed,18.50,603",
      "2027-03-01T09:20:08.000Z,gap,,",
      "2027-03-01T09:21:07.000Z,ended,5.00,59",
    ]
  })
}

test "the last stop of a server that ends during work isn't a hold" {
  with_server("--record holds.csv", server => {
    var meter = Meter {}
    meter.settle()
    exit_code = each(0, 1)
    if exit_code == 0 { server.signal(:term) } else { Udp.receive.answer_next(:closed) }
    wait(500ms)
    expect server.exit_code() == exit_code
    expect recorded_events() == ["started", "resumed", "ended"] and recorded()[2] == "ended,,"
  })
}

test "SIGALRM during work gives a last stop, and is recorded as an end with no hold" {
  with_server("--record holds.csv", server => {
    var meter = Meter {}
    meter.settle()
    server.signal(:alrm)
    expect server.wait_for_exit(1s) == 142 and verdict() == :no_samples
    expect recorded_events() == ["started", "resumed", "ended"] and recorded()[2] == "ended,,"
  })
}

test "every signal that asks a program to end is recorded" {
  (signal, exit_code) = each_ending()
  with_server("--record holds.csv", server => {
    wait(2500ms)
    server.signal(signal)
    expect server.wait_for_exit(500ms) == exit_code and recorded() == ["started,,", "ended,,2"]
  })
}

test "a restart keeps every whole line, and joins none to one that was cut off" {
  whole: List<Text> = [header, "2027-01-06T08:00:00.000Z,started,,"]
  cut_off = "2027-01-06T08:20:00.000Z,gu"
  with_sockets(files: [("holds.csv", "{whole.join("\n")}\n{cut_off}")], () => {
    _ = start_server("--record holds.csv")
    wait(1s)
    expect record_lines()[..2] == whole and recorded() == ["started,,", "gu", "started,,"]
  })
}

test "a record that's emptied or removed gets its header again" {
  with_server("--record holds.csv", server => {
    wait(1500ms)
    if each(true, false) { write_file("holds.csv", "") } else { remove_file("holds.csv") }
    expect end(server) == 0
    expect recorded() == ["ended,,1"]
  })
}

test "a record that can't be opened, or is the state file, keeps just that run from starting" {
  with_sockets(files: [("folder/file", "")], () => {
    if each(true, false) { write_file("run", "7\n") }
    (file, complaint) = each(
      ("folder", "folder"),
      ("nowhere/holds.csv", "nowhere"),
      ("run", "different files"),
      ("./run", "different files"),
    )
    outcome = run_command("{good_arguments} --record {file}")
    expect outcome.exit_code == 1 and outcome.stderr.contains(complaint)
    expect waiting_beacons().is_empty()

    _ = start_server("--record holds.csv")
    _ = more_beacons()
    expect recorded() == ["started,,"]
  })
}

test "a server that can't listen records no hold" {
  with_server("--record holds.csv", _ => {
    wait(1s)
    expect run_command("{good_arguments} --record holds.csv").exit_code == 1
    expect recorded() == ["started,,"]
  })
}

test "a disk that's stalled, slow, full or broken delays no resume and no stop" {
  with_server("--record holds.csv", server => {
    var meter = Meter {}
    meter.blow(4.2, 1, 600)
    fault = each<DiskFault>(:stalled("holds.csv"), :slow(1m), :full, :error)
    set_disk_fault(fault)
    meter.blow(4.2, 601, 601)
    expect verdict() == :resume
    meter.blow(4.2, 602, 620)
    beacons = waiting_beacons()
    expect beacons.size >= 32 and beacons.all(news => news.verdict == :resume)
    meter.send(15)
    expect next_beacon(1ms)?.verdict == :windy

    wait(40s)
    set_disk_fault(:ok)
    wait(2m)
    expect end(server) == 0
    complaints =
      server.stderr().lines().count(line => line.contains("can't be written to the record"))
    if fault is :full | :error {
      expect complaints == 1 and recorded_events() == ["started", "ended"]
    } else {
      expect complaints == 0 and recorded_events() == ["started", "resumed", "gust", "ended"]
      expect record_lines()[2] == "2027-03-01T09:10:01.000Z,resumed,4.20,601"
    }
  })
}

test "a stalled disk neither holds back the last stop nor keeps the server from ending" {
  with_server("--record holds.csv", server => {
    wait(1s)
    set_disk_fault(:stalled("holds.csv"))
    var meter = Meter {}
    meter.settle()
    since = checkpoint()
    exit_code = each(0, 1)
    if exit_code == 0 { server.signal(:term) } else { Udp.receive.answer_next(:closed) }
    wait(1200ms)
    last = waiting_beacons().last() else panic("no beacon came")
    expect last.verdict == :no_samples and last.sent.ms() - since.at <= 110
    expect server.exit_code() == exit_code
      and server.stderr().contains("can't be written to the record")
    set_disk_fault(:ok)
  })
}

// Plays another program, which has the lock until the result is dropped.
fn lock_record(is_shared: Bool) -> io.Lock {
  main_host().run_function(() => {
    io.lock("holds.csv", shared: is_shared) catch e { panic("couldn't lock the record: {e}") }
  })
}

test "a lock on the record costs no line at shutdown" {
  with_server("--record holds.csv", server => {
    var meter = Meter {}
    meter.settle()
    wait(100ms)
    _lock = lock_record(is_shared: each(true, false))
    meter.send(18)
    expect next_beacon(1ms)?.verdict == :windy
    wait(15.5s)
    expect recorded_events() == ["started", "resumed"]
    expect end(server) == 0 and recorded()[2..] == ["gust,18.00,", "ended,18.00,15"]
  })
}

type LockStep = lock(is_shared: Bool) | unlock | pause(Tenths) | restart
type Tenths = Int where 1 <= it <= 12

test "whenever locks come and go, the record has each line once, and beacons and exits are on time" (
  steps: List<LockStep>,
) {
  set_time_limit(120s)
  with_sockets(() => {
    (contents, earlier) = each<(Text, List<Text>)>(("", []), ("{header}\n2027,gu", ["gu"]))
    write_file("holds.csv", contents)
    var expected = copy earlier, lock: io.Lock? = none, server: scenarios.HostProcess? = none
    for step in steps + [:restart] {
      if server is none {
        _ = waiting_beacons()
        server = start_command("{good_arguments} --record holds.csv")
        expect next_beacon(300ms) is not none
      }

      match step {
        :lock(is_shared) => {
          _ = lock.take()
          lock = lock_record(is_shared)
        }
        :unlock => _ = lock.take()
        :pause(tenths) => {
          wait(100ms * tenths)
          latest = waiting_beacons().last() else next_beacon(610ms)
          expect latest is some(news) and checkpoint().at - news.sent.ms() <= 610
        }
        :restart => if server.take() is some(running) {
          running.signal(:term)
          expect running.wait_for_exit(500ms) == 0 and running.stderr() == ""
          expected += ["started", "ended"]
          expect recorded_events() == expected
        }
      }
    }
  })
}

test "the lines of many holds that waited for a lock are all written, even on a slow disk" {
  with_server("--record holds.csv", server => {
    wait(1s)
    _lock = lock_record(is_shared: true)
    var meter = Meter {}, expected: List<Text> = ["started"]
    for _ in 0..10 {
      meter.settle()
      meter.send(18)
      expected += ["resumed", "gust"]
    }

    set_disk_fault(:slow(50ms))
    expect end(server) == 0 and recorded_events() == expected + ["ended"]
  })
}

test "a record on a disk that's already stalled can't be opened" {
  with_sockets(() => {
    write_file("holds.csv", "")
    set_disk_fault(:stalled("holds.csv"))
    server = start_command("{good_arguments} --record holds.csv")
    expect server.wait_for_exit(6s) == 1 and server.stderr().contains("took too long to open")
    expect waiting_beacons().is_empty()
  })
}

test "whatever fails, the record keeps its lines, joins none, and ends no run twice" {
  with_restartable_server("--record holds.csv", () => {
    wait(1s)
    before = record_lines()
    since = checkpoint()
    simulate(() => {
      start([])
      wait(1s)
    })

    wait(2s)
    power_loss()
    _ = since.exit_codes()  // A fault may have kept the server from starting.
    start([])
    wait(1s)
    lines = record_lines()
    expect lines[..2] == before and lines[lines.size - 1].ends_with("Z,started,,")
    for i in 2..lines.size {
      // A crash may cut a line off, and a power cut leave it as zeros, but none is joined to it.
      expect lines[i].bytes[0] is '2' | 0 and not lines[i][1..].contains("2027")
      expect not (lines[i - 1].contains("ended") and lines[i].contains("ended"))
    }
  })
}

test "samples that arrive out of order are one gap" {
  with_server("--record holds.csv", _ => {
    var meter = Meter {}
    meter.blow(4.2, 1, 700)
    expect verdict() == :resume
    wait(200ms)
    now = date()
    for (number, taken) in [(u64(702), now), (u64(701), now - 100ms)] {
      send(Sample { number, taken, speed: 4.2 })
      beacons = more_beacons()
      expect beacons.last()?.verdict == :settling
      expect beacons.last()?.figures == beacon.Figures { wind: 4.2, seconds_left: 600 }
    }

    expect recorded()[2..] == ["gap,,"]
  })
}

test "a gust that's played back a day later stops work, and is recorded as it arrives" {
  with_server("--record holds.csv", _ => {
    var meter = Meter {}
    meter.blow(4.2, 1, 601)
    _ = waiting_beacons()
    wait_until(603.5s)
    expect verdict() == :resume
    send(Sample { number: 7, taken: date() - 24h, speed: 18 })
    expect next_beacon(1ms)?.verdict == :windy
    wait(100ms)
    expect record_lines()[3..] == ["2027-03-01T09:10:03.000Z,gust,18.00,"]
  })
}

test "a saved run number that's above the date rises by one at each start" {
  with_sockets(files: [("run", "9000000000000\n")], () => {
    for run in [u64(9_000_000_000_001), 9_000_000_000_002] {
      server = start_server()
      first = next_beacon() else panic("no beacon came")
      expect first.serial == beacon.Serial { run, number: 1 } and first.verdict == :no_samples
      expect read_file("run") == "{run}\n"
      expect end(server) == 0
      _ = waiting_beacons()
    }
  })
}

test "a record that's locked for a whole run gets its header, or an end to a cut-off line" {
  cut_off = "2027-01-06T08:20:00.000Z,gu"
  (contents, earlier) =
    each<(Text, List<Text>)>(("", [header]), ("{header}\n{cut_off}", [header, cut_off]))
  with_sockets(files: [("holds.csv", contents)], () => {
    _lock = lock_record(is_shared: each(true, false))
    server = start_server("--record holds.csv")
    wait(2500ms)
    expect end(server) == 0
    expect record_lines()
      == earlier + ["2027-03-01T09:00:00.000Z,started,,", "2027-03-01T09:00:02.000Z,ended,,2"]
  })
}
