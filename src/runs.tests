// The numbers of the server's runs, as its beacons show them.
import sockets
import server/scenarios {
  checkpoint, move_clock, power_loss, read_file, remove_file, run_command, start, wait,
}
import /share/beacon { Beacon, Serial }
import /share/troubled_udp { Faults, Trouble, TroubledUdp }
import ./server_scene {
  end, good_arguments, more_beacons, next_beacon, start_server, waiting_beacons,
  with_restartable_server, with_server, with_sockets,
}

// The wrapped socket gives the simulation more points at which to try a fault.
with scenarios, Trouble = Faults {}, Udp = TroubledUdp {}

fn is_earlier(a: Beacon, b: Beacon) -> Bool {
  (a.serial.run, a.serial.number) < (b.serial.run, b.serial.number)
}

test "a saved run number that's above the date rises by one at each start" {
  with_sockets(files: [("run", "9000000000000\n")], () => {
    for run in [u64(9_000_000_000_001), 9_000_000_000_002] {
      server = start_server()
      first = next_beacon() else panic("no beacon came")
      expect first.serial == Serial { run, number: 1 } and first.verdict == :no_samples
      expect read_file("run") == "{run}\n"
      expect end(server) == 0
      _ = waiting_beacons()
    }
  })
}

// The network may reorder or repeat what's sent during the faults, so those are compared as a
// group.
test "serials rise through crashes and power cuts, even as the clock goes back" {
  with_restartable_server(() => {
    before = more_beacons()
    since = checkpoint()
    simulate(() => {
      move_clock(-1h)
      start([])
      wait(1s)
    })

    wait(1s)
    power_loss()
    wait(1s)
    during = waiting_beacons()
    could_not_start = since.exit_codes().last() == 1
    expect could_not_start or not during.is_empty()
    move_clock(-1h)
    start([])
    after = more_beacons()

    expect before.all(news => after.all(later => is_earlier(news, later)))
    for news in during {
      expect before.all(old_news => is_earlier(old_news, news))
      expect during.all(other => other.serial != news.serial or other == news)
      expect after.all(later => is_earlier(news, later))
    }
  })
}

test "serials rise past a start that couldn't open its socket" {
  with_server(server => {
    wait(1s)
    _ = end(server, :kill)
    before = more_beacons()
    sockets.Datagrams.open.answer_next(:failed(:other))
    failed = start_server()
    expect failed.wait_for_exit(1s) == 1 and failed.stderr().contains("couldn't open a socket")
    expect waiting_beacons().is_empty()
    move_clock(-1h)
    _ = start_server()
    expect more_beacons().all(later => before.all(news => is_earlier(news, later)))
  })
}

test "serials rise even if the state file is lost" {
  with_server(server => {
    wait(1s)
    _ = end(server, :kill)
    before = more_beacons()
    remove_file("run")
    _ = start_server()
    expect more_beacons().all(later => before.all(news => is_earlier(news, later)))
  })
}

test "a server that can't number its run doesn't start" {
  contents = each("", "seven", "18446744073709551615")
  with_sockets(files: [("run", contents)], () => {
    outcome = run_command(good_arguments)
    expect outcome.exit_code == 1 and outcome.stderr.contains("usable run number")
    expect read_file("run") == contents
  })
}
