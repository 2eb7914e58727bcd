// A server that can't start sends no beacon, and records no hold.
import server/scenarios { run_command, set_disk_fault, start_command, wait, write_file }
import ./record/reading { recorded }
import ./server_scene {
  good_arguments, more_beacons, start_server, waiting_beacons, with_server, with_sockets,
}

with scenarios

test "a record that can't be opened, or is the state file, keeps just that run from starting" {
  with_sockets(files: [("folder/file", "")], () => {
    if each(true, false) { write_file("run", "7\n") }
    (file, complaint) = each(
      ("folder", "folder"),
      ("nowhere/holds.csv", "nowhere"),
      ("run", "different files"),
      ("./run", "different files"),
    )
    outcome = run_command("{good_arguments} --record {file}")
    expect outcome.exit_code == 1 and outcome.stderr.contains(complaint)
    expect waiting_beacons().is_empty()

    _ = start_server("--record holds.csv")
    _ = more_beacons()
    expect recorded() == ["started,,"]
  })
}

test "a record on a disk that's already stalled can't be opened" {
  with_sockets(() => {
    write_file("holds.csv", "")
    set_disk_fault(:stalled("holds.csv"))
    server = start_command("{good_arguments} --record holds.csv")
    expect server.wait_for_exit(6s) == 1 and server.stderr().contains("took too long to open")
    expect waiting_beacons().is_empty()
  })
}

test "a server that can't listen records no hold" {
  with_server("--record holds.csv", _ => {
    wait(1s)
    expect run_command("{good_arguments} --record holds.csv").exit_code == 1
    expect recorded() == ["started,,"]
  })
}
