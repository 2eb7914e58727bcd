// The server's options and its key.
import server/scenarios { run_command, start_command, write_bytes }
import /share/scenes { date }
import /share/test_keys { setting_for, signed }
import ./server_scene { good_arguments, send, waiting_beacons, with_server, with_sockets }

with scenarios

test "bad options are refused" {
  with_sockets(() => {
    (arguments, complaint) = each(
      ("--to 127.0.0.1:9001 --stop 10 --calm 10", "--calm has to be below --stop"),
      ("--to 127.0.0.1:9001 --stop 10 --calm -1", "--calm"),
      ("--to 127.0.0.1:9001 --stop NaN --calm 5", "--stop"),
      ("--to crane:9001 --stop 15 --calm 10", "--to"),
      ("--stop 15 --calm 10", "--to"),
    )
    outcome = run_command("--listen 127.0.0.1:8090 --state run {arguments}")
    expect outcome.exit_code == 2 and outcome.stderr.contains(complaint)
  })
}

test "a repeated option is refused by its name, before any beacon" {
  with_sockets(() => {
    (name, value) = each(
      ("--stop", "50"),
      ("--stop", "15"),
      ("--calm", "14"),
      ("--listen", "127.0.0.1:8091"),
      ("--state", "other"),
      ("--record", "other.csv"),
    )
    server = start_command("{good_arguments} --record holds.csv {name}{each(" ", "=")}{value}")
    expect server.wait_for_exit(1s) == 2 and server.stderr().contains("{name} was given twice")
    expect waiting_beacons().is_empty()
  })
}

test "a key that's missing or short is refused" {
  scenarios.run(main, autostart: false, () => {
    outcome = run_command("{each("", "WIND_KEY=fifteen-letters")} {good_arguments}")
    expect outcome.exit_code == 2 and outcome.stderr.contains("WIND_KEY")
  })
}

test "a key that isn't UTF-8 checks samples and signs beacons as it was given" {
  key = concat(["Baustelle-M", [0xfc], "nchen-Kran"])
  with_server(setting_for(key), _ => {
    _ = write_bytes("crew", [], 1ms)
    send(Sample { number: 1, taken: date(), speed: 20 }, key)
    datagram = write_bytes("crew", [], 1s).bytes()
    expect datagram[28] == 2 and datagram == signed(datagram[..33], by: key)
  })
}
