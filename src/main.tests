// These tests run the real server on a simulated network and clock.
import server/scenarios { start_command, udp_listen_at, write_bytes }

with scenarios

fn with_server(scene: fn()) {
  scenarios.run(main, autostart: false, () => {
    udp_listen_at("crew", 9001)
    _ = start_command("--to 127.0.0.1:9001")
    scene()
  })
}

fn next_beacon() -> Beacon {
  beacon.decode(write_bytes("crew", [], 1s).bytes()) else panic("no beacon came")
}

test "with no samples, the server says stop twice a second" {
  with_server(() => {
    first = next_beacon()
    second = next_beacon()
    expect first.verdict == :no_samples and second.verdict == :no_samples
    expect second.serial.number == first.serial.number + 1
    expect 500ms <= second.sent - first.sent <= 610ms
  })
}
