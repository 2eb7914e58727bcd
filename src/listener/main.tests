// These tests run the real listener on a simulated network and clock, and play its server.
import server/scenarios {
  Checkpoint, checkpoint, send_sigterm, start, start_command, udp_connect_to, wait, write_bytes,
}
import /share/beacon { Beacon, Serial, Verdict }
import /share/endings { each_ending }
import /share/test_keys { key_setting, signed }

with scenarios

fn with_listener(scene: fn(Checkpoint)) {
  scenarios.run(main, autostart: false, () => {
    since = checkpoint()
    start([key_setting, "--listen", "127.0.0.1:8090"])
    udp_connect_to("server", 8090)
    scene(since)
  })
}

// The lines that have been printed, without their times.
fn shown(since: Checkpoint) -> List<Text> {
  since.output().lines().map(line => copy (line.cut(' ').1 else panic("a line begins with a time")))
}

fn datagram(number: u64, verdict: Verdict, key: Str = test_keys.key) -> List<u8> {
  sent = Moment.from_ms(checkpoint().at)
  signed(beacon.encode(Beacon { serial: Serial { run: 1, number }, sent, verdict }), key)
}

fn send(bytes: [u8]) { _ = write_bytes("server", bytes, 1ms) }

// Sends the resumes that are numbered below 20.
fn send_resumes() {
  for number in 0..20 {
    wait(500ms)
    send(datagram(u64(number), :resume))
  }
}

fn resume(since: Checkpoint) {
  send_resumes()
  expect shown(since).last() == "RESUME"
}

test "the first line is stop, and it's repeated each second" {
  with_listener(since => {
    wait(3500ms)
    expect shown(since) == List.filled(4, "STOP: no beacons")
  })
}

test "a stop is printed at once, and a resume that it overtook changes nothing" {
  with_listener(since => {
    resume(since)
    delayed = datagram(20, :resume)
    send(datagram(21, :windy))
    expect shown(since).last() == "STOP: the wind is too strong"

    after_stop = checkpoint()
    for _ in 0..20 {
      send(delayed)
      wait(500ms)
    }

    expect shown(after_stop).all(line => line.starts_with("STOP"))
  })
}

test "stop is printed when beacons go missing, even if other datagrams keep coming" {
  with_listener(since => {
    resume(since)
    noise = each("", "noise")
    began = checkpoint().at
    while checkpoint().at - began < 3150 { send(noise) }
    expect shown(since).last() == "STOP: no beacons"
  })
}

test "resumes from another site aren't heard" {
  with_listener(since => {
    for number in 0..20 {
      wait(500ms)
      send(datagram(u64(number), :resume, key: "the key of the site next door"))
    }

    expect shown(since).all(line => line == "STOP: no beacons")
  })
}

test "the last line is stop" {
  with_listener(since => {
    resume(since)
    send_sigterm()
    expect shown(since).last() == "STOP: the listener has ended" and since.exit_codes() == [0]
  })
}

test "every signal that asks a program to end gives a last stop" {
  (signal, exit_code) = each_ending()
  scenarios.run(main, autostart: false, () => {
    listener = start_command("{key_setting} --listen 127.0.0.1:8090")
    wait(1s)
    listener.signal(signal)
    expect listener.wait_for_exit(1s) == exit_code
    expect listener.stdout().ends_with("STOP: the listener has ended\n")
  })
}

test "a hangup doesn't leave resume as the last line" {
  scenarios.run(main, autostart: false, () => {
    listener = start_command("{key_setting} --listen 127.0.0.1:8090")
    wait(1s)
    udp_connect_to("server", 8090)
    send_resumes()
    expect listener.stdout().ends_with(" RESUME\n")
    listener.signal(:hup)
    expect listener.wait_for_exit(1s) is not none
    expect listener.stdout().ends_with("STOP: the listener has ended\n")
  })
}

test "a receive that's refused leaves the listener running" {
  with_listener(since => {
    resume(since)
    Udp.receive.answer_next(:refused)
    wait(1s)
    expect shown(since).last() == "RESUME"
    send(datagram(20, :windy))
    expect shown(since).last() == "STOP: the wind is too strong" and since.exit_codes().is_empty()
  })
}

test "the last line is stop if the socket fails" {
  with_listener(since => {
    resume(since)
    Udp.receive.answer_next(each(:closed, :malformed))
    wait(200ms)
    expect shown(since).last() == "STOP: the listener has ended" and since.exit_codes() == [1]
  })
}
