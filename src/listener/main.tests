// These tests run the real listener on a simulated network and clock, and play its server.
import sim
import server/scenarios {
  Checkpoint, HostProcess, checkpoint, run_command, start_command, udp_connect_to, wait,
  write_bytes,
}
import /share/beacon { Beacon, Serial, Verdict }
import /share/endings { each_ending }
import /share/scenes { date, last_shown, shown }
import /share/test_keys { key_setting, signed }

with scenarios

const good_arguments = "{key_setting} --listen 127.0.0.1:8090"
const farewell = "STOP: the listener has ended"

fn with_listener(scene: fn(HostProcess)) {
  scenarios.run(main, autostart: false, () => {
    listener = start_command(good_arguments)
    wait(10ms)
    udp_connect_to("server", 8090)
    scene(listener)
  })
}

fn datagram(
  number: u64,
  verdict: Verdict,
  figures: Figures? = none,
  run: u64 = 1,
  key: Str = test_keys.key,
) -> List<u8> {
  sent = date()
  signed(beacon.encode(Beacon { serial: Serial { run, number }, sent, verdict, figures }), key)
}

fn send(bytes: [u8]) { _ = write_bytes("server", bytes, 1ms) }

// Brings the listener to a resume, with beacons that are numbered below 20.
fn resume(listener: HostProcess, run: u64 = 1) {
  for number in 0..20 {
    wait(500ms)
    send(datagram(u64(number), :resume, run: run))
  }

  expect last_shown(listener) == "RESUME"
}

// Sends resumes, and expects `line` at the first that's five seconds after a stop, and no sooner.
fn confirm(stopped: Checkpoint, line: Str, resume_datagram: fn(u64) -> List<u8>) {
  for number in 30..42 {
    wait(500ms)
    is_due = checkpoint().at - stopped.at >= 5000
    send(resume_datagram(u64(number)))
    expect shown(stopped.output()).last() == if is_due { line } else { "STOP: confirming a resume" }
  }
}

// ## Following the beacons

test "the first line is stop, and it's repeated each second" {
  with_listener(listener => {
    wait(3500ms)
    expect shown(listener.stdout()) == List.filled(4, "STOP: no beacons")
  })
}

test "a stop is printed at once, and a resume that it overtook changes nothing" {
  with_listener(listener => {
    resume(listener)
    delayed = datagram(20, :resume)
    send(datagram(21, :windy))
    expect last_shown(listener) == "STOP: the wind is too strong"

    after_stop = checkpoint()
    for _ in 0..20 {
      send(delayed)
      wait(500ms)
    }

    expect shown(after_stop.output()).all(line => line.starts_with("STOP"))
  })
}

test "resumes from an earlier run never override a later run's stop" {
  with_listener(listener => {
    resume(listener, run: 5)
    stopped = checkpoint()
    send(datagram(1, :no_samples, run: 6))
    expect shown(stopped.output()) == ["STOP: wind samples are missing"]

    var later = stopped
    for beacons in 1..=30 {
      wait(500ms)
      if beacons == 8 { later = checkpoint() }
      send(datagram(u64(20 + beacons), :resume, run: 5))
    }

    expect shown(stopped.output()).all(line => line.starts_with("STOP"))
    expect shown(later.output()).size >= 10
    expect shown(later.output())
      .all(line => line == "STOP: the beacons are out of date, or a clock is wrong")
  })
}

test "stop is printed when beacons go missing, even if other datagrams keep coming" {
  with_listener(listener => {
    resume(listener)
    noise = each("", "noise")
    began = checkpoint().at
    while checkpoint().at - began < 3150 { send(noise) }
    expect last_shown(listener) == "STOP: no beacons"
  })
}

test "resumes from another site aren't heard" {
  with_listener(listener => {
    for number in 0..20 {
      wait(500ms)
      send(datagram(u64(number), :resume, key: "the key of the site next door"))
    }

    expect shown(listener.stdout()).all(line => line == "STOP: no beacons")
  })
}

test "a receive that's refused leaves the listener running" {
  with_listener(listener => {
    resume(listener)
    Udp.receive.answer_next(:refused)
    wait(1s)
    expect last_shown(listener) == "RESUME"
    send(datagram(20, :windy))
    expect last_shown(listener) == "STOP: the wind is too strong" and listener.exit_code() is none
  })
}

fn old_datagram(number: u64, code: u8) -> List<u8> {
  sent = u64(date().micros())
  signed(concat(["WHB1", u64(1).be_bytes(), number.be_bytes(), sent.be_bytes(), [code]]))
}

test "an older server is followed, without figures" {
  with_listener(listener => {
    stopped = checkpoint()
    send(old_datagram(0, 2))
    expect last_shown(listener) == "STOP: the wind is too strong"
    confirm(stopped, "RESUME", number => old_datagram(number, 4))
  })
}

// ## Figures

test "a line carries its beacon's figures" {
  with_listener(listener => {
    resume(listener)
    waiting = "STOP: waiting for ten calm minutes"
    (verdict, figures, line) = each<(Verdict, Figures, Text)>(
      (:resume, Figures { wind: 12.3 }, "RESUME (wind 12.30)"),
      (:windy, Figures { wind: 16.2 }, "STOP: the wind is too strong (wind 16.20)"),
      (:windy, Figures { wind: 42_949_672.95 }, "STOP: the wind is too strong (wind 42949672.95)"),
      (:not_calm, Figures { wind: 10.01 }, "STOP: the wind is not calm yet (wind 10.01)"),
      (:settling, Figures { wind: 10, seconds_left: 600 }, "{waiting} (wind 10.00, 10:00 left)"),
      (:settling, Figures { wind: 4.2, seconds_left: 451 }, "{waiting} (wind 4.20, 7:31 left)"),
      (:settling, Figures { wind: 0, seconds_left: 1 }, "{waiting} (wind 0.00, 0:01 left)"),
    )
    send(datagram(20, verdict, figures))
    wait(1100ms)
    expect last_shown(listener) == line
  })
}

test "a change of figures alone doesn't hurry a line" {
  with_listener(_ => {
    since = checkpoint()
    send(datagram(1, :windy, Figures { wind: 15 }))
    send(datagram(2, :windy, Figures { wind: 18.5 }))
    wait(900ms)
    expect shown(since.output()) == ["STOP: the wind is too strong (wind 15.00)"]
    wait(200ms)
    expect shown(since.output())[1..] == ["STOP: the wind is too strong (wind 18.50)"]
  })
}

test "earlier beacons that arrive again show none of their figures" {
  with_listener(listener => {
    resume(listener)
    earlier_stop = datagram(20, :settling, Figures { wind: 4.2, seconds_left: 1 })
    earlier_resume = datagram(21, :resume, Figures { wind: 4.2 })
    send(datagram(22, :resume, Figures { wind: 12.3 }))
    send(earlier_resume)
    wait(1100ms)
    expect last_shown(listener) == "RESUME (wind 12.30)"

    stopped = checkpoint()
    send(earlier_stop)
    expect last_shown(listener) == "STOP: waiting for ten calm minutes"
    confirm(stopped, "RESUME (wind 12.30)", number => datagram(number, :resume, Figures {
      wind: 12.3,
    }))
  })
}

// ## Endings

test "every signal that asks a program to end gives a last stop, whatever was being shown" {
  (signal, exit_code) = each_ending()
  with_listener(listener => {
    is_working = each(true, false)
    if is_working {
      resume(listener)
      send(datagram(20, :resume, Figures { wind: 4.2 }))
    }

    wait(1100ms)
    expect last_shown(listener)
      == if is_working { "RESUME (wind 4.20)" } else { "STOP: no beacons" }
    listener.signal(signal)
    expect listener.wait_for_exit(1s) == exit_code and last_shown(listener) == farewell
  })
}

test "the last line is stop if the socket fails" {
  with_listener(listener => {
    resume(listener)
    Udp.receive.answer_next(each(:closed, :malformed))
    wait(200ms)
    expect last_shown(listener) == farewell and listener.exit_code() == 1
  })
}

// The display may still have the resume of an earlier run that was killed.
test "the last line is stop if the listener can't start" {
  with_listener(_ => {
    (arguments, exit_code) = each(
      ("{good_arguments}", 1),
      ("{key_setting} --listen nowhere", 2),
      ("WIND_KEY=short --listen 127.0.0.1:8091", 2),
    )
    listener = start_command(arguments)
    expect listener.wait_for_exit(1s) == exit_code
    expect last_shown(listener) == farewell
  })
}

test "the last line is stop if a check fails at run time" {
  with_listener(listener => {
    resume(listener)
    sim.allow_panics(1)
    Clock.monotonic.answer_next(MonotonicTime.distant_past())
    wait(500ms)
    expect last_shown(listener) == farewell and listener.exit_code() == 1
  })
}

// ## Options

test "a repeated option is refused by its name" {
  scenarios.run(main, autostart: false, () => {
    listener = start_command("{good_arguments} --listen 127.0.0.1:8091")
    expect listener.wait_for_exit(1s) == 2
    expect listener.stderr().contains("--listen was given twice")
  })
}

test "the help doesn't say stop, but a missing option does" {
  scenarios.run(main, autostart: false, settings: [key_setting], () => {
    help = run_command("--help")
    expect help.exit_code == 0 and help.stdout.contains("--listen")
    expect not help.stdout.contains("STOP")

    refused = run_command("")
    expect refused.exit_code == 2 and refused.stderr.contains("--listen is needed")
    expect refused.stdout.ends_with(" STOP: the listener has ended\n")
  })
}
