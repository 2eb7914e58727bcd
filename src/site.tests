// These tests run all three programs together, each on its own simulated machine.
import tasks
import server/scenarios { HostProcess, heal_network, host, main_host, partition, read_file, wait }
import /share/scenes { last_shown }
import /share/test_keys { key_setting, setting_for }
import ./listener/main as listener
import ./main as server
import ./meter/main as meter

with scenarios

type Site { mast: HostProcess, crews: List<HostProcess> }

fn run_program(name: Str) -> u8 {
  if name == "meter" { meter.main() } else { listener.main() }
}

fn start_listener(machine: Str) -> HostProcess {
  host(machine).start_command("{key_setting} --listen :9001", program: "listener")
}

fn with_site(server_options: Str = "", meter_options: Str = "", scene: fn(Site)) {
  scenarios.run(server.main, autostart: false, other_programs: run_program, () => {
    crews = [start_listener("crane"), start_listener("roof")]
    to = "--to {host("crane").address()}:9001 --to {host("roof").address()}:9001"
    main_host().start_service(
      "{key_setting} --listen :8090 {to} --stop 15 --calm 10 --state run {server_options}"
    )
    mast = host("mast").start_command(
      "{key_setting} --to {main_host().address()}:8090 {meter_options}",
      program: "meter",
    )
    scene(Site { mast, crews })
  })
}

// The anemometer prints the speed `per_second` times in each of those seconds.
fn Site.blow(self, speed: Str, seconds: Int, per_second: Int = 1) {
  for _ in 0..seconds * per_second {
    @mast.type_text("{speed}\n")
    wait(1s / per_second)
  }
}

fn shows_resume(crew: HostProcess) -> Bool { last_shown(crew).starts_with("RESUME") }

fn Site.working_crews(self) -> Int { @crews.count(shows_resume) }

fn Site.resumes_shown(self) -> Int { @crews.sum(crew => crew.stdout().count("RESUME")) }

// Expects no crew to see a resume for ten calm minutes, and all to see one soon after.
fn Site.settle(self) {
  resumes = @resumes_shown()
  @blow("8", seconds: 600)
  expect @resumes_shown() == resumes
  @blow("8", seconds: 8)
  expect @working_crews() == 2
}

test "a gust stops every crew at once, until ten calm minutes have passed" {
  with_site(site => {
    site.settle()
    site.blow("14.9", seconds: 30)
    expect site.working_crews() == 2
    site.mast.type_text("15\n")
    wait(20ms)
    expect site.working_crews() == 0
    site.settle()
  })
}

test "each program counts a key by its own bytes" {
  (program, arguments) = each(
    ("main", "--listen :8090 --to 127.0.0.1:9001 --stop 15 --calm 10 --state run"),
    ("listener", "--listen :9001"),
    ("meter", "--to 127.0.0.1:8090"),
  )
  scenarios.run(server.main, autostart: false, other_programs: run_program, () => {
    size = each<Size>(4, 15, 16)
    key = List.filled(size, u8(0xff))
    process = main_host().start_command("{setting_for(key)} {arguments}", program: program)
    if size < 16 {
      expect process.wait_for_exit(1s) == 2
      expect process.stderr().contains("has to be at least 16 bytes")
    } else {
      expect process.wait_for_exit(1s) is none
    }
  })
}

test "crews see the wind and the time left" {
  with_site(site => {
    site.settle()
    steps = [
      ("14.99", "RESUME (wind 14.99)"),
      ("15", "STOP: the wind is too strong (wind 15.00)"),
      ("18.5", "STOP: the wind is too strong (wind 18.50)"),
      ("10.01", "STOP: the wind is not calm yet (wind 10.01)"),
      ("10", "STOP: waiting for ten calm minutes (wind 10.00, 10:00 left)"),
      ("4.2", "STOP: waiting for ten calm minutes (wind 4.20, 9:58 left)"),
    ]
    for (speed, line) in steps {
      site.mast.type_text("{speed}\n")
      wait(2500ms)
      expect site.crews.map(last_shown) == [line, line]
    }

    wait(1s)
    expect site.crews.all(crew => last_shown(crew) == "STOP: wind samples are missing")
  })
}

test "a crew that's cut off stops, and follows the server again once it's back" {
  with_site(site => {
    site.settle()
    partition([host("roof")])
    site.blow("8", seconds: 4)
    expect site.crews.map(shows_resume) == [true, false]
    heal_network()
    site.blow("8", seconds: 6)
    expect site.working_crews() == 2
  })
}

test "losing the anemometer or the server's power costs ten minutes" {
  with_site(site => {
    site.settle()
    if each(true, false) { partition([host("mast")]) } else { main_host().power_loss() }
    site.blow("8", seconds: 4)
    expect site.working_crews() == 0
    heal_network()
    main_host().start()
    site.settle()
  })
}

test "a server that has hung says stop when it goes on, and that costs ten minutes" {
  with_site(site => {
    site.settle()
    main_host().pause(10s)
    site.blow("8", seconds: 4)
    expect site.working_crews() == 0
    site.blow("8", seconds: 4)
    site.settle()
  })
}

test "a listener that has hung doesn't show the resumes that piled up meanwhile" {
  with_site(site => {
    site.settle()
    host("roof").pause(20s)
    site.blow("8", seconds: 10)
    site.blow("20", seconds: 1)
    resumes = site.resumes_shown()
    site.blow("8", seconds: 20)
    expect site.resumes_shown() == resumes and site.working_crews() == 0
  })
}

test "a crew whose clock is wrong stops" {
  with_site(site => {
    site.settle()
    host("roof").move_clock(each(-3s, 3s, 24h))
    site.blow("8", seconds: 5)
    expect site.crews.map(shows_resume) == [true, false]
    expect site.crews[1].stdout().ends_with("a clock is wrong\n")
  })
}

test "whatever fails as a gust blows, every crew stops and stays stopped" {
  set_time_limit(120s)
  with_site(site => {
    site.settle()
    simulate(() => {
      site.blow("20", seconds: 1)
      site.blow("8", seconds: 1)
    })

    site.blow("8", seconds: 5)
    resumes = site.resumes_shown()
    site.blow("8", seconds: 30)
    expect site.resumes_shown() == resumes
  })
}

test "with --thin, a fast anemometer leaves no gap, and work resumes at 600 seconds" {
  with_site(server_options: "--record holds.csv", meter_options: "--thin", site => {
    wait(1s)  // The meter has to be running, or it would read the first line late.
    site.blow("4.2", seconds: 600, per_second: 4)
    expect read_file("holds.csv")?.contains("resumed") == false
    site.mast.type_text("4.2\n")
    wait(250ms)
    expect read_file("holds.csv")?.contains(",resumed,4.20,") == true

    site.blow("4.2", seconds: 4, per_second: 4)
    expect site.resumes_shown() == 0
    site.blow("4.2", seconds: 2, per_second: 4)
    for _ in 0..54 {
      expect site.crews.all(crew => last_shown(crew) == "RESUME (wind 4.20)")
      site.blow("4.2", seconds: 1, per_second: 4)
    }
  })
}

test "with --thin, a gust between two samples stops every crew at once" {
  with_site(meter_options: "--thin", site => {
    site.settle()
    site.mast.type_text("14.99\n")
    wait(100ms)
    expect site.working_crews() == 2
    site.mast.type_text("15\n")
    wait(20ms)
    expect site.working_crews() == 0
    site.settle()
  })
}

test "with --thin, a gust that's lost stops every crew with the next line" {
  with_site(meter_options: "--thin", site => {
    site.settle()
    site.mast.type_text("4.2\n")
    wait(300ms)
    partition([host("mast")])
    site.mast.type_text("20\n")
    wait(20ms)
    site.mast.type_text("20\n")
    wait(40ms)
    heal_network()
    wait(40ms)
    expect site.working_crews() == 2
    site.mast.type_text("20\n")
    wait(20ms)
    expect site.crews.all(crew => last_shown(crew) == "STOP: the wind is too strong (wind 20.00)")
  })
}

test "with --thin, a break in the calm between two samples begins the ten minutes again" {
  with_site(meter_options: "--thin", site => {
    site.blow("10", seconds: 30, per_second: 4)
    site.mast.type_text("10\n{each("10.01", "ERR")}\n")
    site.settle()
  })
}
