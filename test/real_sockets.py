#!/usr/bin/env python3
"""Runs the built programs on real sockets, for what a simulation can't show: a real broadcast,
floods, a log that nobody reads, a terminal, and that the README's formats are enough to talk to them."""
import contextlib, fcntl, hmac, itertools, os, pty, re, select, socket, struct, subprocess, threading, time, tty
from programs import KEY, PORT, SERVER, open_tap, run_listener, run_meter, run_server

CREW = ("127.255.255.255", PORT + 1)  # This broadcast never leaves the loopback interface.
NO_SAMPLES, WINDY, SETTLING, RESUME = 1, 2, 3, 4
FIGURES = {NO_SAMPLES: ">", WINDY: ">I", SETTLING: ">IH"}
MAX_SPEED = 2**32 - 1


def signed(message):
    return message + hmac.digest(KEY, message, "sha256")


def micros():
    return time.time_ns() // 1000


def send_sample(out, number, hundredths):
    out.sendto(signed(struct.pack(">4sQqI", b"WHS1", number, micros(), hundredths)), SERVER)


def next_sample(tap):
    """Returns its number and its speed."""
    return struct.unpack(">4xQ8xI32x", tap.recv(100))


def await_line(listener, words, each_line=lambda: None):
    deadline = time.monotonic() + 20
    while words not in listener.stdout.readline():
        assert time.monotonic() < deadline, f"the listener never showed {words!r}"
        each_line()


def await_verdict(tap, wanted, each_beacon=lambda: None):
    deadline = time.monotonic() + 20
    while time.monotonic() < deadline:
        datagram = tap.recv(100)
        magic, run, _, sent, verdict = struct.unpack(">4sQQqB", datagram[:29])
        assert magic == b"WHB2" and datagram == signed(datagram[:-32]) and sent <= micros()
        assert verdict != RESUME
        if (verdict, *struct.unpack(FIGURES[verdict], datagram[29:-32])) == wanted:
            return run
        each_beacon()
    raise AssertionError(f"no beacon had the verdict and figures {wanted}")


def shut_down(server, tap):
    """The wind has to be strong, so that the last stop is told apart by its reason."""
    server.terminate()
    await_verdict(tap, (NO_SAMPLES,))
    assert server.wait(10) == 0


@contextlib.contextmanager
def flood(address, sizes):
    """Sends junk throughout the block, and fails if the block only ends once the junk has."""
    junk, done = [os.urandom(size) for size in sizes], threading.Event()
    deadline = time.monotonic() + 15

    def send():
        with open_tap() as out:
            while not done.is_set() and time.monotonic() < deadline:
                for datagram in junk:
                    out.sendto(datagram, address)

    flooder = threading.Thread(target=send)
    flooder.start()
    try:
        yield
        assert time.monotonic() < deadline, "the flood held back a stop"
    finally:
        done.set()
        flooder.join()


def full_pipe():
    """Returns the end of a pipe that has no room, and that's never read."""
    _, end = os.pipe()
    os.set_blocking(end, False)
    with contextlib.suppress(BlockingIOError):
        while True:
            os.write(end, b"x")
    os.set_blocking(end, True)
    return end


def thin_a_torrent():
    """Two million steady speeds cost a sample a second, and the gust that follows them is sent."""
    began = time.monotonic()
    with open_tap() as tap, run_meter(tap.getsockname(), "--thin", log=subprocess.PIPE) as meter:
        _, log = meter.communicate("4.2\n" * 2_000_000 + "15\nERR\n", timeout=30)
        seconds = time.monotonic() - began
        assert meter.returncode == 0 and "line 2000002 isn't a speed" in log
        tap.settimeout(1)
        samples = []
        with contextlib.suppress(socket.timeout):
            while True:
                samples.append(next_sample(tap))
    groups = [(sample, len(list(same))) for sample, same in itertools.groupby(samples)]
    steady = len(groups) - 1
    assert 1 <= steady <= 1 + seconds
    assert [sample for sample, _ in groups] == list(enumerate([420] * steady + [1500], start=1))
    assert all(count >= 2 for _, count in groups) and groups[-1][1] == 2
    assert len(samples) - 2 * len(groups) <= seconds / 0.05


def read_a_terminal(is_raw, ending):
    """A terminal stands in for a serial port. Each line is sent at once, and none is logged."""
    anemometer, port = pty.openpty()
    if is_raw:
        tty.setraw(port)
    with open_tap() as tap, run_meter(tap.getsockname(), log=subprocess.PIPE, source=port) as meter:
        for number in 1, 2, 3:
            os.write(anemometer, b"4.2" + ending)
            for _ in range(2):
                assert next_sample(tap) == (number, 420), (is_raw, ending)
            time.sleep(0.1)
        meter.terminate()
        assert meter.stderr.read() == ""


def broadcast_the_wind():
    """The meter's sample, and one that's made as README.md says, both reach a crew."""
    with open_tap() as tap, run_listener(CREW) as listener:
        assert "STOP: no beacons" in listener.stdout.readline()
        with run_server(CREW, tap.getsockname(), record="wind.csv", log=full_pipe()) as server, \
                run_meter(SERVER) as meter:
            assert "listening" in server.stdout.readline()
            await_line(listener, "samples are missing")

            meter.stdin.write("4.2\n")
            await_line(listener, "waiting for ten calm minutes (wind 4.20, 10:00 left)")
            await_verdict(tap, (SETTLING, 420, 600))

            send_sample(tap, 2, MAX_SPEED)
            await_line(listener, "too strong (wind 42949672.95)")
            await_verdict(tap, (WINDY, MAX_SPEED))


def flood_the_server():
    """It goes on sending beacons, and notices that samples are missing, though its warning about the
    flood can't be written. Nor does that warning hold up its shutdown."""
    with open_tap() as tap, run_server(tap.getsockname(), record="flood.csv", log=full_pipe()) as server:
        await_verdict(tap, (WINDY, 1600), lambda: send_sample(tap, 1, 1600))
        with flood(SERVER, sizes=(0, 1, 56, 61, 512, 513, 65_507)):
            await_verdict(tap, (NO_SAMPLES,))

        # The gust is repeated, since the flood may have left no room for the first.
        await_verdict(tap, (WINDY, 1500), lambda: send_sample(tap, 2, 1500))
        shut_down(server, tap)


def lock_the_record():
    """A lock at the start holds up no beacon, and one at the end costs no last stop and no line."""
    with open_tap() as tap, open("locked.csv", "w+") as record:
        fcntl.flock(record, fcntl.LOCK_EX)
        with run_server(tap.getsockname(), record="locked.csv", log=full_pipe()) as server:
            await_verdict(tap, (NO_SAMPLES,))
            fcntl.flock(record, fcntl.LOCK_UN)

            send_sample(tap, 1, MAX_SPEED)
            await_verdict(tap, (WINDY, MAX_SPEED))
            await_verdict(tap, (NO_SAMPLES,))
            await_verdict(tap, (WINDY, 1500), lambda: send_sample(tap, 2, 1500))

            fcntl.flock(record, fcntl.LOCK_EX)
            shut_down(server, tap)
        assert re.fullmatch(r"date,event,wind,seconds\n\S+\.000Z,started,,\n"
                            r"\S+\.000Z,ended,42949672\.95,\d+\n", record.read())


def refuse_a_record(name, make, complaint):
    """The server exits with 1, and sends no beacon."""
    with open("run", "w") as state:
        state.write("7\n")
    make(name)
    with open_tap() as tap, run_server(tap.getsockname(), record=name, log=subprocess.PIPE) as server:
        assert server.wait(10) == 1 and complaint in server.stderr.read()
        assert not select.select([tap], [], [], 0.1)[0]


def flood_a_listener():
    """A crew that's at work is told to stop, though the flood's datagrams are dropped inside a
    receive for being too large."""
    with open_tap() as tap, run_listener(CREW) as listener:
        with run_server(CREW, tap.getsockname(), record="crew.csv"):
            run = await_verdict(tap, (NO_SAMPLES,))
            await_line(listener, "samples are missing")

        # Plays a later run of an older server, since a real one would take ten minutes to say resume.
        def send_resume():
            tap.sendto(signed(struct.pack(">4sQQqB", b"WHB1", run + 1, micros(), micros(), RESUME)), CREW)

        await_line(listener, "RESUME\n", send_resume)
        with flood(CREW, sizes=(513, 65_507)):
            await_line(listener, "STOP: no beacons")

        listener.terminate()
        assert listener.stdout.read().endswith("STOP: the listener has ended\n")
        assert listener.wait(10) == 0


thin_a_torrent()
for is_raw, ending in itertools.product((False, True), (b"\r\n", b"\r", b"\n")):
    read_a_terminal(is_raw, ending)
broadcast_the_wind()
flood_the_server()
lock_the_record()
refuse_a_record("hard", lambda name: os.link("run", name), "different files")
refuse_a_record("symbolic", lambda name: os.symlink("run", name), "different files")
refuse_a_record("pipe", os.mkfifo, "pipe")
flood_a_listener()
