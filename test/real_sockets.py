#!/usr/bin/env python3
"""Runs the built programs on real sockets, for what a simulation can't show: a real broadcast,
floods, a log that nobody reads, a terminal, and that the README's formats are enough to talk to them."""
import contextlib, fcntl, hmac, itertools, os, pty, re, select, socket, struct, subprocess, threading, time, tty

KEY = b"Baustelle-M\xfcnchen-Kran"  # It's in Latin-1, since a key needn't be UTF-8.
PORT = int(os.environ["PORT"])
BROADCAST = "127.255.255.255"  # It never leaves the loopback interface.
SERVER, CREW, TAP = ("127.0.0.1", PORT), (BROADCAST, PORT + 1), ("127.0.0.1", PORT + 2)
NO_SAMPLES, WINDY, SETTLING, RESUME = 1, 2, 3, 4
FIGURES = {NO_SAMPLES: ">", WINDY: ">I", SETTLING: ">IH"}
children = []


def start(program, *arguments, log=None, source=subprocess.PIPE):
    child = subprocess.Popen([program, *arguments], env={**os.environb, b"WIND_KEY": KEY},
                             stdin=source, stdout=subprocess.PIPE, stderr=log,
                             text=True, bufsize=1)
    children.append(child)
    return child


def text(address):
    return "%s:%d" % address


def signed(message):
    return message + hmac.digest(KEY, message, "sha256")


def micros():
    return time.time_ns() // 1000


def await_line(listener, words, each_line=lambda: None):
    deadline = time.monotonic() + 20
    while words not in listener.stdout.readline():
        assert time.monotonic() < deadline, f"the listener never showed {words!r}"
        each_line()


def await_verdict(tap, wanted, each_beacon=lambda: None):
    deadline = time.monotonic() + 20
    while time.monotonic() < deadline:
        datagram = tap.recv(100)
        magic, run, _, sent, verdict = struct.unpack(">4sQQqB", datagram[:29])
        assert magic == b"WHB2" and datagram == signed(datagram[:-32]) and sent <= micros()
        assert verdict != RESUME
        if (verdict, *struct.unpack(FIGURES[verdict], datagram[29:-32])) == wanted:
            return run
        each_beacon()
    raise AssertionError(f"no beacon had the verdict and figures {wanted}")


@contextlib.contextmanager
def flood(out, address, sizes):
    """Sends junk throughout the block, and fails if the block only ends once the junk has."""
    junk, done = [os.urandom(size) for size in sizes], threading.Event()
    deadline = time.monotonic() + 15

    def send():
        while not done.is_set() and time.monotonic() < deadline:
            for datagram in junk:
                out.sendto(datagram, address)

    flooder = threading.Thread(target=send)
    flooder.start()
    try:
        yield
        assert time.monotonic() < deadline, "the flood held back a stop"
    finally:
        done.set()
        flooder.join()


def full_pipe():
    """Returns the end of a pipe that has no room, and that's never read."""
    _, end = os.pipe()
    os.set_blocking(end, False)
    with contextlib.suppress(BlockingIOError):
        while True:
            os.write(end, b"x")
    os.set_blocking(end, True)
    return end


def thin_a_torrent():
    """Two million steady speeds cost a sample a second, and the gust that follows them is sent."""
    with socket.socket(socket.AF_INET, socket.SOCK_DGRAM) as tap:
        tap.bind(TAP)
        began = time.monotonic()
        meter = start(os.environ["BIN"] + "/meter", "--to", text(TAP), "--thin", log=subprocess.PIPE)
        _, log = meter.communicate("4.2\n" * 2_000_000 + "15\nERR\n", timeout=30)
        seconds = time.monotonic() - began
        assert meter.returncode == 0 and "line 2000002 isn't a speed" in log
        tap.settimeout(1)
        samples = []
        with contextlib.suppress(socket.timeout):
            while True:
                samples.append(struct.unpack(">4xQ8xI32x", tap.recv(100)))
    groups = [(sample, len(list(same))) for sample, same in itertools.groupby(samples)]
    steady = len(groups) - 1
    assert 1 <= steady <= 1 + seconds
    assert [sample for sample, _ in groups] == list(enumerate([420] * steady + [1500], start=1))
    assert all(count >= 2 for _, count in groups) and groups[-1][1] == 2
    assert len(samples) - 2 * len(groups) <= seconds / 0.05


def read_a_terminal(is_raw, ending):
    """A terminal stands in for a serial port. Each line is sent at once, and none is logged."""
    anemometer, port = pty.openpty()
    if is_raw:
        tty.setraw(port)
    with socket.socket(socket.AF_INET, socket.SOCK_DGRAM) as tap:
        tap.bind(TAP)
        tap.settimeout(10)
        meter = start(os.environ["BIN"] + "/meter", "--to", text(TAP), log=subprocess.PIPE, source=port)
        for number in 1, 2, 3:
            os.write(anemometer, b"4.2" + ending)
            for _ in range(2):
                assert struct.unpack(">4xQ8xI32x", tap.recv(100)) == (number, 420), (is_raw, ending)
            time.sleep(0.1)
    meter.terminate()
    assert meter.stderr.read() == ""


def main():
    tap = socket.socket(socket.AF_INET, socket.SOCK_DGRAM)
    tap.bind(TAP)
    tap.settimeout(10)
    out = socket.socket(socket.AF_INET, socket.SOCK_DGRAM)
    out.bind(("127.0.0.1", 0))
    out.setsockopt(socket.SOL_SOCKET, socket.SO_BROADCAST, 1)

    listener = start(os.environ["BIN"] + "/listener", "--listen", text(CREW))
    assert "STOP: no beacons" in listener.stdout.readline()
    locked_record = open("holds.csv", "w")
    fcntl.flock(locked_record, fcntl.LOCK_EX)  # This holds up the first line, but no beacon.
    server = start(os.environ["PROGRAM"], "--listen", text(SERVER), "--to", text(CREW),
                   "--to", text(TAP), "--stop", "15", "--calm", "10", "--state", "run",
                   "--record", "holds.csv", log=full_pipe())
    assert "listening" in server.stdout.readline()
    await_line(listener, "samples are missing")
    locked_record.close()

    meter = start(os.environ["BIN"] + "/meter", "--to", text(SERVER))
    meter.stdin.write("4.2\n")
    await_line(listener, "waiting for ten calm minutes (wind 4.20, 10:00 left)")
    await_verdict(tap, (SETTLING, 420, 600))

    out.sendto(signed(struct.pack(">4sQqI", b"WHS1", 2, micros(), 2**32 - 1)), SERVER)
    await_line(listener, "too strong (wind 42949672.95)")
    await_verdict(tap, (WINDY, 2**32 - 1))

    # The server goes on sending beacons through a flood, and notices that samples are missing,
    # though its warning about the flood can't be written.
    with flood(out, SERVER, sizes=(0, 1, 56, 61, 512, 513, 65_507)):
        run = await_verdict(tap, (NO_SAMPLES,))

    # The gust is repeated, since the flood may have left no room for the first.
    def send_gust():
        out.sendto(signed(struct.pack(">4sQqI", b"WHS1", 3, micros(), 1500)), SERVER)

    # A shutdown sends a last stop, which is told apart from the others by its reason.
    await_verdict(tap, (WINDY, 1500), send_gust)
    with open("holds.csv") as record:
        fcntl.flock(record, fcntl.LOCK_EX)  # This costs neither the last stop nor the last line.
        server.terminate()
        await_verdict(tap, (NO_SAMPLES,))
        assert server.wait(10) == 0
        assert re.fullmatch(r"date,event,wind,seconds\n\S+\.000Z,started,,\n"
                            r"\S+\.000Z,ended,42949672\.95,\d+\n", record.read())

    # A link to the state file is no record.
    for name, link in ("hard", os.link), ("symbolic", os.symlink):
        link("run", name)
        refused = start(os.environ["PROGRAM"], "--listen", text(SERVER), "--to", text(TAP),
                        "--stop", "15", "--calm", "10", "--state", "run", "--record", name,
                        log=subprocess.PIPE)
        assert refused.wait(10) == 1 and "different files" in refused.stderr.read()

    # Nor is a named pipe. No beacon is sent.
    os.mkfifo("pipe")
    with socket.socket(socket.AF_INET, socket.SOCK_DGRAM) as unused:
        unused.bind(("127.0.0.1", 0))
        refused = start(os.environ["PROGRAM"], "--listen", text(SERVER), "--to", text(unused.getsockname()),
                        "--stop", "15", "--calm", "10", "--state", "run", "--record", "pipe",
                        log=subprocess.PIPE)
        assert refused.wait(10) == 1 and "pipe" in refused.stderr.read()
        assert not select.select([unused], [], [], 0.1)[0]

    # Plays a later run of an older server, since a real one would take ten minutes to say resume.
    def send_resume():
        out.sendto(signed(struct.pack(">4sQQqB", b"WHB1", run + 1, micros(), micros(), RESUME)), CREW)

    await_line(listener, "RESUME\n", send_resume)

    # Datagrams that are too large are dropped inside a receive, which still has to end on time.
    with flood(out, CREW, sizes=(513, 65_507)):
        await_line(listener, "STOP: no beacons")

    listener.terminate()
    assert listener.stdout.read().endswith("STOP: the listener has ended\n")
    assert listener.wait(10) == 0


try:
    thin_a_torrent()
    for is_raw, ending in itertools.product((False, True), (b"\r\n", b"\r", b"\n")):
        read_a_terminal(is_raw, ending)
    main()
finally:
    for child in children:
        child.kill()
