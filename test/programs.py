"""Starts the built programs, for the scripts beside this file."""
import contextlib, os, socket, subprocess

KEY = b"Baustelle-M\xfcnchen-Kran"  # It's in Latin-1, since a key needn't be UTF-8.
PORT = int(os.environ["PORT"])
SERVER = ("127.0.0.1", PORT)


@contextlib.contextmanager
def running(program, *arguments, log=None, source=subprocess.PIPE):
    """Gives the process, and kills it if it outlasts the block."""
    child = subprocess.Popen([program, *arguments], env={**os.environb, b"WIND_KEY": KEY},
                             stdin=source, stdout=subprocess.PIPE, stderr=log,
                             text=True, bufsize=1)
    try:
        yield child
    finally:
        child.kill()
        child.wait()


def text(address):
    return "%s:%d" % address


def run_server(*destinations, record, log=None):
    to = [word for address in destinations for word in ("--to", text(address))]
    return running(os.environ["PROGRAM"], "--listen", text(SERVER), *to, "--stop", "15",
                   "--calm", "10", "--state", "run", "--record", record, log=log)


def run_listener(address):
    return running(os.environ["BIN"] + "/listener", "--listen", text(address))


def run_meter(to, *options, **streams):
    return running(os.environ["BIN"] + "/meter", "--to", text(to), *options, **streams)


def open_tap():
    """Returns a socket on a free port, which may also send a broadcast."""
    tap = socket.socket(socket.AF_INET, socket.SOCK_DGRAM)
    tap.setsockopt(socket.SOL_SOCKET, socket.SO_BROADCAST, 1)
    tap.bind(("127.0.0.1", 0))
    tap.settimeout(10)
    return tap
