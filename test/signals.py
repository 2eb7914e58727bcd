#!/usr/bin/env python3
"""Sends every signal that Linux has to the built listener and server. Each has to carry on, or say
stop and end in the right way, unless README.md lists the signal as one that leaves no last stop."""
import os, resource, time
from signal import *
from programs import PORT, open_tap, run_listener, run_server

CARRIES_ON = {SIGCHLD, SIGCONT, SIGURG, SIGWINCH, SIGPIPE, SIGXFSZ}
SUSPENDS = {SIGSTOP, SIGTSTP, SIGTTIN, SIGTTOU}
NO_LAST_STOP = {SIGKILL, SIGABRT, SIGBUS, SIGFPE, SIGILL, SIGSEGV, SIGSYS, SIGTRAP, SIGSTKFLT, 32, 33}
ENDINGS = sorted(set(range(1, 65)) - CARRIES_ON - SUSPENDS - NO_LAST_STOP)

# Stet's runtime ends by sending itself the signal, and exits with 128 + its number if it's still
# there. With SIGXCPU, a busy server gets to that about once in a hundred times.
EXIT_CODES = {SIGTERM: {0}, SIGINT: {0}, SIGXCPU: {-SIGXCPU, 128 + SIGXCPU}}
CREW = ("127.0.0.1", PORT + 1)


def end_both(signals, exit_codes):
    """Starts a listener and a server, and sends each of them the signals in turn."""
    with open_tap() as tap, run_listener(CREW) as listener, \
            run_server(tap.getsockname(), record="holds.csv") as server:
        assert "STOP: no beacons" in listener.stdout.readline()
        tap.recv(100)

        for number in signals:
            for child in listener, server:
                child.send_signal(number)
            if number in CARRIES_ON:
                time.sleep(0.1)

        assert listener.stdout.read().endswith("STOP: the listener has ended\n"), signals
        assert listener.wait(10) in exit_codes and server.wait(10) in exit_codes, signals

    with open("holds.csv") as record:
        assert [line.split(",")[1] for line in record] == ["event", "started", "ended"], signals
    os.remove("holds.csv")


# Some of the signals dump core, and whoever runs this may have left some ignored.
resource.setrlimit(resource.RLIMIT_CORE, (0, 0))
for number in ENDINGS:
    signal(number, SIG_DFL)

for number in ENDINGS:
    end_both([number], EXIT_CODES.get(number, {-number}))
end_both([*CARRIES_ON, SIGTERM], {0})

# Signals that come during the shutdown don't cut it short.
end_both([SIGUSR1, SIGUSR2, SIGHUP] * 200, {-SIGUSR1, -SIGUSR2, -SIGHUP})
