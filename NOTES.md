# Notes

## Open questions about the spec
None.

## Rules that must always hold
1. One gust at or above the stop speed stops work at once.
2. Nobody is told to resume until the wind has been calm for ten unbroken minutes.
3. Missing samples never count as calm. A gap or a server restart stops work, and the ten minutes begin again. The owner accepts one exception, for the empty line that README.md counts as part of a line's ending.
4. A listener shows stop when it starts, and whenever beacons go missing. However it ends, its last line says stop, if it could still print one.
5. A delayed or repeated resume never overrides a newer stop.
6. After ten calm minutes work does resume, and it goes on until there's a reason to stop.
7. The time left never credits calm that the server hasn't counted.
8. While the disk works, the record has every hold that the server announced, once, in order, and no others. No lock costs it a line at shutdown.
9. Neither the figures nor the record ever delays a beacon, or changes a stop or a resume, even on a full or stalled disk or behind a lock.
10. The meter only skips a speed with `--thin`, and never one that's stronger than the last sample. The server never takes a skipped speed for a lost sample, and a steady wind uses one sample number a second at most, however fast it's printed.

## Other rules that a user would notice
### The server
- An anemometer that restarts, and so numbers its samples afresh, has left a gap.
- The 3 seconds of silence run from the last sample, and not from a second copy of it or a speed that the meter skipped.
- A change between "too strong" and "not calm yet" is a change of verdict, so it's sent and shown at once.
- A server doesn't start if it can't read or save its state file. If the file is missing, it numbers its run from the date.
- Datagrams with the wrong key, samples with a wrong date and failed sends are each logged at most once a minute.

### The listener
- A silence starts the five seconds again even if the listener was already showing stop, so beacons that come over three seconds apart never start work.
- It doesn't follow a server whose run number has gone down, and shows stop until it's restarted.
- A second copy of the newest stop beacon keeps its figures while its date is within two seconds.
- If it can't print, it carries on and drops the lines, even if its display has closed the pipe.

### How the server and the listener end
- Either ignores a refused receive, and exits with 1 if its socket has failed. A server that's ending sends a last stop unless it has just sent the same one.
- SIGUSR1, SIGUSR2, SIGALRM, SIGVTALRM, SIGPROF, SIGIO, SIGPWR and the real-time signals shut either down even if it was started with them ignored. (SIGHUP under `nohup` doesn't.) They also wait for blocked output, so a listener whose display is paused or full can take about ten seconds to end by one, and about two by SIGHUP.
- There are two exceptions to README.md's exit codes. After SIGXCPU, a server now and then exits with 152, which a shell shows as it does that signal. After SIGTERM, either may end with 101 or by SIGPIPE if its output has failed or closed.

### The record
- A server that fails to start adds no line.
- A sample between the two speeds that reveals a gap is recorded as a `gap`. A silence is dated when the server notices it, and a gust when it arrives.
- Lines that wait for a lock or the disk keep their order and their own dates. They're written together, so a write that fails drops them all. A server that's ending waits one second for them, after its last stop, and drops the rest.
- A record that's moved or removed while the server runs is begun again, with its header, at the next event.

### The meter
- It rounds speeds up to two places, from the nearest 64-bit float, and sends one that's too large for a sample as the largest, even `1e400`. `inf`, `NaN` and negative numbers, however small, aren't speeds.
- An LF that comes straight after a CR is part of that ending, however long after it's read. A line of spaces isn't empty, so it's always a lost sample.
- `--thin` compares speeds once they're rounded. A skipped speed isn't logged, but the log's line numbers count it.
- With `--thin`, every sample begins a new second, even if it's lost or its send fails. The 0.05 seconds before a copy run from the end of the last send, even if that failed.
