# Notes

## Open questions about the spec
None.

## Rules that must always hold
1. One gust at or above the stop speed stops work at once.
2. Nobody is told to resume until the wind has been calm for ten unbroken minutes.
3. Missing samples never count as calm. A gap or a server restart stops work, and the ten minutes begin again. The owner accepts one exception, for the empty line that README.md counts as part of a line's ending.
4. A listener shows stop when it starts, and whenever beacons go missing.
5. A delayed or repeated resume never overrides a newer stop.
6. After ten calm minutes work does resume, and it goes on until there's a reason to stop.
7. The time left never credits calm that the server hasn't counted.
8. While the disk works, the record has every hold that the server announced, once, in order, and no others.
9. Neither the figures nor the record, even on a full or stalled disk, ever delays or changes a stop or a resume.
10. With `--thin`, a steady wind uses one sample number a second at most, however fast it's printed.
11. The server never takes a skipped speed for a lost sample.
12. Without `--thin`, the meter sends every speed.
13. `--thin` never skips a speed that's stronger than the last sample, since it may be the gust or the break in the calm.
14. However a listener ends, its last line says stop, if it could still print one.
15. No lock costs the record a line at shutdown, or delays a beacon.

## Other rules that a user would notice
- One lost sample is a gap, since it may have been the gust.
- Lost beacons don't cost a crew ten minutes. Its listener shows stop while they're missing, and follows the server again once they've been back for five seconds.
- Only those who have the site's key may send samples and beacons.
- A signed gust or stop counts however old it is, even if somebody recorded it and is playing it back.
- If every stop beacon is lost and the last resume is delayed, a crew may miss a stop for up to five seconds, plus the difference between the clocks.
- A listener doesn't follow a server whose run number has gone down. It shows stop until it's restarted.
- The meter trusts its input. It dates a line when it reads it, and takes any number at its word, even an `18.5` that was cut off as `1`.
- A listener that can't print carries on and drops the lines, even if its display has closed the pipe.
- A speed equal to the calm speed is calm, and the calm speed has to be below the stop speed.
- Wind between the two speeds doesn't stop work, but while work is stopped it starts the ten minutes again.
- An anemometer that restarts, and so numbers its samples afresh, has left a gap.
- A stop beacon that arrives late or twice still stops that crew for five seconds.
- A silence starts a listener's five seconds again even if it was already showing stop, so beacons that come over three seconds apart never start work.
- A refused receive is ignored. A server or a listener whose socket has failed exits with 1.
- A server that's told to shut down, or whose socket has failed, sends a last stop unless it has just sent the same one. A listener prints one, even if it ends because it can't start.
- SIGTERM and SIGINT shut either down with exit code 0. After any other signal that would end it and that it can catch, it shuts down in the same way, and then ends by that signal. After SIGXCPU, a server now and then exits with 152 instead, which a shell shows alike.
- SIGUSR1, SIGUSR2, SIGALRM, SIGVTALRM, SIGPROF, SIGIO, SIGPWR and the real-time signals shut either down even if it was started with them ignored. SIGHUP under `nohup` doesn't.
- A program that's held up by its output only acts on those signals once it's free. So a listener whose display is paused or full can take about ten seconds to end, where SIGHUP takes about two.
- A server or a listener whose output has failed or closed may end with 101 or by SIGPIPE after SIGTERM, rather than with 0.
- A server doesn't start if it can't read or save its state file. If the file is missing, it numbers its run from the date.
- An LF that comes straight after a CR is part of that ending, however long after it's read. A line of spaces isn't empty, so it's always a lost sample.
- The meter rounds speeds up to two places, from the nearest 64-bit float, and sends one that's too large for a sample as the largest, even `1e400`. `inf`, `NaN` and negative numbers, however small, aren't speeds. A line that isn't a speed is logged, and counts as a lost sample.
- With `--thin`, the meter skips a speed that's read less than a second after the last sample sent, unless it's stronger than that sample once both are rounded, or is the first speed after a line that isn't one. Every sample begins a new second, and jumps in the date don't alter it.
- A skipped speed uses up no sample number, isn't logged, and is never sent later. A line number in the log counts the skipped speeds too.
- With `--thin`, a line that isn't a speed still counts as a lost sample, even within the second. It sends nothing, so the server sees the gap with the next speed.
- With `--thin`, a sample that's lost, or whose send fails, still begins a second. The 0.05 seconds before a copy run from the end of the last send, even if it failed.
- The 3 seconds of silence run from the last sample, and not from a speed that was skipped after it, or from a second copy.
- Datagrams with the wrong key, samples with a wrong date and failed sends are each logged at most once a minute.
- A change between "too strong" and "not calm yet" is a change of verdict, so it's sent and shown at once.
- A second copy of the newest stop beacon keeps its figures while its date is within two seconds, since it isn't ordered before one already heard.
- A sample between the two speeds that reveals a gap is recorded as a `gap`. A silence is dated when the server notices it.
- A server that fails to start adds no line to the record. One that's killed or loses power adds no `ended`, and loses any line that it had yet to write.
- While the disk is stalled, lines wait in memory, and are then written in order with their own dates. A server that's ending waits one second for them, after its last stop, and drops the rest.
- Lines that have waited for a lock or the disk are written together, so a write that fails drops them all.
- A record that's moved or removed while the server runs is begun again, with its header, at the next event.
- The record has to be a regular file. A pipe or a device counts as one that can't be opened.
- A record that hasn't opened in five seconds, as on a disk that's already stalled, is one that can't be opened. The server exits with 1, and crews see stop.
- Time asleep doesn't count toward a hold's length, since the server can't tell it from a jump in the date.
