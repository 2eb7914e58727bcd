# Notes

## Open questions about the spec
- **Is one lost sample a gap?** Here it is, since it may have been the gust. On a network that loses many datagrams, work may seldom resume.
- **Do lost beacons cost the crew ten minutes?** Here they don't. The listener shows stop while they're missing, and follows the server again once they've been back for five seconds, since the server never lost sight of the wind.
- **Who may send samples and beacons?** The spec doesn't say. Here only those who have the site's key, or anybody on the network could send a crew back up.
- **May a recording stop work?** Here a signed gust or stop counts however old it is, so anybody who has recorded one can keep the site stopped without the key. Ignoring old ones would end that, but would also ignore a real gust from an anemometer whose clock is wrong.
- **How long may a crew miss a stop?** If every stop beacon is lost and the last resume is delayed, here it's up to five seconds, plus the difference between the clocks. Shorter limits on silence and lateness would cut that, and stop work more often on a poor network.
- **Should a listener follow a server whose run number has gone down?** That takes a lost state file and a wrong clock. Here it shows stop until it's restarted. Following it would leave only the dates to keep out an old resume.
- **Can the meter trust its input?** Here it dates a line when it reads it, and takes any number at its word, even an `18.5` that was cut off as `1`. Only a date and a checksum from the anemometer could show that a line is old or damaged.
- **Should a listener exit if it can't print?** Here it carries on and drops the lines, even if its display has closed the pipe. Exiting would let a supervisor restart both.

## Rules that must always hold
1. One gust at or above the stop speed stops work at once.
2. Nobody is told to resume until the wind has been calm for ten unbroken minutes.
3. Missing samples never count as calm. A gap or a server restart stops work, and the ten minutes begin again.
4. A listener shows stop when it starts, and whenever beacons go missing.
5. A delayed or repeated resume never overrides a newer stop.
6. After ten calm minutes work does resume, and it goes on until there's a reason to stop.

## Other rules that a user would notice
- A speed equal to the calm speed is calm, and the calm speed has to be below the stop speed.
- Wind between the two speeds doesn't stop work, but while work is stopped it starts the ten minutes again.
- An anemometer that restarts, and so numbers its samples afresh, has left a gap.
- A stop beacon that arrives late or twice still stops that crew for five seconds.
- A silence starts a listener's five seconds again even if it was already showing stop, so beacons that come over three seconds apart never start work.
- A refused receive is ignored. A server or a listener whose socket has failed exits with 1.
- A server that's told to shut down, or whose socket has failed, sends a last stop unless it has just sent the same one. A listener prints one.
- SIGTERM and SIGINT shut either down with exit code 0. After SIGHUP, SIGQUIT or SIGXCPU it shuts down in the same way, and then ends by that signal.
- A server doesn't start if it can't read or save its state file. If the file is missing, it numbers its run from the date. If that's lower than an earlier run, listeners show stop until they're restarted.
- The meter rounds speeds up to two places, and sends one that's too large for a sample as the largest. A line that isn't a speed is logged, and counts as a lost sample.
- Datagrams with the wrong key, samples with a wrong date and failed sends are each logged at most once a minute.
