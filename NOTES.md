# Notes

## Open questions about the spec
- **Is one lost sample a gap?** Here it is, since it may have been the gust. On a network that loses many datagrams, work may seldom resume.
- **Do lost beacons cost the crew ten minutes?** Here they don't. The listener shows stop while they're missing, and follows the server again once they've been back for five seconds, since the server never lost sight of the wind.
- **Who may send samples and beacons?** The spec doesn't say. Here only those who have the site's key, or anybody on the network could send a crew back up.

## Rules that must always hold
1. One gust at or above the stop speed stops work at once.
2. Nobody is told to resume until the wind has been calm for ten unbroken minutes.
3. Missing samples never count as calm. A gap or a server restart stops work, and the ten minutes begin again.
4. A listener shows stop when it starts, and whenever beacons go missing.
5. A delayed or repeated resume never overrides a newer stop.
6. After ten calm minutes work does resume, and it goes on until there's a reason to stop.

## Other rules that a user would notice
- A speed equal to the calm speed is calm, and the calm speed has to be below the stop speed.
- Wind between the two speeds doesn't stop work, but while work is stopped it starts the ten minutes again.
- An anemometer that restarts, and so numbers its samples afresh, has left a gap.
- A stop beacon that arrives late or twice still stops that crew for five seconds.
- A silence starts a listener's five seconds again even if it was already showing stop, so beacons that come over three seconds apart never start work.
- A refused receive is ignored. A server or a listener whose socket has failed exits with 1.
- A server that's told to shut down, or whose socket has failed, sends a last stop, and a listener prints one.
- SIGTERM and SIGINT shut either down with exit code 0. After SIGHUP, SIGQUIT or SIGXCPU it shuts down in the same way, and then ends by that signal.
- A server doesn't start if it can't read or save its state file. If the file is missing, it numbers its run from the date. If that's lower than an earlier run, listeners show stop until they're restarted.
- The meter rounds speeds up to two places, and sends one that's too large for a sample as the largest. A line that isn't a speed is logged, and counts as a lost sample.
- Datagrams with the wrong key, samples with a wrong date and failed sends are each logged at most once a minute.
