# Reviews

## 2027-01-06, after `--thin`
No bug found.

### What was tried
All of it was on the built programs, over loopback sockets.

- 22 whole sites each waited out the real ten minutes, most of them with `--thin`, on steady, noisy and unevenly timed input. None resumed early. Then each met one event, such as a gust between two samples, a lost gust, samples out of order, a hung meter, `kill -9` and a restart, a second server on the same port, a flood, or a closed log. Some had their record moved, locked, replaced by a pipe or held to a size limit.
- The meter read 40 odd lines, such as `+4.2`, `-0`, `18,5`, `1e400`, bytes that aren't text and a million digits. None was sent as weaker than it was, short of its 17th digit. 20 million lines with `--thin` took 2 seconds.
- The server was given bad options, its own beacons, and state files and records that were empty, cut short, links or pipes. It and a listener took signed messages with extreme dates, numbers and figures, and neither crashed or said resume.
- A listener met signals, a run number that had gone down, an old stop played back, a full pipe and a paused terminal.

Not tried: `--listen :PORT`, a broadcast, a real sleep or a stalled disk.

### For the owner to decide
Each of these was seen, and could hurt a user, but looks deliberate or is a gap that the notes name. Those that leave a crew at work come first.

1. **With `--thin`, a lost gust stops work up to two seconds late.** The wind went from 4.2 to 20 and stayed there, and both copies of the first 20 were lost. The next 20s were skipped, so crews saw stop after 1.0 s at ten lines a second, and after 2.0 s at a line every 0.98 s. Without `--thin`, at ten lines a second, it took 0.1 s. An unreadable line such as `OVER` also waits for the next sample that's due, which took 1.0 s.
2. **A crew can miss a stop for about five seconds.** With every stop beacon lost and the resumes delayed by 1.95 s, the listener showed `RESUME` for 4.6 s after a gust.
3. **A line that's cut off is taken at its word.** The meter's input ended on the `1` of `18.5`. Crews saw `RESUME (wind 1.00)`, and stop only came 3 s later, as a silence.
4. **A display can be left on `RESUME`.** SIGUSR1 and SIGALRM kill a listener with no last stop, as `kill -9` does. A terminal that's paused by Ctrl-S keeps its last line. On Ctrl-Q it printed a `RESUME` that was about five seconds old, and then stop at once.
5. **A lock on the record can lose a hold, though the disk works.** Another program held a shared `flock` on the record, a gust stopped work, and the server got SIGTERM 15 s later. Neither `gust` nor `ended` was written, so the record ends on `resumed`. The log did say that lines were dropped, and README.md allows that. But rule 8 in NOTES.md only makes an exception for the disk.
6. **Somebody without the key can stop the site for ten minutes at a time.** A gust that was signed and dated a day earlier stopped work, and went into the record as a `gust` of today. So one recorded datagram is enough, and an old stop beacon does the same to a crew for five seconds. A flood of junk at the server also made it lose samples.
7. **Ten minutes can be lost though no sample is.** Each of these stopped work, and was recorded as a `gap`: two calm samples that arrived in the wrong order, an anemometer's date put back by 0.15 s at ten samples a second, and, with `--thin`, a pause of 2.25 s after a skipped speed.
8. **A meter whose log isn't read stops sending.** With its standard error on a pipe that nobody read, 5,000 unreadable lines held it up, and the gust after them wasn't sent. The server would say stop for the silence.
9. **In a noisy wind, `--thin` sends twice what the ticket hoped for.** Random calm speeds at ten a second took about 1,200 samples to resume, against 600 for a steady wind. This is the open question in NOTES.md.

## 2027-01-06, a second look
One small bug found, in the key. It can keep a site stopped, but gave no wrong resume.

### The bug: a key that isn't UTF-8 is neither used nor measured as given
README.md asks only for a `WIND_KEY` "of at least 16 bytes", and says that each message is followed by its HMAC-SHA-256 under that key. A user could have such a key from a settings file saved as Latin-1, or from raw random bytes.

- **Input:** start the server with `WIND_KEY=$'Baustelle-M\xfcnchen-Kran'`, which has a Latin-1 `ü`, and `--stop 15 --calm 10`. Send it a fresh sample of 20.00 that's signed with those same 22 bytes, as an anemometer that sends its own samples would.
  - **Right answer:** a beacon with verdict 2, signed with that key. Refusing the key at startup would be fair too.
  - **What it did:** it started, ignored the sample, stayed on verdict 1, and logged `ignoring datagrams that aren't signed with this WIND_KEY`. Its own beacons failed an HMAC check under that key.
- **Input:** start the server with `WIND_KEY=$'\xff\xff\xff\xff'`, which is 4 bytes.
  - **Right answer:** exit 2 with `has to be at least 16 bytes`, as for `abcd`.
  - **What it did:** it started and sent beacons, with no warning.

The same key in UTF-8 works. The project's three programs agree with each other on the Latin-1 key, so the first case needs a device of somebody else's.

### What was tried
All of it was on the release build, over loopback sockets. Errors and stalls were injected into the running programs' system calls, and jumps and sleeps into their clock readings.

- 41 whole sites each waited out the real ten minutes, and none resumed early. Then each met one event:
  - Sends or receives failed for five seconds, as when a network goes down. Crews saw stop within 3 s, and every program recovered.
  - The record's disk stalled, filled up or failed, once with the server on one processor and once during a shutdown. No beacon was held up.
  - The record's folder was moved or made anew, or the record was replaced by a link, or saved as a spreadsheet would save it. No new line was lost.
  - The date jumped by 1 s to an hour, for one program or all three, or a program slept for 4 to 45 s.
  - A gust came on a loopback broadcast, with 302 destinations, or after 40 s of short pauses of all three programs. Each stopped work at once.
- The server took long and odd keys, a record of 5 GB, dangling links between its two files, and a record that was stalled from the start.
- The server and the listener ran with their output full or closed, and their log on a full pipe, a full socket or a paused terminal. Only the terminal delayed a stop, by 0.23 s.
- The meter read from a terminal, standing in for a serial port, a byte at a time and with three kinds of line ending.
- A listener that three programs flooded showed a stop at once, and a silence after 3.0 s. Two million samples, each changing the verdict, left every program under 3 MB.

Not tried: `--listen :PORT` or a broadcast beyond loopback, which a review here may not use, and a machine that really sleeps or loses power.

### For the owner to decide
Each of these was seen, but looks deliberate, is a gap that the notes name, or is the library's way. Those that leave a crew at work come first.

1. **A log file on a stalled disk delays a stop, and hides the gust.** With the server's log stalled for 10 s, one unsigned datagram held the server up, and a gust came 0.2 s later. The crew saw stop 2.5 s after the gust, as `no beacons`, and the record says `gap`. README.md says to send the log to a pipe, and a full pipe delayed nothing.
2. **A listener that prints to a file is left on `RESUME` while that disk is full or stalled.** It keeps running, so nothing restarts it, and its stop only appears once the disk works.
3. **A second server, run for one second, stops a crew until its listener is restarted.** It had the same key, state file and `--to`, and another port. The first server went on saying resume, but the listener stayed on `the beacons are out of date, or a clock is wrong`, though every clock was right. The notes allow this, but the words send the supervisor to the wrong place.
4. **Some serial anemometers can never resume work.** On a terminal with its default settings, lines that end in CR LF reach the meter with an empty line after each. Those count as lost samples, so it sent numbers 1, 3 and 5, each a gap. On a raw terminal those lines work, but lines that end in CR alone sent nothing and logged nothing. README.md doesn't say how to set up a port.
5. **A small correction of the clocks costs ten minutes.** With all three dates moved together by 2 s, either way, work stopped and the record says `gap`, though no sample was lost.
6. **SIGTERM doesn't always give exit code 0, as NOTES.md says it does.** After a failed write to standard output, as with `>/dev/full`, the server and the listener exit with 101. The listener did so even after the disk had recovered. One whose display has closed the pipe carries on, but on SIGTERM it ends by SIGPIPE.
7. **One machine can't run two listeners on a port,** even for a broadcast. The second exits with 1 and prints no stop.
