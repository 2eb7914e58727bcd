# Reviews

## 2027-01-06, after `--thin`
No bug found.

### What was tried
All of it was on the built programs, over loopback sockets.

- 22 whole sites each waited out the real ten minutes, most of them with `--thin`, on steady, noisy and unevenly timed input. None resumed early. Then each met one event, such as a gust between two samples, a lost gust, samples out of order, a hung meter, `kill -9` and a restart, a second server on the same port, a flood, or a closed log. Some had their record moved, locked, replaced by a pipe or held to a size limit.
- The meter read 40 odd lines, such as `+4.2`, `-0`, `18,5`, `1e400`, bytes that aren't text and a million digits. None was sent as weaker than it was, short of its 17th digit. 20 million lines with `--thin` took 2 seconds.
- The server was given bad options, its own beacons, and state files and records that were empty, cut short, links or pipes. It and a listener took signed messages with extreme dates, numbers and figures, and neither crashed or said resume.
- A listener met signals, a run number that had gone down, an old stop played back, a full pipe and a paused terminal.

Not tried: `--listen :PORT`, a broadcast, a real sleep or a stalled disk.

### For the owner to decide
Each of these was seen, and could hurt a user, but looks deliberate or is a gap that the notes name. Those that leave a crew at work come first.

1. **With `--thin`, a lost gust stops work up to two seconds late.** The wind went from 4.2 to 20 and stayed there, and both copies of the first 20 were lost. The next 20s were skipped, so crews saw stop after 1.0 s at ten lines a second, and after 2.0 s at a line every 0.98 s. Without `--thin`, at ten lines a second, it took 0.1 s. An unreadable line such as `OVER` also waits for the next sample that's due, which took 1.0 s.
2. **A crew can miss a stop for about five seconds.** With every stop beacon lost and the resumes delayed by 1.95 s, the listener showed `RESUME` for 4.6 s after a gust.
3. **A line that's cut off is taken at its word.** The meter's input ended on the `1` of `18.5`. Crews saw `RESUME (wind 1.00)`, and stop only came 3 s later, as a silence.
4. **A display can be left on `RESUME`.** SIGUSR1 and SIGALRM kill a listener with no last stop, as `kill -9` does. A terminal that's paused by Ctrl-S keeps its last line. On Ctrl-Q it printed a `RESUME` that was about five seconds old, and then stop at once.
5. **A lock on the record can lose a hold, though the disk works.** Another program held a shared `flock` on the record, a gust stopped work, and the server got SIGTERM 15 s later. Neither `gust` nor `ended` was written, so the record ends on `resumed`. The log did say that lines were dropped, and README.md allows that. But rule 8 in NOTES.md only makes an exception for the disk.
6. **Somebody without the key can stop the site for ten minutes at a time.** A gust that was signed and dated a day earlier stopped work, and went into the record as a `gust` of today. So one recorded datagram is enough, and an old stop beacon does the same to a crew for five seconds. A flood of junk at the server also made it lose samples.
7. **Ten minutes can be lost though no sample is.** Each of these stopped work, and was recorded as a `gap`: two calm samples that arrived in the wrong order, an anemometer's date put back by 0.15 s at ten samples a second, and, with `--thin`, a pause of 2.25 s after a skipped speed.
8. **A meter whose log isn't read stops sending.** With its standard error on a pipe that nobody read, 5,000 unreadable lines held it up, and the gust after them wasn't sent. The server would say stop for the silence.
9. **In a noisy wind, `--thin` sends twice what the ticket hoped for.** Random calm speeds at ten a second took about 1,200 samples to resume, against 600 for a steady wind. This is the open question in NOTES.md.
