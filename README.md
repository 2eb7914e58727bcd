# Wind Hold Beacon

Wind Hold Beacon tells crews who work at height when to stop for the wind, and when they may resume. The site's supervisor chooses a stop speed, and a lower speed that counts as calm. One sample at or above the stop speed stops work at once, and work only resumes after ten unbroken calm minutes. If the samples or the beacons go missing, crews are told to stop.

There are three programs, which talk over UDP:
- **The server** (`out/main`) receives an anemometer's samples, and broadcasts a beacon that says stop or resume.
- **The listener** (`out/listener`) runs beside each crew. It follows the beacons, and prints a line each second and at each change.
- **The meter** (`out/meter`) reads speeds from an anemometer that can't send its own samples, and sends them to the server.

## What crews see
| Line | What it means |
|-|-|
| `RESUME (wind 12.30)` | Crews may work. Every line without `RESUME` means stop. |
| `STOP: the wind is too strong (wind 16.20)` | A sample was at or above the stop speed. |
| `STOP: the wind is not calm yet (wind 10.01)` | A sample was between the two speeds. Such a wind doesn't stop work, but during a stop it begins the ten minutes again. |
| `STOP: waiting for ten calm minutes (wind 4.20, 7:31 left)` | The wind is at or below the calm speed, and the ten minutes are being counted. |
| `STOP: wind samples are missing` | The server has no samples to go by, or has shut down. Even one lost sample begins the ten minutes again, since it may have been the gust. |
| `STOP: no beacons` | The listener can't hear the server. Once the beacons are back, this costs five seconds, and not ten minutes. |
| `STOP: confirming a resume` | The server says resume, and the listener is waiting out those five seconds. |
| `STOP: the beacons are out of date, or a clock is wrong` | The listener hears resumes that it can't trust. |
| `STOP: the listener has ended` | The listener has shut down, or couldn't start. |

Each line begins with its date. **If the lines cease, or the latest is more than a few seconds old, crews must treat that as stop.** A listener that's killed, suspended or hung can't say so, and a display that falls behind is given the old lines first.

## Trying it
Run this in a terminal, in the project's folder. It builds the programs, and runs a whole site on one machine with a steady wind of 4.2.

    stet release
    export WIND_KEY=$(od -An -N16 -tx1 /dev/urandom | tr -d ' ')
    out/main --listen 127.0.0.1:9000 --to 127.255.255.255:9001 --stop 15 --calm 10 --state wind.run --record holds.csv &
    out/listener --listen 127.255.255.255:9001 &
    while sleep 1; do echo 4.2; done | out/meter --to 127.0.0.1:9000

Among the listener's lines you'll see these, with your own dates:

    2027-01-06T08:00:00.000Z STOP: no beacons
    2027-01-06T08:00:01.000Z STOP: waiting for ten calm minutes (wind 4.20, 10:00 left)
    2027-01-06T08:10:01.000Z STOP: confirming a resume
    2027-01-06T08:10:06.000Z RESUME (wind 4.20)

Ctrl-C ends the meter, and `kill %1 %2` then ends the server and the listener.

## Setting up a site
1. Choose `--stop`, and a `--calm` that's below it. Speeds have two decimal places, in any unit that the samples and both options share.
2. Give every machine the same `WIND_KEY`, of at least 16 bytes. Only those who have it can send samples and beacons, but any of them can send a resume. Each key is for one anemometer and one server.
3. Keep the machines' clocks within a second of each other. If they're over two seconds apart, crews see stop.
4. Give the server `--listen :9000` and the network's IPv4 broadcast address, as in `--to 192.168.1.255:9001`. Repeat `--to` for more networks or single listeners.
5. Keep the server's `--state` file. It holds one number, which puts beacons in order across restarts.
6. Give each listener `--listen :9001`.
7. Have the anemometer, or the meter, send the server a sample about once a second.

Only the server's `--to` may be repeated. Each program refuses any other repeated option by its name, with exit code 2.

## Limits
These can leave a crew at work, or a display out of date:
- If every stop beacon is lost and the last resume is delayed, a crew can miss a stop for five seconds, plus however far its clock is behind the server's.
- The meter takes a line that was cut off at its word, so an `18.5` that arrives as `1` counts as calm.
- A paused terminal or a full disk leaves a listener's last line standing, even if that's `RESUME`.
- A log on a stalled disk holds up the server, so send the server's log to a pipe. A log that nobody reads holds up the meter. Crews then only see stop for the silence.

These can stop work in a calm:
- A gust that somebody has recorded and plays back stops the site, however old it is. They don't need the key for that.
- Samples that arrive out of order cost ten minutes, and so can a correction of the clocks by two seconds.
- After a second server has run with the same key and destinations, listeners can blame the clocks until they're restarted.

These matter when you start or end a listener:
- Two listeners on one machine can't share a port.
- A listener whose output is a full pipe waits, after SIGTERM or SIGINT, until that's read or closed. A second SIGTERM ends it.

## The record
With `--record FILE`, the server adds a line to that file as each event happens. A hold lasts from a start or a stop until the server says resume.

    date,event,wind,seconds
    2027-01-06T08:00:00.000Z,started,,
    2027-01-06T08:10:01.000Z,resumed,4.20,601

| Event | When | Wind | Seconds |
|-|-|-|-|
| `started` | The server starts | | |
| `gust` | A gust ends work, even if it also reveals a gap | its speed | |
| `gap` | Missing samples, a sleep or a jump in the date end work | | |
| `resumed` | A hold ends | the hold's peak | the hold's length |
| `ended` | The server shuts down, or its socket fails | the peak, if in a hold | the length, if in a hold |

- The peak is the strongest sample that arrived during the hold, late or not, and is empty if none came. The length is rounded down, and leaves out jumps in the date and time asleep.
- If the record isn't a regular file, can't be opened within 5 seconds, or is the state file, the server exits with 1 before any beacon.
- Later, a line that can't be written is dropped, and that's logged at most once a minute. On a stalled disk, lines wait their turn. Crews are told on time either way.
- While another program has a lock (`flock`) on the record, lines wait for it. A server that's ending waits a quarter of a second more, and then adds them all in spite of the lock. So a program that keeps its lock may see the record grow, and shouldn't write an older copy over it.
- A crash or a power cut leaves no `ended`, and may lose or cut off the lines that had yet to be written. The next run begins on a new line.

## Connecting an anemometer
The meter reads one speed from each line of its standard input, and dates it as it's read. A line that isn't a speed is logged, and counts as a lost sample.

### On a serial port
Set the port to the anemometer's speed, and give it to the meter:

    stty -F /dev/ttyUSB0 9600 raw -echo clocal
    out/meter --to 192.168.1.10:9000 < /dev/ttyUSB0

CR, LF and CR LF each end one line, whatever the input is, and a line that ends in CR is taken at once.

A terminal that isn't raw turns CR LF into two LFs. So one empty line that's read less than 0.05 seconds after a line that wasn't empty is part of that line's ending. It isn't logged or numbered, and sends nothing. If an anemometer marks a missing sample with an empty line that comes as promptly as that, it leaves no gap. Any other empty line is a lost sample.

### One that prints many times a second
Ten samples a second are ten times the risk of losing one. Give the meter `--thin` to bring that down. The option is for an anemometer that prints at least once a second.

- The first speed is sent at once, and so is any that's read a second or more after the last sample. Jumps in the date don't alter that second.
- Within the second, a speed is skipped unless it's stronger than that sample, since a stronger one may be a gust. So a steady or falling wind costs at most one sample a second, and one that rises or flickers costs more.
- The first speed after a line that isn't one is never skipped, so the gap shows at once.
- A skipped speed uses up no sample number and is never sent. But if the meter has sent nothing for 0.05 seconds, it sends one more copy of the last sample, unchanged, in case that was lost. A copy begins no new second.

## Reference
### Timing
- The server sends a beacon about twice a second, and at once when its verdict changes.
- The server says stop after **3 seconds** without a sample, or as soon as it sees that one was lost. A listener shows stop after **3 seconds** without a new beacon. Each notices within a tenth of a second.
- Those 3 seconds are measured by the date too, so time asleep counts as silence, and so does a jump in the date.
- A calm sample or a resume only counts if it's dated within **2 seconds** of its receiver's clock. A gust or a stop counts however late it is.
- A listener goes on showing stop for **5 seconds** after any stop beacon, and after beacons that were missing or out of date come back. A resume that was already on its way is out of date by then.
- A send that stalls is given up after a tenth of a second. Each destination has its own socket, so that's all that it can delay a stop for the others.

### The figures in a line
During work and while calm is counted, the wind is that of the newest sample that arrived in time. When the wind is too strong or not calm yet, it's that of the last sample to stop work or keep it stopped, even a late one.

The time left is ten minutes less the calm that's been counted, by whichever of the server's and the anemometer's clocks gives less, rounded up to a second. Only a sample changes it.

A stop has no figures if its beacon is ordered before one already heard, or is dated over 2 seconds away. A change of figures alone waits for the next beacon and the next line.

### Signals
A signal that would end the server or a listener makes it say stop first. SIGTERM and SIGINT give exit code 0, and after any other it ends by that signal.

Some signals can't be caught, and leave no last stop and no `ended`. They are SIGKILL, SIGABRT, SIGBUS, SIGFPE, SIGILL, SIGSEGV, SIGSYS, SIGTRAP, SIGSTKFLT, and Linux's signals 32 and 33. Nor is there a last stop when SIGSTOP, SIGTSTP (Ctrl-Z), SIGTTIN or SIGTTOU suspends a program.

### Messages
Each datagram is one message, followed by its 32-byte HMAC-SHA-256 under `WIND_KEY`. The key's bytes are used and counted exactly as given, and needn't be UTF-8. Numbers are big-endian, and a date is a signed count of microseconds since 1970 in UTC.

| Message | Fields, with their sizes in bytes |
|-|-|
| Sample | `WHS1` (4), number (8), date taken (8), speed in hundredths (4) |
| Beacon | `WHB2` (4), run (8), number (8), date sent (8), verdict (1), wind in hundredths (4), seconds left (2) |
| Older beacon | `WHB1` (4), run (8), number (8), date sent (8), verdict (1) |

A sample's number rises by one with each measurement that isn't skipped by `--thin`, and a sample may be sent more than once. Beacons are ordered by run, and then by number. Verdict 4 is resume. The others are stops: 1 for missing samples, 2 for wind that's too strong, 5 for wind that isn't calm yet, and 3 while the ten minutes are counted.

A beacon ends after the last figure that it has. So it's 29 bytes for verdict 1, which has none, 35 for verdict 3, whose seconds left run from 600 to 1, and 33 for the others.

### Upgrading
Upgrade the listeners first, since an older one shows `STOP: no beacons` for this server. This listener also follows older beacons, which have verdicts 1 to 4, and shows them without figures.

Earlier versions misread a key that isn't UTF-8, or that has a character from U+10FE80 to U+10FEFF. A site with such a key must upgrade all three programs together.

## What's proved, and what's only tested
These rules are proved, for any messages at any times. In them, "sent" and "shown" mean handed to the code that sends or prints, which can still fail.

- **A gust stops work.** The server has sent a stop before it receives anything more, and sends no resume for ten minutes.
- **Work only resumes after ten calm minutes,** by both the server's clock and the anemometer's. Those samples all arrived on time since the server started, and none is missing.
- **Silence means stop.** Neither the server nor a listener decides on resume after 3 seconds without a good message. When the server shuts down or its socket fails, its last beacon is a stop.
- **A late or repeated resume never overrides a stop that a listener has heard.** A listener shows stop as it starts, on any stop beacon, and for 5 seconds after one.
- **Work does resume.** While messages come on time and in order and no date jumps, it resumes as soon as it's due to, and goes on below the stop speed.
- **The time left credits no calm that wasn't counted,** and any wind in a beacon is that of the sample which "The figures in a line" names.
- **The server queues one entry for the record as work stops, and one as it resumes,** with the hold's true peak and length.
- **The meter only skips a speed with `--thin`,** within a second of a sample that's at least as strong. It sends every other speed twice, and a skipped one uses up no sample number.
- **Both messages read back as they were written,** and no message can crash a decoder or a decision.

The programs check as they run that the calm speed is below the stop speed, and that their steady clock never goes back.

These jobs are only tested:
- Reading the clocks, printing a line, and passing every figure on to it.
- Getting each beacon to every destination on time, even while others stall.
- Signing and checking messages, with a library that no cryptographer has reviewed.
- Saving the run's number, so that it rises through crashes and power cuts.
- Recording `started` and `ended`, and writing each entry once and in order, without delaying a beacon.
- Catching signals, and printing a listener's last stop.
- Splitting the meter's input into lines, and reading each as a speed.

The tests run the programs unchanged on a simulated clock, network and disk, and the scripts in test/ run them on real sockets with real signals. No real serial port, failing disk or sleeping machine has been tried.

To check it all, run `stet prove --thorough` and then `stet test --thorough --scripts`. `stet prove --list-claims` prints exactly what's proved, and slow/ten_minutes.sh waits out the real ten minutes.
