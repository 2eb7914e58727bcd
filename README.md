# Wind Hold Beacon

A UDP beacon that tells crews working at height to stop or resume work. One sample at or above the stop speed stops work, resuming takes ten unbroken calm minutes, and silence means stop.

| Program | What it does |
|-|-|
| `out/main` | The server. It receives samples, and broadcasts a beacon about twice a second, and at once when its verdict changes |
| `out/listener` | Follows the beacons, and prints a line each second and at each change |
| `out/meter` | Sends a sample for each speed on its standard input, for an anemometer that can't send its own. With `--thin`, it sends about one new sample a second |

## Running it
Build with `stet release`. This runs a whole site on one machine, with a steady wind of 4.2, until Ctrl-C:

    export WIND_KEY=$(od -An -N16 -tx1 /dev/urandom | tr -d ' ')
    out/main --listen 127.0.0.1:9000 --to 127.255.255.255:9001 --stop 15 --calm 10 --state wind.run --record holds.csv &
    out/listener --listen 127.255.255.255:9001 &
    while sleep 1; do echo 4.2; done | out/meter --to 127.0.0.1:9000

The listener prints lines like these. `kill %1 %2` ends it and the server.

    2027-01-06T08:00:00.000Z STOP: no beacons
    2027-01-06T08:00:01.000Z STOP: waiting for ten calm minutes (wind 4.20, 10:00 left)
    2027-01-06T08:10:01.000Z STOP: confirming a resume
    2027-01-06T08:10:06.000Z RESUME (wind 4.20)

On a real site:
- Give the server `--listen :9000` and the network's IPv4 broadcast address, as in `--to 192.168.1.255:9001`. Repeat `--to` for more networks or single listeners. Give each listener `--listen :9001`.
- No other option may be repeated. Each program refuses one that is, by its name, with exit code 2.
- Give every machine the same `WIND_KEY`, of at least 16 bytes. Anyone who has it can send a resume. Each key is for one anemometer and one server.
- The key's bytes are used and counted exactly as given, and needn't be UTF-8. Earlier versions misread a key that isn't UTF-8, or that has a character from U+10FE80 to U+10FEFF, so a site with such a key must upgrade the server, the listeners and the meter together.
- Keep the clocks within a second of each other. If they're over two seconds apart, crews see stop.
- Keep the `--state` file. It holds one number, which puts beacons in order across restarts.
- Speeds have two decimal places, in any unit that the samples and both options share. Send a sample about once a second.
- A signal that would end the server or a listener makes it say stop first. These can't be caught, and still leave no last stop and no `ended`: SIGKILL, SIGABRT, SIGBUS, SIGFPE, SIGILL, SIGSEGV, SIGSYS, SIGTRAP, SIGSTKFLT, and Linux's signals 32 and 33. Nor is there one when SIGSTOP, SIGTSTP (Ctrl-Z), SIGTTIN or SIGTTOU suspends a program.
- A listener that's killed in that way, or is suspended or hung, can't say stop. If its lines cease, treat that as stop. Do the same for a line that's dated more than a few seconds ago, since a display that falls behind is given the old lines first.

## A serial anemometer
The meter reads standard input, so set the port to the anemometer's speed, and give it that:

    stty -F /dev/ttyUSB0 9600 raw -echo clocal
    out/meter --to 192.168.1.10:9000 < /dev/ttyUSB0

- CR, LF and CR LF each end one line, whatever the input is. A line that ends in CR is taken at once.
- One empty line that's read less than 0.05 seconds after a line that wasn't empty is part of that line's ending, since a terminal that isn't raw turns CR LF into two LFs. It isn't logged or numbered, and sends nothing. Any other empty line is a lost sample.
- So if an anemometer marks a missing sample with an empty line that comes as promptly as that, the meter hides it, and it leaves no gap.

## A fast anemometer
One lost sample begins the ten minutes again, so ten samples a second are ten times the risk. Give the meter `--thin` to bring that down. The option is for an anemometer that prints at least once a second.

- The first speed is sent at once, and so is any that's read a second or more after the last sample. Jumps in the date don't alter that second.
- Within the second, a speed is skipped unless it's stronger than that sample, since a stronger one may be a gust. So a steady or falling wind costs at most one sample a second, and one that rises or flickers costs more.
- A skipped speed uses up no sample number and is never sent. But if it's read 0.05 seconds or more after the meter last sent anything, it sends one more copy of the last sample, unchanged, in case that was lost. A copy isn't a new sample, and begins no new second.
- A line that isn't a speed is still logged, and counts as a lost sample. The first speed after it is never skipped, so the gap shows at once. That's an exception to one sample a second.

## What crews see
| Line | The wind that it gives |
|-|-|
| `RESUME (wind 12.30)` | The newest sample that arrived in time |
| `STOP: waiting for ten calm minutes (wind 4.20, 7:31 left)` | The same |
| `STOP: the wind is too strong (wind 16.20)` | The last sample to stop work or keep it stopped, even a late one. It was at or above the stop speed |
| `STOP: the wind is not calm yet (wind 10.01)` | The same, but it was between the two speeds |

The time left is ten minutes less the calm that's been counted, by whichever of the server's and the anemometer's clocks gives less, rounded up to a second. Only a sample changes it.

Other lines have no figures. Nor does a stop whose beacon is ordered before one already heard, or is dated over 2 seconds away. A change of figures alone waits for the next beacon and the next line.

## The record
With `--record FILE`, the server adds a line to that file as each event happens. A hold lasts from a start or a stop until the server says resume.

    date,event,wind,seconds
    2027-01-06T08:00:00.000Z,started,,
    2027-01-06T08:10:01.000Z,resumed,4.20,601

| Event | When | Wind | Seconds |
|-|-|-|-|
| `started` | The server starts | | |
| `gust` | A gust ends work, even if it also reveals a gap | its speed | |
| `gap` | Missing samples, a sleep or a jump in the date end work | | |
| `resumed` | A hold ends | the hold's peak | the hold's length |
| `ended` | The server shuts down, or its socket fails | the peak, if in a hold | the length, if in a hold |

- The peak is the strongest sample that arrived during the hold, late or not, and is empty if none came. The length is rounded down, and leaves out jumps in the date and time asleep.
- If the record can't be opened within 5 seconds, or is the state file, the server exits with 1 before any beacon.
- Later, a line that can't be written is dropped, and that's logged at most once a minute. On a stalled disk, lines wait their turn. Crews are told on time either way.
- While another program has a lock (`flock`) on the record, lines wait for it. A server that's ending waits a quarter of a second more, and then adds them all in spite of the lock. So a program that keeps its lock may see the record grow, and shouldn't write an older copy over it.
- A crash leaves no `ended`, and may lose or cut off the lines that were being written. The next run begins on a new line.

## Timing
- The server says stop after **3 seconds** without a sample, or as soon as it sees that one was lost.
- A listener shows stop after **3 seconds** without a new beacon. Each notices within a tenth of a second.
- Those 3 seconds are measured by the date too, so time asleep counts as silence, and so does a jump in the date.
- A calm sample or a resume only counts if it's dated within **2 seconds** of its receiver's clock. A gust or a stop counts however late it is.
- A listener goes on showing stop for **5 seconds** after a stop beacon, and after beacons that were missing or out of date come back. A resume that was already on its way is out of date by then.
- A send that stalls is given up after a tenth of a second. Each destination has its own socket, so that's all that it can delay a stop for the others.

## Messages
Each datagram is one message, followed by its 32-byte HMAC-SHA-256 under `WIND_KEY`. Numbers are big-endian, and a date is a signed count of microseconds since 1970 in UTC.

| Message | Fields, with their sizes in bytes |
|-|-|
| Sample | `WHS1` (4), number (8), date taken (8), speed in hundredths (4) |
| Beacon | `WHB2` (4), run (8), number (8), date sent (8), verdict (1), wind in hundredths (4), seconds left (2) |
| Older beacon | `WHB1` (4), run (8), number (8), date sent (8), verdict (1) |

A sample's number rises by one with each measurement that isn't skipped by `--thin`, and a sample may be sent more than once. Beacons are ordered by run, and then by number. Verdict 4 is resume. The others are stops: 1 for missing samples, 2 for wind that's too strong, 5 for wind that isn't calm yet, and 3 while the ten minutes are counted.

A beacon ends after the last figure that it has. So it's 29 bytes for verdict 1, which has none, 35 for verdict 3, whose seconds left run from 600 to 1, and 33 for the others. A listener also follows older beacons, which have verdicts 1 to 4, and shows them without figures. An older listener shows `STOP: no beacons` for this server, so upgrade the listeners first.

## What's proved, and what's tested
Proved of the server's decision (src/monitor.stet), for any samples at any times:
- A sample at or above the stop speed gives a stop at once, and no resume for ten minutes.
- Work only resumes on ten minutes of calm samples, by both the server's clock and the anemometer's. They all arrived since the server started, each within 2 seconds of its date, with no number skipped and no more than 3 seconds between any two.
- It only goes on saying resume while samples keep coming on time with none skipped, and the latest arrived in the last 3 seconds.
- If the date has moved over 3 seconds since the latest sample arrived, as after a sleep, it says stop and the ten minutes begin again.
- While samples come on time and in order, and neither machine's date jumps, work goes on below the stop speed, and resumes as soon as the calm has lasted ten minutes. An extra copy of a calm sample does no harm, however late. But a sample that only arrives after the next one has left a gap.
- After any gap, the next calm sample that's new and on time begins the ten minutes.

Proved of the listener's decision (src/listener/follower.stet), for any beacons in any order:
- It shows stop at startup, on any stop beacon, and when no new resume has arrived for 3 seconds.
- It shows stop if the date has moved over 3 seconds since the latest resume arrived, as after a sleep.
- It shows no resume for 5 seconds after it hears a stop, or after the first good beacon that follows startup or a silence. So one resume by itself never starts work.
- It only shows a resume that's ordered after every stop it has heard, whatever the clocks say.
- A resume that's repeated, overtaken or dated over 2 seconds away neither leads to work nor keeps it going.
- Once those 5 seconds are up, it shows the next resume that's fresh and newer than all it has heard. Only a stop beacon, a silence or such a jump in the date ends that resume, or starts the 5 seconds again.

Proved of the figures:
- The time left credits no more calm than has been counted by both clocks, and is under a second too long. Short of a gap, neither the wait for the next sample nor a late or repeated calm one changes a figure.
- When a sample above the calm speed stops work or keeps it stopped, it gives the reason and the wind. While work goes on or calm is counted, the wind is that of the last sample that counted.
- A listener shows a stop's figures unless its beacon is dated over 2 seconds away, or a newer one has been heard. It shows a resume's figures, and a resume that it ignores changes none.
- A change of figures alone never sends a beacon early.

Proved of the record's entries (src/holds.stet), for any verdicts:
- There's one when work stops, one when it resumes, and none in between.
- A hold's peak is the strongest of its samples, including those that began and ended it. Its length leaves out jumps in the date, and is rounded down.
- While the server runs, it queues the entry for each stop and resume that it announces, before it receives anything more. The loop that decides never touches a file.

Proved of the meter (src/meter), for any lines at any times:
- A speed is only skipped with `--thin`, and then only within a second of a sample that's at least as strong, with no unreadable line since. So thinning hides no gust and no break in the calm, provided that some copy of that sample arrives.
- The rule for `--thin` lets through at most one speed a second, unless the wind rises or a line is unreadable. That the meter applies it to every speed is only tested.
- A skipped speed uses up no sample number, and every other line uses one. A speed that isn't skipped is sent twice, under that number, before the next line is taken.
- A skipped speed sends the last sample once more, unchanged, if the meter has sent nothing for 0.05 seconds. Otherwise it sends nothing.

Proved of the code around those decisions:
- The server and the listener each decide on a message before they take the next, and neither starts its memory afresh while it runs. The server decides by the speeds in its options.
- The server only sends a resume if that's its latest decision. A changed verdict always gives a beacon, with a higher number, which is sent before anything more is received.
- When the server shuts down or its socket fails, the last beacon that it sends is a stop. One that's killed or loses power sends none, and listeners stop for the silence.
- The listener only shows a resume if that's its latest decision, and its other lines say stop. Whenever it waits for a beacon, the last line that it gave to be printed has the words of its latest decision.
- Receiving only fails if the socket is closed or broken, and not if it's refused. It returns nothing that the signature check hasn't passed.
- Both messages read back as they were written. No message can crash a decoder or a decision.
- A new run's number is above the one that was read from the state file.

In all of these, "sent" and "shown" mean handed to the code that sends or prints. A send can still fail, and a datagram or a line can be lost.

Checked at run time: that the steady clock, which ignores jumps in the date, never goes back, on every decision, and that the calm speed is below the stop speed, at startup.

Only tested:
- Reading the clocks, and printing a line.
- That the server and the listener leave out no figures, how those are printed, and that a change in them prints no line early.
- That `started` and `ended` are queued, and that each entry reaches the record once and in order, on a line of its own.
- That the task which writes the record holds up no beacon, on a disk that's full, broken or stalled, or behind a lock. That no lock costs a line at shutdown.
- That every destination is sent the signed beacon even while others stall, and that neither a send nor a receive waits much over a tenth of a second.
- That each signal which can be caught ends the server and the listener, and doesn't cancel the server's last stop. That the listener prints one then, and when it fails.
- That the server saves and uses its run's number, so that runs rise through crashes and power cuts.
- The signature check itself, and that a message which passes it is handed on.
- How the meter splits its input into lines, which is compared with a plain model.
- How the meter reads a line as a speed, that it never rounds one down by more than a float's precision, and what it logs.

The rules take the time as an argument, and the programs run unchanged on a simulated clock and network. test/real_sockets.py tries the built programs with a real broadcast, floods, a log that nobody reads, a terminal in place of a serial port and two million lines to thin, test/signals.py sends them real signals, and slow/ten_minutes.sh waits out the real ten minutes. Stalled and refused sockets and failing disks are only simulated, no real serial port was tried, and a sleep is only tried as a jump in the date.

Three things rest on assumptions. A log that goes to a file on a stalled disk can still hold up the server, so send it to a pipe. A listener can't order a resume against a stop that it never heard, so there it relies on the dates: it can show resume for up to 5 seconds after that stop, plus however far its clock is behind the server's. And the signatures use a library that no cryptographer has reviewed.
