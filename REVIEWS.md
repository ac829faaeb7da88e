# Reviews

## 2027-01-07, after offsets (7a1b7eb)
I read the code and its claims, and drove the built broker over real sockets. These went right:
- Odd numbers, datagrams, commands, configs and offsets. Orders files that were empty, cut short, repeated a key or were reached through a link (but see bug 4).
- Five operators giving 40,000 orders during 85,000 reports from 40 sensors, with displays joining throughout, and then a SIGKILL. Every display got the same lines, and the orders file agreed with the broker.
- Turns across north, bursts, a second broker on the same port, 1,000 measurements of 32 sensors, and 1.2 million reports with no growth in memory.

### Bugs, worst first
Each uses the demo's config. Sensors a to e have ranks 1 to 5, and report every 100 ms with an interval of 100, unless it says otherwise.

**1. A slow display falls far more than `backlog` lines behind, and shows an old heading with no warning.**
- Input: give heading `"backlog": 128`. a reports 50 times a second with an interval of 1000, gaining 0.02° each time. A display with default socket settings reads 10 lines a second, for 90 s.
- Right: it gets `error too-slow` and is closed. README.md says that `backlog` is "how many lines a display may fall behind", and rule 1 in NOTES.md that one that can't keep up is disconnected. Lines carry no time, so a display can't tell that they're old.
- Seen: it was showing position 882 and 17.58°, while another display had 4502 and 89.98°. That's 3,620 lines and 72 s behind, and it was never cut off. A display that read nothing during 200,000 quick reports still got about 10,000 old lines before `error too-slow`, whether `backlog` was 128 or 4096.

**2. A good sensor is found frozen because it was silent while the others moved.**
- Input: a, b and c report a tension of 0. a is quiet from 0.5 s to 8.5 s. From 1 s to 8 s, b and c rise by 10 a report to 350, and fall back to 0. From 8.5 s all three report 0.
- Right: a starts a probation at 8.5 s, and is the source again at 18.5 s. README.md's `frozen` is for a sensor that repeated a value for `freeze_after_ms` *while* the others kept moving. a reported nothing while they moved, and every value that it gave was true.
- Seen: its first report back brought `sensor tension 91 a frozen unchecked`. At 25 s it was still frozen, with the same value as b and c. It can't be the source or vote until the tension changes or it's restored.

**3. A withheld reading is forwarded as `agreed` just because sensors that outvoted it went silent.**
- Input: five depth sensors report 50. a and b promise an interval of 2000, and each reports only once more: b 100 at 0.5 s, and a 100 at 1 s, which is outvoted and withheld. d and e stop at 1 s. c goes on reporting 50.
- Right: that reading isn't forwarded. NOTES.md says that a withheld reading never is "just because the sensors that outvoted it have fallen out or gone silent", and every report since a's has contradicted it.
- Seen: d and e were silent at 1.35 s, and c's next report of 50 brought `reading depth 16 a 100 agreed`. The same happens if c, d and e all stop and b keeps reporting 100.
- README.md's proved rule ("at the first report that leaves it agreed") and the test "an excluded sensor's report doesn't release a withheld reading" both expect such a release. So either those or the line in NOTES.md has to change.

**4. Exclusions are dropped without a word if the orders file is a link into a folder that's missing.**
- Input: `--orders o.json`, which is a link to `disk/o.json`. a reports, and `exclude depth a` gets `ok`. Stop the broker, move `disk` away as if it weren't mounted, and start it again. a reports.
- Right: it exits with 2, as it does for `--orders disk/o.json`. README.md says that the file's folder has to exist, and rule 10 that an exclusion lasts through a restart.
- Seen: it started, logged nothing, and sent `switch depth 2 - a` and a's reading.

### For the owner to decide
README.md or NOTES.md allows each of these, but each could hurt. I saw them all.
- **A slow sensor that dies blanks the displays, though good ones are reporting.** The source promised 5 s and died, and b and c then moved from 50 to 60. Displays got no reading for 14 s, and no switch until then. Two dead backups that promised 5 s did the same to a good source, for 13 s. That wait can be three intervals, so up to half an hour.
- **One forged datagram does that on purpose.** After `depth a 1 600000 18446744073709551615 50`, a's real reports were ignored. It stayed the source, and no reading came in the 19 s that I watched. Two made-up sensors that agree also take over from a lone good one.
- **A wild sensor takes over from a steady one.** With a at 50 and b jumping between 100 and 900, a was frozen after 5 s, and the displays got b's values, marked `disputed`. If the sensor that moved then dies, the frozen one isn't taken back, and there's no source.
- **A stuck sensor whose last digit flickers is never frozen.** With one other sensor, which moved away, the displays stayed on the stuck one, marked `disputed`.
- **A network outage of half a second leaves no source for 10 s,** if every sensor promises 100 ms.
- **A restart trusts a stray sensor again.** One that read 90 for 50 was the source at once, and its first reading was forwarded as `unchecked`.
- **A flood on one measurement silences the others.** 190,000 depth reports a second left heading with no source.

## 2027-01-07, a second look (3b3e1a2)
The code is as it was for the review above, so I left its findings alone. I looked at what happens when the set of voters changes, and at slow disks and crowded ports, on the built broker. These went right:
- Commands that were cut short, overlong, ended in CRLF or paused halfway for 70 s, HTTP on both TCP ports, and control characters in a logged datagram.
- 5,000 displays, 20 displays of 1,000 measurements each, 50 callers flooding either TCP port, 32 sensors at 100 reports a second, and a burst of 250 reports with a `backlog` of 128.
- Orders with both TCP ports full and 128 open files, with each `fsync` taking 2 s, and with a SIGTERM during the save.

### Bugs, worst first
Each uses the demo's config. Sensors a, b and c have ranks 1 to 3, and report in that order every 100 ms with an interval of 100, unless it says otherwise.

**5. Four lost datagrams get two good, steady sensors frozen, and the displays follow the faulty third.**
- Input: a and b report a depth of 50. So does c, except for one 90 every 3 s from 1.5 s. b's four reports from 10 s to 10.3 s are lost.
- Right: b is silent and then serves a probation, and a stays the source, as it does when nothing is lost. NOTES.md says that "two still sensors aren't frozen when only a third moves". README.md's `frozen` needs most of the others to have kept moving for 5 s, and for all of that time but an instant, only one of a's two others was moving.
- Seen: at 10.2 s, b's silence brought `a frozen` and `switch depth 122 a c`, and b was frozen too when it came back at 10.4 s. Each of c's spikes was then forwarded, as `reading depth 130 c 90 disputed`, though both other sensors said 50. They were still frozen at 30 s. If c instead alternates between 50 and 50.3, they're frozen in the same way, with no warning.

**6. A stray sensor's movement freezes the last good sensor, as soon as the stray one agrees with it once.**
- Input: a always reports a depth of 50, and so does b until it dies at 6 s. c reports 50 until 1 s, and then 110, gaining 1 each time, so it's stray at 3 s. At 12 s c is repaired, and reports 50 from then on.
- Right: a stays the source while c serves a probation, as it does if c's wrong value is a constant 100. NOTES.md says that a stray sensor's movement counts "not toward a freeze", and c has only moved for 2 s while it wasn't stray.
- Seen: at 12 s, `a frozen` and `switch depth 136 a -`. The displays had no source for 10 s while both sensors said 50, and a was still frozen at 30 s. It's worse if c reports 50 just that once and goes on climbing: it became the source at 22 s, with `reading depth 141 c 320 disputed`.

**7. One order on a slow disk leaves other measurements with no source for 10 s.**
- Input: the disk takes 400 ms over a rename, as a busy card or a network folder may. I ran the broker under `strace -f --seccomp-bpf -e trace=rename,renameat,renameat2 -e inject=rename,renameat,renameat2:delay_enter=400000`. a, b and c report a heading of 50 without a gap. a has reported a depth, and at 1 s an operator sends `exclude depth a`.
- Right: only the `ok` is late, as it is when `fsync` is slow. The gyros kept their promises, and the order was for depth. NOTES.md allows that a gap in reading datagrams costs a probation, but this gap is the broker's own.
- Seen: at 1.4 s all three gyros were silent, with `switch heading 20 a -`, and there was no heading until 11.5 s. Slow opening of files silenced them too.

**8. One good reading a second can save a source that's wrong nine times in ten.**
- Input: b and c report a depth of 50 on each second, with an interval of 1000. a reports 50 on each second, just before them. From 1 s, its other nine reports in each second are 90.
- Right: a is stray at about 3.4 s, as it is if its good reading comes on the half second. NOTES.md says that "an occasional good reading doesn't save a sensor".
- Seen: after 60 s, 53 of them outvoted, a was still trusted and the source. No 90 was forwarded, and it takes sensors that are in step, so the harm is small.

### For the owner to decide
The documents allow each of these, or don't say, but each could hurt. I saw them all.
- **The warning on a stuck pair ends 5 s after the turn does.** a and b stuck at 12°, and c followed the vessel to 40°. From then on the displays got `12 agreed`, which is 28° wrong, with c shown as stray.
- **After an outage, there may be no source for as long as the value keeps stepping.** Three truthful depth sensors saw a step of 5 every 2 s, and took turns to see it first. That did no harm until an outage of half a second. Then each step started two of the probations again, and there was no source in the 55 s that I watched.
- **After an outage, a dispute is won by whichever sensor comes back first.** a (50) was the source, in dispute with b (90). b came back 100 ms sooner and became the source. a was still on probation at 40 s, and `prefer depth a` got `ok` and had no effect.
- **Two bad samples are enough to freeze the only other sensor.** a and b reported 50, but b gave one 90 at 1 s and one at 6 s. a was frozen at 6.1 s and stayed so, and b became the source.
- **A source that reboots quickly blanks the displays.** a promised 5 s, and was back in 2 s with a lower sequence number. Its reports were ignored while it stayed the source, so no reading came for 15 s, though b and c were reporting.
- **A script that doesn't wait for its replies loses orders.** Three `exclude` lines sent by `printf … > /dev/tcp/…` excluded only the first two sensors, and nothing was logged.
- **Two brokers that are given one orders file erase each other's orders.** Each answered `ok` to an exclusion, for different measurements. The file kept only the later one, and after a restart the other sensor was the source.
