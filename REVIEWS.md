# Reviews

## 2027-01-07, after offsets (7a1b7eb)
I read the code and its claims, and drove the built broker over real sockets. These went right:
- Odd numbers, datagrams, commands, configs and offsets. Orders files that were empty, cut short, repeated a key or were reached through a link (but see bug 4).
- Five operators giving 40,000 orders during 85,000 reports from 40 sensors, with displays joining throughout, and then a SIGKILL. Every display got the same lines, and the orders file agreed with the broker.
- Turns across north, bursts, a second broker on the same port, 1,000 measurements of 32 sensors, and 1.2 million reports with no growth in memory.

### Bugs, worst first
Each uses the demo's config. Sensors a to e have ranks 1 to 5, and report every 100 ms with an interval of 100, unless it says otherwise.

**1. A slow display falls far more than `backlog` lines behind, and shows an old heading with no warning.**
- Input: give heading `"backlog": 128`. a reports 50 times a second with an interval of 1000, gaining 0.02° each time. A display with default socket settings reads 10 lines a second, for 90 s.
- Right: it gets `error too-slow` and is closed. README.md says that `backlog` is "how many lines a display may fall behind", and rule 1 in NOTES.md that one that can't keep up is disconnected. Lines carry no time, so a display can't tell that they're old.
- Seen: it was showing position 882 and 17.58°, while another display had 4502 and 89.98°. That's 3,620 lines and 72 s behind, and it was never cut off. A display that read nothing during 200,000 quick reports still got about 10,000 old lines before `error too-slow`, whether `backlog` was 128 or 4096.

**2. A good sensor is found frozen because it was silent while the others moved.**
- Input: a, b and c report a tension of 0. a is quiet from 0.5 s to 8.5 s. From 1 s to 8 s, b and c rise by 10 a report to 350, and fall back to 0. From 8.5 s all three report 0.
- Right: a starts a probation at 8.5 s, and is the source again at 18.5 s. README.md's `frozen` is for a sensor that repeated a value for `freeze_after_ms` *while* the others kept moving. a reported nothing while they moved, and every value that it gave was true.
- Seen: its first report back brought `sensor tension 91 a frozen unchecked`. At 25 s it was still frozen, with the same value as b and c. It can't be the source or vote until the tension changes or it's restored.

**3. A withheld reading is forwarded as `agreed` just because sensors that outvoted it went silent.**
- Input: five depth sensors report 50. a and b promise an interval of 2000, and each reports only once more: b 100 at 0.5 s, and a 100 at 1 s, which is outvoted and withheld. d and e stop at 1 s. c goes on reporting 50.
- Right: that reading isn't forwarded. NOTES.md says that a withheld reading never is "just because the sensors that outvoted it have fallen out or gone silent", and every report since a's has contradicted it.
- Seen: d and e were silent at 1.35 s, and c's next report of 50 brought `reading depth 16 a 100 agreed`. The same happens if c, d and e all stop and b keeps reporting 100.
- README.md's proved rule ("at the first report that leaves it agreed") and the test "an excluded sensor's report doesn't release a withheld reading" both expect such a release. So either those or the line in NOTES.md has to change.

**4. Exclusions are dropped without a word if the orders file is a link into a folder that's missing.**
- Input: `--orders o.json`, which is a link to `disk/o.json`. a reports, and `exclude depth a` gets `ok`. Stop the broker, move `disk` away as if it weren't mounted, and start it again. a reports.
- Right: it exits with 2, as it does for `--orders disk/o.json`. README.md says that the file's folder has to exist, and rule 10 that an exclusion lasts through a restart.
- Seen: it started, logged nothing, and sent `switch depth 2 - a` and a's reading.

### For the owner to decide
README.md or NOTES.md allows each of these, but each could hurt. I saw them all.
- **A slow sensor that dies blanks the displays, though good ones are reporting.** The source promised 5 s and died, and b and c then moved from 50 to 60. Displays got no reading for 14 s, and no switch until then. Two dead backups that promised 5 s did the same to a good source, for 13 s. That wait can be three intervals, so up to half an hour.
- **One forged datagram does that on purpose.** After `depth a 1 600000 18446744073709551615 50`, a's real reports were ignored. It stayed the source, and no reading came in the 19 s that I watched. Two made-up sensors that agree also take over from a lone good one.
- **A wild sensor takes over from a steady one.** With a at 50 and b jumping between 100 and 900, a was frozen after 5 s, and the displays got b's values, marked `disputed`. If the sensor that moved then dies, the frozen one isn't taken back, and there's no source.
- **A stuck sensor whose last digit flickers is never frozen.** With one other sensor, which moved away, the displays stayed on the stuck one, marked `disputed`.
- **A network outage of half a second leaves no source for 10 s,** if every sensor promises 100 ms.
- **A restart trusts a stray sensor again.** One that read 90 for 50 was the source at once, and its first reading was forwarded as `unchecked`.
- **A flood on one measurement silences the others.** 190,000 depth reports a second left heading with no source.
