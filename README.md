# Sensor source broker

Several sensors publish one measurement, such as a vessel's heading, over UDP. The broker sets aside those that go silent, freeze or stray, and sends the best survivor's readings to every display over TCP, announcing each change of source.

Build it with `stet release`, and start it:

    out/main --config demo/vessel.json --sensors 127.0.0.1:7001 --subscribers 127.0.0.1:7002

In a second terminal (bash), be a display:

    exec 3<>/dev/tcp/127.0.0.1/7002; echo subscribe heading >&3; cat <&3

In a third, play a minute of three gyros that fail in turn, or send one report yourself:

    python3 demo/gyros.py
    echo 'heading gyro1 1 1000 1 359.5' > /dev/udp/127.0.0.1/7001

There's no sign-in, so keep both ports on a network that you trust. The broker saves nothing. It stops on SIGTERM, and exits with 2 for a bad option or config.

## Config
The file lists the measurements, as [demo/vessel.json](demo/vessel.json) does. Sensors needn't be listed.

| Field | Meaning | Default |
|-|-|-|
| `name` | 1 to 64 letters, digits, `.`, `_` or `-`, not beginning with `-`. A sensor's name is the same | |
| `scale` | `linear`, or `compass` for degrees from 0 to 360 that are compared across north | |
| `tolerance` | How far apart two values may be and still agree. Allow for the change between two reports | |
| `movement` | How much a value has to change to have moved. Set it above the sensors' noise and resolution | |
| `freeze_after_ms` | How long a sensor may hold still while the others move. Set it above the longest interval | 5000 |
| `stray_after_ms` | How long a sensor may be outvoted. Set it above the longest interval | 2000 |
| `probation_ms` | How long a recovered sensor has to behave | 10000 |
| `backlog` | How many lines a display may fall behind, from 128 to 16384 | 4096 |

## Publishing
A report is one datagram:

    MEASUREMENT SENSOR RANK INTERVAL_MS SEQUENCE VALUE

- `RANK` is from 1, the best, to 1,000,000. `INTERVAL_MS`, from 1 to 600,000, is how soon the sensor promises to report again.
- `SEQUENCE` goes up with each report, so that a repeated or overtaken datagram is ignored. It may start again once the sensor is silent.
- `VALUE` is within ±1,000,000,000, and is rounded to six places.

There's no reply. A datagram that's ignored is logged with the reason, up to about one a second.

## Subscribing
A display sends `subscribe MEASUREMENT` for each one that it wants, and keeps its side of the connection open. It gets these lines, in which `-` means no sensor:

| Line | Meaning |
|-|-|
| `following MEASUREMENT POSITION SOURCE` | The reply. A `sensor` line for each known sensor follows, with the same position |
| `sensor MEASUREMENT POSITION SENSOR STANDING VERDICT` | A sensor's standing or verdict has changed |
| `switch MEASUREMENT POSITION PREVIOUS NEXT` | The source has changed |
| `reading MEASUREMENT POSITION SENSOR VALUE VERDICT` | A reading from the source |
| `forgotten MEASUREMENT POSITION SENSOR` | A measurement holds 32 sensors, and the one silent longest has made room for a new one |
| `heartbeat` | Sent each second |
| `error REASON` | `unknown-measurement` or `already-subscribed`, or else `bad-command`, `too-slow` or `full`, which close the connection |

After the reply, each of a measurement's lines has the next position, and is the same for every display.

## How sensors are judged
Every sensor that's neither silent nor frozen votes with its latest value, and gets a verdict:

| Verdict | Meaning |
|-|-|
| `agreed` | More than half of the voters, counting itself, are within the tolerance of it |
| `outvoted` | It has no such majority, but another sensor has. Its readings aren't forwarded |
| `disputed` | No sensor has a majority, as when two disagree and there's no third |
| `unchecked` | It's the only voter, or it doesn't vote |

| Standing | Meaning |
|-|-|
| `silent` | It has been quiet for more than three of its intervals. Its next report ends that |
| `frozen` | It repeated exactly one value for `freeze_after_ms`, while most of the others kept moving. A new value ends that |
| `stray` | It was outvoted for `stray_after_ms`. Agreeing with a majority ends that |
| `probation` | Its fault has ended, or it joined late. A fault, being outvoted or a dispute with a trusted sensor starts the time again |
| `trusted` | It may be the source |

The source is the trusted sensor with the best rank. NOTES.md has the finer rules.

## What's proved, and what's tested
Proved, for every input:
- Two headings are compared by the shorter turn between them, wherever north lies.
- A vote of two values marks both as disputed if they're further apart than the tolerance, and both as agreed otherwise.
- If most values in a vote are within half the tolerance of the truth, those are agreed, and any that's off by more than one and a half tolerances is outvoted.
- In the events that a measurement's sensors produce, every reading comes from the source that was last announced.
- The source is trusted, and no trusted sensor with a better rank is passed over unless it's outvoted.
- A reading is forwarded exactly when its accepted report comes from the source and isn't outvoted, and its value isn't changed. That sensor is never one that has been found silent, frozen or stray.
- A sensor that's set aside is trusted again only after a whole probation, which a fault or an outvoted value starts again.

Only tested:
- Which sensors vote, finding that a sensor is frozen or stray, and admitting new sensors. These have examples, and generated voyages that an independent display checks.
- Parsing, and turning events into lines.
- That all displays get the same lines in order, including ones that join during a switch, and that a stalled one is cut off without a gap. These run on a simulated network, and on real sockets with 200 displays and 32 sensors.

## Source files
`panel` chooses one measurement's source, using `sensor`, `vote` and `motion`, and none of those does any I/O. `stream` numbers the resulting events. `publishers` and `subscribers` serve the two ports, and share them through `state`.
