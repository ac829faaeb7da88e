# Sensor source broker

Several sensors publish one measurement, such as a vessel's heading, over UDP. The broker sets aside those that go silent, freeze or stray, and sends the best survivor's readings to every display over TCP, announcing each change of source.

Build it with `stet release`, and start it:

    out/main --config demo/vessel.json --sensors 127.0.0.1:7001 --subscribers 127.0.0.1:7002

In a second terminal (bash), be a display:

    exec 3<>/dev/tcp/127.0.0.1/7002; echo subscribe heading >&3; cat <&3

In a third, play a minute of three gyros that fail in turn, or send one report yourself:

    python3 demo/gyros.py
    echo 'heading gyro1 1 1000 1 359.5' > /dev/udp/127.0.0.1/7001

The broker saves nothing but an operator's [orders](#giving-orders). It stops on SIGTERM, and exits with 2 for a bad option, config or orders file, and with 1 if it can't open a port.

## Config
The file lists the measurements, as [demo/vessel.json](demo/vessel.json) does. Sensors needn't be listed.

| Field | Meaning | Default |
|-|-|-|
| `name` | 1 to 64 letters, digits, `.`, `_` or `-`, not beginning with `-`. A sensor's name is the same | |
| `scale` | `linear`, or `compass` for degrees from 0 to 360 that are compared across north | |
| `tolerance` | How far apart two values may be and still agree. Allow for the change between two reports | |
| `movement` | How much a value has to change to have moved. Set it above the sensors' noise and resolution | |
| `freeze_after_ms` | How long a sensor may hold still while the others move. Set it above the longest interval | 5000 |
| `stray_after_ms` | How long a sensor may be outvoted. Set it above the longest interval | 2000 |
| `probation_ms` | How long a recovered sensor has to behave | 10000 |
| `backlog` | How many lines may wait in the broker for a display, from 128 to 16384. The network holds more, so a slow display can be thousands of lines behind, with no warning, before it's cut off | 4096 |
| `offsets` | What to add to each named sensor's values, as described below | `{}` |

### Correcting a sensor for how it's mounted
A sensor's offset is *added* to each value that it reports for that measurement. So give **the true value minus what the sensor reports**: negative for a sensor that reads high, and positive for one that reads low. Here gyro2 reports 92.5° and gyro3 89.6° when the heading is 90°, and the sounder is mounted 4.2 m lower than the point that depths are measured from, so it reports 95.8 for 100:

    {"measurements": [
      {"name": "heading", "scale": "compass", "tolerance": 2, "movement": 0.2,
       "offsets": {"gyro2": -2.5, "gyro3": 0.4}},
      {"name": "depth", "scale": "linear", "tolerance": 1.5, "movement": 0.2,
       "offsets": {"sounder": 4.2}}
    ]}

- The corrected value is the one that's judged, forwarded and given by `show`, also while the sensor is excluded. A heading goes on round north, so 359 with an offset of 2.5 is 1.5.
- An offset has six places at most, and is within ±1,000,000,000. A bad offset or name stops the broker, with its line in the file. Offsets are read at the start, so restart the broker to change one.
- A sensor that isn't listed isn't corrected. Listing one doesn't make it known, and a misspelled name has no effect, so check the values with `show`.
- A sensor with a wrong offset is judged like any other that's wrong.

## Publishing
A report is one datagram:

    MEASUREMENT SENSOR RANK INTERVAL_MS SEQUENCE VALUE

- `RANK` is from 1, the best, to 1,000,000. `INTERVAL_MS`, from 1 to 600,000, is how soon the sensor promises to report again.
- `SEQUENCE` goes up with each report, so that a repeated or overtaken datagram is ignored. It may start again once the sensor is silent.
- `VALUE` is within ±1,000,000,000, or from 0 to 360 on a compass, and is rounded to six places. That's before any offset is added, and a linear value has to be within ±1,000,000,000 afterward too.

On a network that drops datagrams, have each sensor promise a longer interval than it really reports at. A gap of more than three promised intervals makes it silent, and costs it a probation. If every sensor promises 100 ms, an outage of half a second leaves the displays with no source for `probation_ms`.

There's no reply. A datagram that's ignored is logged with the reason, up to about one a second.

## Subscribing
A display sends `subscribe MEASUREMENT` for each one that it wants, and keeps its side of the connection open. It gets these lines, in which `-` means no sensor:

| Line | Meaning |
|-|-|
| `following MEASUREMENT POSITION SOURCE` | The reply. A `sensor` line for each known sensor follows, with the same position |
| `sensor MEASUREMENT POSITION SENSOR STANDING VERDICT` | A sensor's standing, or the verdict that's shown for it, has changed |
| `switch MEASUREMENT POSITION PREVIOUS NEXT` | The source has changed |
| `reading MEASUREMENT POSITION SENSOR VALUE VERDICT` | A reading from the source |
| `forgotten MEASUREMENT POSITION SENSOR` | A measurement holds 32 sensors, and the one silent longest has made room for a new one |
| `heartbeat` | Sent each second |
| `error REASON` | `unknown-measurement` or `already-subscribed`, or else `bad-command`, `too-slow` or `full`, which close the connection |

After the reply, each of a measurement's lines has the next position, and is the same for every display.

## Giving orders
With `--control HOST:PORT` and `--orders FILE`, which only go together, operators can connect over TCP, several at once. Each command is a line, and gets its reply in turn. Wait for the replies, since commands may be dropped once their connection is closed. Displays can't give them.

| Command | Effect |
|-|-|
| `exclude MEASUREMENT SENSOR` | Takes the sensor out of service, even if it's the last. It's shown as `excluded unchecked`, doesn't vote, freezes nobody and causes no warning. Its reports are still taken, for `show`. It keeps its place among the 32, and is never forgotten |
| `restore MEASUREMENT SENSOR` | Ends an exclusion, a freeze and being stray. The sensor's earlier stillness, movement and time outvoted no longer count. It votes at once and starts a whole probation, or if it's silent, does so at its next report. For a sensor that has none of those three, nothing changes |
| `prefer MEASUREMENT SENSOR` | Ranks the sensor ahead of all others, in place of any earlier preference. Every other rule for choosing the source still applies, so the preference waits while the sensor is set aside, excluded or forgotten |
| `prefer MEASUREMENT -` | Ends the preference |
| `show MEASUREMENT` | Gives the lines below, as of one moment |

All but `show` are *orders*, and are answered `ok`, even if they change nothing. Displays get the effect at once, as `sensor` and `switch` lines.

    showing MEASUREMENT SOURCE PREFERRED COUNT
    latest SENSOR STANDING VERDICT RANK VALUE AGE_MS

There's a `latest` line for each of the COUNT known sensors, sorted by the bytes of its name. The standing and verdict are those that displays are shown, and the rest is from its latest accepted report. `-` means none.

A failure changes nothing. It's `error unknown-measurement`, `error unknown-sensor` for a name that `show` doesn't list, or `error not-saved`, whose reason is logged. Any other line gets `error bad-command`, and the connection is closed. Operators and displays share the process's open files, so fewer displays fit beside a control port, and an operator who doesn't fit gets `error full`.

Exclusions and preferences are saved in the orders file before `ok` is sent, and survive a restart, which forgives everything else. A slow disk only delays orders, and sensors are judged and forwarded as usual meanwhile. An excluded sensor is then known from the start. The file is JSON, such as `{"orders":{"depth":{"excluded":["a"],"preferred":"c"}}}`, and is read at the start, so only edit it while the broker is stopped, and give each broker its own. A missing file means no orders, but its folder has to exist. A link to the file is followed. One that leads nowhere stops the broker, whether the file or its folder is missing, since either may be a disk that isn't mounted. So before you first use a link, create the file with `{"orders":{}}`. Orders for a measurement that the config no longer lists are kept for when it does again.

### An example: two gyros stick together
Start the broker with a control port, and in a second terminal play three gyros in a turn:

    out/main --config demo/vessel.json --sensors 127.0.0.1:7001 --subscribers 127.0.0.1:7002 \
      --control 127.0.0.1:7003 --orders orders.json
    python3 demo/stuck_pair.py

a and b stick at 352° after 2 s, and outvote c, which follows the turn and is stray at 6.1 s. From 7.2 s the displays' 352° is marked `disputed`. In a third terminal (bash), be the operator:

    exec 3<>/dev/tcp/127.0.0.1/7003; cat <&3 &
    echo show heading >&3

    showing heading a - 3
    latest a trusted disputed 1 352 50
    latest b trusted disputed 2 352 50
    latest c stray outvoted 3 357.9 50

You know that the vessel is turning, and another `show` has only c moving. So:
1. `echo exclude heading a >&3`. The source is now b, which is `trusted disputed`, and c is `stray disputed`.
2. `echo exclude heading b >&3`. There's no source. c is `stray unchecked`, and would stay so, with no majority left to agree with.
3. `echo restore heading c >&3`. c is `probation unchecked`. Ten seconds later it's trusted, and the displays follow it.

Exclude the pair before you restore c, or they'll make it stray again. Once a and b are repaired, check their values with `show`, and `restore` each. They stay excluded until then, even across a restart, so delete orders.json to play this again.

## How sensors are judged
Every sensor that isn't silent, frozen or excluded votes with its latest value, and gets a verdict:

| Verdict | Meaning |
|-|-|
| `agreed` | More than half of the voters, counting itself, are within the tolerance of it |
| `outvoted` | It has no such majority, but another sensor has. Its readings are withheld. The source's latest is forwarded late if it comes to be agreed, even if that's only because other sensors have gone silent |
| `disputed` | No sensor has a majority, as when two disagree and there's no third |
| `unchecked` | It's the only voter, or it doesn't vote |

When no voter has a majority, there's a *recount* among the voters that aren't stray, if there are at least two. If one of those then has a majority, the recount gives every verdict: a voter, stray or not, is `agreed` if more than half of those counted are within the tolerance of it, and is otherwise `outvoted`. If the recount has no majority either, all are `disputed`.

A *warning* shows a sensor as `disputed` in place of its verdict, on `sensor` and `reading` lines and in a late display's summary. It changes only that word, and every other rule goes by the verdict.
- When there's just one voter, each frozen sensor that isn't silent or excluded and is further than the tolerance from it has a warning. While there's any such sensor, so has the voter.
- The agreed sensors have a warning for as long as every one of them has repeated exactly one value for `freeze_after_ms` while one outvoted sensor, stray or not, kept moving and is moving still. They may have stuck together. The reports can't tell that from two steady sensors and a wild one, so those get this warning too.

| Standing | Meaning |
|-|-|
| `silent` | It has been quiet for more than three of its intervals. Its next report ends that |
| `frozen` | It repeated exactly one value for `freeze_after_ms`, while most of the others that counted at the time kept moving. A sensor counts unless it's silent, frozen, stray or excluded. The same value before and after a silence counts as repeated throughout. A new value ends that, and so does `restore` |
| `stray` | It was outvoted for `stray_after_ms`, and it and the majority have each reported since they began to differ. Agreeing with a majority ends that, and so does `restore` |
| `excluded` | The operator has taken it out of service. This is shown in place of any other standing |
| `probation` | Its fault has ended, it has been restored, or it joined late. A fault starts the time again, and so does being outvoted or disputed while any sensor is trusted. While none is, being outvoted only stops the clock |
| `trusted` | It may be the source |

The source is the trusted sensor with the best rank, and a preferred sensor ranks first. When there's no majority, its readings are still forwarded, marked `disputed`. When no sensor is trusted, displays are told that there's no source. [NOTES.md](NOTES.md) has the finer rules.

## Limits
- **There's no sign-in,** so keep every port on a network that you trust. Anyone who can reach them may publish, subscribe and give orders. One forged datagram can shut a sensor out for half an hour, and a flood of reports for one measurement can silence the others.
- **A measurement holds 32 sensors.** A 33rd is ignored unless one of them is shown as `silent`, and can be forgotten.
- **A slow sensor can hold up the readings.** One that has died still votes with its last value for three of its intervals, and isn't found stray for it. A source that restarts with a lower sequence number is ignored for as long.
- **The majority wins even when it's wrong.** Two sensors that stick together get a good third found stray, and their warning only lasts while the third keeps moving.
- **A wild sensor can freeze a steady one** if there's no third. The displays are then switched to the wild one, with a warning while the two disagree.
- **Some faults are missed.** A stuck sensor isn't found frozen if its last digit flickers, or if the others drift by less than `movement` in `freeze_after_ms`, so it only shows up as stray or disputed. A wrong sensor isn't found stray if it gives a good value just before each report from slower ones, though its wrong readings are withheld.
- **A stray sensor doesn't recover just because the others go quiet.** If it's the last one and has been repaired, `restore` it.
- **A restart forgives every fault and probation.** Only exclusions and preferences are saved.

## What's proved, and what's tested
The proofs hold for every input, within one run of the broker. They begin when a measurement is handed a report or an order, and end at the text that's handed to a display's connection. In what follows:
- A sensor's *value* is its latest one, corrected by its offset.
- A sensor is *live* if it isn't silent, frozen or excluded. So one that has died is live, with its last value, until three of its intervals have passed.
- A *review* judges a measurement's sensors and chooses its source. There's one on a timer, and one before and after each order and accepted report.
- An excluded sensor's report brings no review, so "after each report" leaves those out.

What's said of a report or an order is proved of the whole step in which a measurement takes it, except in a sentence marked †. Such a sentence is proved of the step's main parts, such as its reviews. That the rest of the step doesn't undo it is only tested.

Proved of the stream:
- Each event has one line with the next position, and a line never changes afterward.
- Each time that a display is served, it's sent exactly the lines after its position, and its position moves to the last of them. It's found too slow exactly when more than `backlog` lines are waiting to be handed to its connection. Lines that the network is holding for it don't count, so a slow display can be thousands of lines further behind.
- A display that joins late is told just the source, standings, verdicts and warnings that an early one shows at that position, and reads on from there.
- In a whole stream, every reading comes from the source that was last announced.

Proved of the source and its readings:
- A report is refused exactly when it's off the compass as it was sent, is linear and beyond ±1,000,000,000 once it's corrected, is a repeat or overtaken while its sensor isn't silent, or is from a 33rd sensor while each of the 32 is reporting or excluded. A refusal changes nothing, and any other report is corrected and becomes its sensor's latest.
- After each report, order and review, every verdict is that of a vote among the live sensors' latest values, or of its recount, as described above. A review's recount leaves out just the sensors that were stray when that review began. Headings are compared by the shorter turn, wherever north lies.
- The source is trusted, and no trusted sensor with a better rank is passed over unless it's outvoted. A preferred sensor counts as having the best. A switch never leads to an outvoted sensor, and only leaves a trusted one for a better rank.†
- When stray sensors are all that prevent a majority, no reading that the majority of the rest contradicts is forwarded. That counts any sensor that the same report makes stray.
- Apart from that, the source's reading is forwarded as it arrives, unless it's outvoted. No reading comes from a sensor that's silent, frozen, stray or excluded.
- A withheld reading is forwarded at the first report after which it's agreed, even if that's only because other sensors have gone silent. It's dropped instead if the source reports again or changes, or if an order makes it agreed.† Nothing else is forwarded, and no reading is forwarded twice.†
- While the values of more than half of the live sensors are within half the tolerance of the truth, no forwarded reading is off by more than one and a half tolerances. That says nothing of a majority that's wrong.
- If just two sensors are live and they disagree, both are disputed. A sensor only loses its trust by going silent, freezing, having been outvoted or being excluded.† So one of the two can still be found frozen, if it repeats its value while the other keeps moving.
- After each report, order and review, a sensor is shown with its verdict, or as disputed exactly when it's due a warning, and a reading has the same word. No live sensor is shown as unchecked while one that isn't silent or excluded disagrees with it.
- Giving a warning changes nothing else about a sensor, and all that's proved here of the source, readings and standings goes by the verdicts alone.

Proved of offsets:
- A report that's taken leaves its sensor, excluded or not, with exactly the reported value plus that sensor's own offset. A heading that would be off the compass is brought back onto it by whole turns. No review, order or other sensor's report changes that value, and each reading is its sensor's value. That `show` prints it is only tested.
- A sensor with no offset keeps just the value that it reports, and none of its reports is refused because of an offset.
- A sensor that's off by just what its offset takes away is at no distance from the truth, even across north.

Proved of setting a sensor aside and taking it back:
- Unless it's excluded, it's silent exactly when it has been quiet for more than three intervals or hasn't been heard, and a late report can't hide that.
- A sensor's *witnesses* are the other live sensors that aren't stray. A witness is *moving* for `freeze_after_ms` after each change of more than `movement`, but not after one that it made while it was stray or excluded. Each review notes since when most of a sensor's witnesses have been moving, and starts that again if they aren't.†
- A review finds a sensor frozen exactly when two things hold. Most of its witnesses are moving, and kept moving for `freeze_after_ms` while it repeated one value, where one that has just dropped out may still count against that, as NOTES.md says. And one of them did so after the time that was noted. So it's never frozen less than `freeze_after_ms` after a review at which most of its witnesses weren't moving.† The same value before and after a silence counts as repeated throughout. A new value ends a freeze, and nothing else does unless the sensor is forgotten or restored.† One other sensor's first three reports are never enough to freeze it.
- A review finds an outvoted sensor stray exactly when two things hold. Its time outvoted, less what has worn off, has reached `stray_after_ms`. And both it and an agreed sensor have reported since it last became outvoted. It stays stray until it's agreed, forgotten or restored.†
- After a lapse, a sensor isn't trusted until it reports at least a whole probation later, even if it was forgotten in between. A *lapse* is a review that finds it silent, frozen, stray or excluded. During a probation, so is one that finds it outvoted or disputed while another sensor is trusted.
- Time spent outvoted never counts toward a probation.† Only a lapse, or having just been outvoted when another sensor is trusted, starts the time again.† A sensor that has served it is trusted at its next report that isn't outvoted and doesn't start it again.†
- A newcomer is trusted at once only within a probation of the first report from a sensor in service, and only if the measurement has room. A sensor is only forgotten while it's silent, to make room.

Proved of orders:
- A measurement refuses an order exactly when it names a sensor that isn't known, and that changes nothing. Otherwise it sets just the exclusion or the preference that it names, and the stream gets every change.
- An excluded sensor is never the source, is shown as `excluded unchecked` and is never forgotten. Only `restore` ends that. Its report becomes its latest, changes no other sensor and brings no line.
- Restoring a sensor that's excluded, frozen or stray clears those, with its stillness, movement and time outvoted, and leaves it silent or at the start of a probation.† The rule above on a whole probation holds through any orders.
- An order forwards no reading.
- An order takes effect only after the core that writes the orders file has answered that it's saved, unless it's a `restore` with nothing to save. That core only answers so if the save succeeded. That each answer reaches the right order is only tested. A measurement starts with just the exclusions and the preference that it's given. That the right orders are written to the file, and read back at a restart, is only tested.
- The code that serves the three ports makes no call on a file, so it never waits for the disk itself.

Checked at run time, with a panic: that a measurement's clock doesn't go backward, and that a display's position is within its stream.

Only tested:
- Reading datagrams, commands and the config, and the wording of lines. The proofs share the functions that word them.
- That the config's offsets reach their measurement. Generated offsets and values are followed from the file and the datagram to a display and to `show`, and the built broker is run with 32 sensors and 100,000 offsets.
- That each datagram and order reaches its measurement, that the timer reviews every measurement, and that displays are woken promptly.
- The loop that serves a connection: sending the reply to `subscribe`, heartbeats, timeouts, and closing a display that's too slow. These run on a simulated network, with displays that join at generated points and during a switch, and on real sockets with 200 displays and 32 sensors.
- The control port: reading commands, the replies and `show`, several operators at once, and one who stalls.
- That orders survive a restart, and that one that's refused isn't left in the file, unless the broker logs that it couldn't put the file back. These run with simulated kills, power cuts and disk faults, and the built broker is killed with 32 sensors excluded. Also that a bad orders file, or a link that leads nowhere, stops the broker.
- That a slow or failing save costs no sensor its trust or its probation, and no display a reading. This runs on a simulated disk, and on the built broker with its renames and opens held up, if strace can run.
- That an order drops a withheld reading only if it makes it agreed.
- That a broker that can't open a port says why and exits with 1.
- That a display that doesn't fit is told `error full` and closed, while the others go on. This runs on real sockets, with 128 open files.
- That the sensor that's forgotten is the one that has been silent longest, and which of two equal ranks wins when neither is the source.
- That the rules together find a fault and recover from it. Generated voyages are checked for that by an independent display, with and without orders. The display checks each freeze against who counted at the time, and adds up each probation itself. The voyages also show that truthful sensors are never stray, whichever are late or die around a sudden change, that no stuck heading stays without a warning while one gyro follows a turn, and that two good gyros outvote a wild one beside a stray fourth.

Neither proved nor tested: a port that fails once it's open.

## Source files
`panel` takes one measurement's reports by `roster`, judges its sensors by `judging` and chooses its `source`, using `sensor`, `heard`, `vote`, `motion` and `freeze`, and `warning` then says which sensors are shown as disputed. None of those does any I/O. `rules` has the terms of the claims about them. `stream` numbers the resulting events, and `channel` keeps a panel and its stream in step. `publishers`, `subscribers` and `operators` serve the three ports, and share them through `state`. `orders` says what an order is, `desk` carries one out and has `clerk` save it in the `orders_file` on a core of its own, and `showing` words the reply to `show`.
