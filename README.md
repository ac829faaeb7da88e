# Sensor source broker

A pipe laying vessel carries several sensors for each of its heading, depth and pipe tension, and its survey displays should all follow the same one. This broker makes that choice for them. Sensors send it their values over UDP, and it sets aside any that go silent, freeze or stray from the majority. It sends the best survivor's readings to every display over TCP, and announces each change of source.

## Running it
Build the broker, and start it with the demo's config:

    stet build
    tmp/main --config demo/vessel.json --sensors 127.0.0.1:7001 --subscribers 127.0.0.1:7002

Then paste this into a second terminal that runs bash. It subscribes as a display, plays two gyros, and after five seconds prints what the display got. Press Ctrl-C to end it.

    exec 3<>/dev/tcp/127.0.0.1/7002; echo subscribe heading >&3; sleep 1
    echo 'heading gyro1 1 1000 1 359.5' > /dev/udp/127.0.0.1/7001
    echo 'heading gyro2 2 60000 1 0.5' > /dev/udp/127.0.0.1/7001
    sleep 4
    echo 'heading gyro2 2 60000 2 0.7' > /dev/udp/127.0.0.1/7001
    grep -v heartbeat <&3

The display gets these lines:

    following heading 0 -
    sensor heading 1 gyro1 trusted unchecked
    switch heading 2 - gyro1
    reading heading 3 gyro1 359.5 unchecked
    sensor heading 4 gyro1 trusted agreed
    sensor heading 5 gyro2 trusted agreed
    sensor heading 6 gyro1 silent unchecked
    sensor heading 7 gyro2 trusted unchecked
    switch heading 8 gyro1 gyro2
    reading heading 9 gyro2 0.7 unchecked

gyro1 has rank 1, so it becomes the source, and gyro2 agrees with it across north. But gyro1 promised a report every 1000 ms. After three seconds without one it's set aside, and the display is switched to gyro2 before it gets gyro2's next reading. For a longer show, restart the broker and run `python3 demo/gyros.py`, which plays a minute of three gyros that fail in turn.

For real use, build with `stet release`, which runs the proofs and the tests and writes out/main. The broker stops on SIGTERM. It exits with 2 for a bad option, config or orders file, and with 1 if it can't open a port.

## Config
The file lists the measurements, as [demo/vessel.json](demo/vessel.json) does. Sensors needn't be listed.

| Field | Meaning | Default |
|-|-|-|
| `name` | 1 to 64 letters, digits, `.`, `_` or `-`, not beginning with `-`. A sensor's name is the same | |
| `scale` | `linear`, or `compass` for degrees from 0 to 360 that are compared across north | |
| `tolerance` | How far apart two values may be and still agree. Allow for the change between two reports | |
| `movement` | How much a value has to change to have moved. Set it above the sensors' noise and resolution | |
| `freeze_after_ms` | How long a sensor may hold still while the others move. Set it above the longest interval | 5000 |
| `stray_after_ms` | How long a sensor may be outvoted. Set it above the longest interval | 2000 |
| `probation_ms` | How long a recovered sensor has to behave | 10000 |
| `backlog` | How many lines may wait in the broker for a display, from 128 to 16384. The network holds more, so a slow display can be thousands of lines behind, with no warning, before it's cut off | 4096 |
| `offsets` | What to add to each named sensor's values, as described below | `{}` |

### Correcting a sensor for how it's mounted
A sensor's offset is *added* to each value that it reports for that measurement. So give **the true value minus what the sensor reports**: negative for a sensor that reads high, and positive for one that reads low. Here gyro2 reports 92.5° and gyro3 89.6° when the heading is 90°, and the sounder is mounted 4.2 m lower than the point that depths are measured from, so it reports 95.8 for 100:

    {"measurements": [
      {"name": "heading", "scale": "compass", "tolerance": 2, "movement": 0.2,
       "offsets": {"gyro2": -2.5, "gyro3": 0.4}},
      {"name": "depth", "scale": "linear", "tolerance": 1.5, "movement": 0.2,
       "offsets": {"sounder": 4.2}}
    ]}

- The corrected value is the one that's judged, forwarded and given by `show`, also while the sensor is excluded. A heading goes on round north, so 359 with an offset of 2.5 is 1.5.
- An offset has six places at most, and is within ±1,000,000,000. A bad offset or name stops the broker, with its line in the file. Offsets are read at the start, so restart the broker to change one.
- A sensor that isn't listed isn't corrected. Listing one doesn't make it known, and a misspelled name has no effect, so check the values with `show`.
- A sensor with a wrong offset is judged like any other that's wrong.

## Publishing
A report is one datagram:

    MEASUREMENT SENSOR RANK INTERVAL_MS SEQUENCE VALUE

- `RANK` is from 1, the best, to 1,000,000. `INTERVAL_MS`, from 1 to 600,000, is how soon the sensor promises to report again.
- `SEQUENCE` goes up with each report, so that a repeated or overtaken datagram is ignored. It may start again once the sensor is silent.
- `VALUE` is within ±1,000,000,000, or from 0 to 360 on a compass, and is rounded to six places. That's before any offset is added, and a linear value has to be within ±1,000,000,000 afterward too.

On a network that drops datagrams, have each sensor promise a longer interval than it really reports at. A gap of more than three promised intervals makes it silent, and costs it a probation. If every sensor promises 100 ms, an outage of half a second leaves the displays with no source for `probation_ms`.

There's no reply. A datagram that's ignored is logged with the reason, up to about one a second.

## Subscribing
A display sends `subscribe MEASUREMENT` for each one that it wants, and keeps its side of the connection open. It gets these lines, in which `-` means no sensor:

| Line | Meaning |
|-|-|
| `following MEASUREMENT POSITION SOURCE` | The reply. A `sensor` line for each known sensor follows, with the same position |
| `sensor MEASUREMENT POSITION SENSOR STANDING VERDICT` | A sensor's standing, or the verdict that's shown for it, has changed |
| `switch MEASUREMENT POSITION PREVIOUS NEXT` | The source has changed |
| `reading MEASUREMENT POSITION SENSOR VALUE VERDICT` | A reading from the source |
| `forgotten MEASUREMENT POSITION SENSOR` | A measurement holds 32 sensors, and the one silent longest has made room for a new one |
| `heartbeat` | Sent each second |
| `error REASON` | `unknown-measurement` or `already-subscribed`, or else `bad-command`, `too-slow` or `full`, which close the connection |

After the reply, each of a measurement's lines has the next position, and is the same for every display.

## Giving orders
With `--control HOST:PORT` and `--orders FILE`, which only go together, operators can connect over TCP, several at once. Each command is a line, and gets its reply in turn. Wait for the replies, since commands may be dropped once their connection is closed. Displays can't give them.

| Command | Effect |
|-|-|
| `exclude MEASUREMENT SENSOR` | Takes the sensor out of service, even if it's the last. It's shown as `excluded unchecked`, doesn't vote, freezes nobody and causes no warning. Its reports are still taken, for `show`. It keeps its place among the 32, and is never forgotten |
| `restore MEASUREMENT SENSOR` | Ends an exclusion, a freeze and being stray. The sensor's earlier stillness, movement and time outvoted no longer count. It votes at once and starts a whole probation, or if it's silent, does so at its next report. For a sensor that has none of those three, nothing changes |
| `prefer MEASUREMENT SENSOR` | Ranks the sensor ahead of all others, in place of any earlier preference. Every other rule for choosing the source still applies, so the preference waits while the sensor is set aside, excluded or forgotten |
| `prefer MEASUREMENT -` | Ends the preference |
| `show MEASUREMENT` | Gives the lines below, as of one moment |

All but `show` are *orders*, and are answered `ok`, even if they change nothing. Displays get the effect at once, as `sensor` and `switch` lines.

    showing MEASUREMENT SOURCE PREFERRED COUNT
    latest SENSOR STANDING VERDICT RANK VALUE AGE_MS

There's a `latest` line for each of the COUNT known sensors, sorted by the bytes of its name. The standing and verdict are those that displays are shown, and the rest is from its latest accepted report. `-` means none.

A failure changes nothing. It's `error unknown-measurement`, `error unknown-sensor` for a name that `show` doesn't list, or `error not-saved`, whose reason is logged. Any other line gets `error bad-command`, and the connection is closed. Operators and displays share the process's open files, so fewer displays fit beside a control port, and an operator who doesn't fit gets `error full`.

Exclusions and preferences are saved in the orders file before `ok` is sent, and survive a restart, which forgives everything else. A slow disk only delays orders, and sensors are judged and forwarded as usual meanwhile. An excluded sensor is then known from the start. The file is JSON, such as `{"orders":{"depth":{"excluded":["a"],"preferred":"c"}}}`, and is read at the start, so only edit it while the broker is stopped, and give each broker its own. A missing file means no orders, but its folder has to exist. A link to the file is followed. One that leads nowhere stops the broker, whether the file or its folder is missing, since either may be a disk that isn't mounted. So before you first use a link, create the file with `{"orders":{}}`. Orders for a measurement that the config no longer lists are kept for when it does again.

### An example: two gyros stick together
Start the broker with a control port, and in a second terminal play three gyros in a turn:

    tmp/main --config demo/vessel.json --sensors 127.0.0.1:7001 --subscribers 127.0.0.1:7002 \
      --control 127.0.0.1:7003 --orders orders.json
    python3 demo/stuck_pair.py

a and b stick at 352° after 2 s, and outvote c, which follows the turn and is stray at 6.1 s. From 7.2 s the displays' 352° is marked `disputed`. In a third terminal (bash), be the operator:

    exec 3<>/dev/tcp/127.0.0.1/7003; cat <&3 &
    echo show heading >&3

    showing heading a - 3
    latest a trusted disputed 1 352 50
    latest b trusted disputed 2 352 50
    latest c stray outvoted 3 357.9 50

You know that the vessel is turning, and another `show` has only c moving. So:
1. `echo exclude heading a >&3`. The source is now b, which is `trusted disputed`, and c is `stray disputed`.
2. `echo exclude heading b >&3`. There's no source. c is `stray unchecked`, and would stay so, with no majority left to agree with.
3. `echo restore heading c >&3`. c is `probation unchecked`. Ten seconds later it's trusted, and the displays follow it.

Exclude the pair before you restore c, or they'll make it stray again. Once a and b are repaired, check their values with `show`, and `restore` each. They stay excluded until then, even across a restart, so delete orders.json to play this again.

## How sensors are judged
Every sensor that isn't silent, frozen or excluded votes with its latest value, and gets a verdict:

| Verdict | Meaning |
|-|-|
| `agreed` | More than half of the voters, counting itself, are within the tolerance of it |
| `outvoted` | It has no such majority, but another sensor has. Its readings are withheld. The source's latest is forwarded late if it comes to be agreed, even if that's only because other sensors have gone silent |
| `disputed` | No sensor has a majority, as when two disagree and there's no third |
| `unchecked` | It's the only voter, or it doesn't vote |

When no voter has a majority, there's a *recount* among the voters that aren't stray, if there are at least two. If one of those then has a majority, the recount gives every verdict: a voter, stray or not, is `agreed` if more than half of those counted are within the tolerance of it, and is otherwise `outvoted`. If the recount has no majority either, all are `disputed`.

A *warning* shows a sensor as `disputed` in place of its verdict, on `sensor` and `reading` lines and in a late display's summary. It changes only that word, and every other rule goes by the verdict.
- When there's just one voter, each frozen sensor that isn't silent or excluded and is further than the tolerance from it has a warning. While there's any such sensor, so has the voter.
- The agreed sensors have a warning for as long as every one of them has repeated exactly one value for `freeze_after_ms` while one outvoted sensor, stray or not, kept moving and is moving still. They may have stuck together. The reports can't tell that from two steady sensors and a wild one, so those get this warning too.

| Standing | Meaning |
|-|-|
| `silent` | It has been quiet for more than three of its intervals. Its next report ends that |
| `frozen` | It repeated exactly one value for `freeze_after_ms`, while most of the others that counted at the time kept moving. A sensor counts unless it's silent, frozen, stray or excluded. The same value before and after a silence counts as repeated throughout. A new value ends that, and so does `restore` |
| `stray` | It was outvoted for `stray_after_ms`, and it and the majority have each reported since they began to differ. Agreeing with a majority ends that, and so does `restore` |
| `excluded` | The operator has taken it out of service. This is shown in place of any other standing |
| `probation` | Its fault has ended, it has been restored, or it joined late. A fault starts the time again, and so does being outvoted or disputed while any sensor is trusted. While none is, being outvoted only stops the clock |
| `trusted` | It may be the source |

The source is the trusted sensor with the best rank, and a preferred sensor ranks first. When there's no majority, its readings are still forwarded, marked `disputed`. When no sensor is trusted, displays are told that there's no source. [NOTES.md](NOTES.md) has the finer rules.

## Limits
- **There's no sign-in,** so keep every port on a network that you trust. Anyone who can reach them may publish, subscribe and give orders. One forged datagram can shut a sensor out for half an hour, and a flood of reports for one measurement can silence the others.
- **A measurement holds 32 sensors.** A 33rd is ignored unless one of them is shown as `silent`, and can be forgotten.
- **A slow sensor can hold up the readings.** One that has died still votes with its last value for three of its intervals, and isn't found stray for it. A source that restarts with a lower sequence number is ignored for as long.
- **The majority wins even when it's wrong.** Two sensors that stick together get a good third found stray, and their warning only lasts while the third keeps moving.
- **A wild sensor can freeze a steady one** if there's no third. The displays are then switched to the wild one, with a warning while the two disagree.
- **Some faults are missed.** A stuck sensor isn't found frozen if its last digit flickers, or if the others drift by less than `movement` in `freeze_after_ms`, so it only shows up as stray or disputed. A wrong sensor isn't found stray if it gives a good value just before each report from slower ones, though its wrong readings are withheld.
- **A stray sensor doesn't recover just because the others go quiet.** If it's the last one and has been repaired, `restore` it.
- **A restart forgives every fault and probation.** Only exclusions and preferences are saved.

## What's proved, and what's tested
These are proved for every input, within one run of the broker. The proofs begin when a measurement is handed a report or an order, and end at the text that's handed to a display's connection.

- **Displays get one stream.** Each time that a display is served, it's handed exactly the lines that it hasn't had, unless more than `backlog` are waiting. One that joins late is told what an early one shows at that point. Every reading comes from the source that was last announced.
- **The source is the best sensor.** It's trusted, and no trusted sensor with a better rank is passed over unless it's outvoted.
- **A reading is the source's latest value, corrected by its own offset.** It's forwarded as it arrives unless the majority contradicts it, and never while the majority does. While more than half of the voters are within half the tolerance of the truth, no reading is off by more than one and a half tolerances.
- **Each time that the sensors are judged, they get the verdicts and warnings described above,** and are found silent, frozen or stray just when the rules say so. Headings are compared the short way round, and two voters that disagree, with no third, are both disputed.
- **A sensor that's set aside isn't trusted again for at least a whole probation,** whatever the operator orders.
- **An excluded sensor is never the source,** and its reports change no other sensor. No order forwards a reading.
- **An order takes effect only after its save has succeeded,** unless it's a `restore` with nothing to save. This relies on the library's mailbox to carry each request and its reply. The code that serves the ports never calls on a file itself.

The rest is only tested:
- The tests cover reading datagrams, commands and the config, the wording of lines, `show`, the exit codes, and the loop that serves each connection, with its heartbeats and timeouts. They also check that each report and order reaches its measurement, and that the timer has the sensors judged.
- They check that the right orders are saved and survive a restart, and that a slow disk costs no sensor its trust. Those run with simulated kills, power cuts and disk faults.
- On generated voyages, an independent display checks that the rules together find each fault and recover from it, and that no reading comes twice.
- Scripts run the built broker on real sockets, with 32 sensors, 200 displays and 100,000 offsets.

A port that fails once it's open is neither proved nor tested. `stet prove --list-claims` lists exactly what's proved, and `stet test --scripts` runs the tests.

## Source files
| Files in src/ | What they do |
|-|-|
| `main`, `measurement` | Read the options and the config, and start the rest |
| `publishers`, `subscribers`, `operators` | Serve the three ports, with `report`, `protocol` and `showing` for their words |
| `state`, `channel`, `stream`, `event` | Keep each measurement's panel in step with its numbered lines |
| `panel` | Takes one measurement's reports and orders, and does no I/O |
| `roster`, `judging`, `source` | Admit and forget a panel's sensors, judge them together, and choose what's forwarded |
| `vote`, `freeze`, `warning` | Hold the rules for a verdict, a freeze and a warning |
| `sensor`, `heard`, `motion` | Keep one sensor's standing, its latest report and its movement |
| `orders`, `desk`, `clerk`, `orders_file` | Carry out an order, once it has been saved on a core of its own |
| `rules`, `panel_rules` | Define the terms of the claims, apart from the code that they check |
