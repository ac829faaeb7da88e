// How sensors are judged, as a display sees it. These tests run the real main on a simulated
// network and clock.
import server/scenarios { wait, write_bytes_until }
import ./scenes {
  Span, Trial, leaping, lines_of, publish, publish_at_once, receive, screen_of, send, turning,
  with_broker,
}

with scenarios

// Has three gyros report once a second, and returns the source that a display shows halfway through
// each round. `headings` gives gyro1's heading and the others', for a round's number.
fn sources_during(rounds: Int, headings: fn(Int) -> (F64, F64)) -> Text {
  var lines = send("bridge", "subscribe heading\n"), sources = ""
  for round in 0..rounds {
    (first, others) = headings(round)
    for rank in 1..=3 {
      publish("heading gyro{rank} {rank} 1000 {round} {if rank == 1 { first } else { others }}")
    }

    lines.append(lines_of(write_bytes_until("bridge", "", 500ms, _ => false)))
    sources.add(screen_of("heading", lines).source.trim_prefix("gyro"))
    wait(500ms)
  }

  sources
}

test "by default a source is frozen after 5 s, and returns after 10 s of probation" {
  with_broker(() => {
    sources = sources_during(22, round => {
      heading = if round % 2 == 0 { 359.5 } else { 0.5 }
      (if round < 9 { 0 } else { heading }, heading)
    })

    expect sources == "111111" + "222" + "2222222222" + "111"
  })
}

test "by default a source is stray after 2 s, and returns after 10 s of probation" {
  with_broker(() => {
    sources = sources_during(20, round => (if 2 <= round < 7 { 20 } else { 359.5 }, 0.5))
    expect sources == "1111" + "222" + "2222222222" + "111"
  })
}

test "displays get every reading in a turn that's faster than the tolerance allows for" {
  with_broker(() => {
    _ = send("bridge", "subscribe heading\n")
    headings: List<Text> = ["354", "357", "0", "3", "6"]
    for round, heading in headings {
      for rank in 1..=3 { publish("heading gyro{rank} {rank} 1000 {round} {heading}") }

      wait(1s)
    }

    readings = receive("bridge").filter(line => line.starts_with("reading "))
    expect readings.map(line => "{line.words().list()[4]}") == headings
  })
}

// From 2 s, b leaps about while a repeats its depth. This ends just before a is found frozen.
fn steady_and_leaping() -> Trial {
  var trial = Trial(:depth)
  _ = trial.play_until(2s, _ => [100, 100])
  expect trial.play_until(7s, round => [100, leaping(round)]).changes
    == ["2.0 sensor a trusted disputed", "2.0 sensor b trusted disputed"]
  trial
}

test "two sensors that disagree are still disputed once one is frozen" {
  with_broker(() => {
    var trial = steady_and_leaping()
    span = trial.play_until(9s, round => [100, leaping(round)])
    expect span.changes == ["7.0 sensor a frozen disputed", "7.0 switch a b"]
    expect span.readings
      == ["a 100 disputed"] + List.filled_by(20, round => "b {leaping(round)} disputed")
    expect trial.summary() == ["b", "a frozen disputed", "b trusted disputed"]
  })
}

test "a dispute with a frozen sensor ends when that goes silent" {
  with_broker(() => {
    var trial = steady_and_leaping()
    _ = trial.play_until(10s, round => [100, leaping(round)])
    expect trial.play_until(10.3s, round => [none, leaping(round)]).changes
      == ["10.2 sensor a silent unchecked", "10.2 sensor b trusted unchecked"]
    expect trial.play_until(11s, _ => [none, 120])
      == Span { readings: List.filled(7, "b 120 unchecked") }
  })
}

test "a dispute with a frozen sensor ends when the other comes within the tolerance" {
  with_broker(() => {
    var trial = steady_and_leaping()
    _ = trial.play_until(10s, round => [100, leaping(round)])
    expect trial.play_until(11s, _ => [100, 101]) == Span {
      changes: ["10.0 sensor a frozen unchecked", "10.0 sensor b trusted unchecked"],
      readings: List.filled(10, "b 101 unchecked"),
    }
  })
}

test "a stuck pair still outvotes a gyro that turns on, but is shown as disputed" {
  with_broker(() => {
    var trial = Trial(:heading)
    _ = trial.play_until(2s, round => List.filled(3, turning(round)))
    expect trial.play_until(7s, round => [352, 352, turning(round)]) == Span {
      changes: ["4.1 sensor c trusted outvoted", "6.1 sensor c stray outvoted"],
      readings: List.filled(50, "a 352 agreed"),
    }

    // c takes three reports to move by more than 0.2°, and its first step after 7 s is at 7.2 s.
    expect trial.play_until(10s, round => [352, 352, turning(round)]) == Span {
      changes: ["7.2 sensor a trusted disputed", "7.2 sensor b trusted disputed"],
      readings: List.filled(3, "a 352 agreed") + List.filled(27, "a 352 disputed"),
    }

    expect trial.play_until(16s, round => [352.1, 352, turning(round)]) == Span {
      changes: [
        "10.0 sensor a trusted agreed",
        "10.0 sensor b trusted agreed",
        "15.0 sensor a trusted disputed",
        "15.0 sensor b trusted disputed",
      ],
      readings: List.filled(51, "a 352.1 agreed") + List.filled(9, "a 352.1 disputed"),
    }

    expect trial.summary() == ["a", "a trusted disputed", "b trusted disputed", "c stray outvoted"]
  })
}

test "a sensor that has only jumped away doesn't bring a warning on a steady pair" {
  with_broker(() => {
    var trial = Trial(:depth)
    _ = trial.play_until(2s, _ => [100, 100, 100])
    expect trial.play_until(19s, _ => [100, 100, 130]) == Span {
      changes: ["2.0 sensor c trusted outvoted", "4.0 sensor c stray outvoted"],
      readings: List.filled(170, "a 100 agreed"),
    }
  })
}

// The first `count` sensors report 100, but a reports 150 from 2 s. This ends at 6 s.
fn first_is_stray(count: Size) -> Trial {
  var trial = Trial(:depth)
  _ = trial.play_until(2s, _ => List.filled(count, 100))
  expect trial.play_until(6s, _ => List.filled_by(count, i => if i == 0 {
    150
  } else {
    100
  })).changes == ["2.0 sensor a trusted outvoted", "4.0 sensor a stray outvoted", "4.0 switch a b"]

  trial
}

test "a stray fourth sensor doesn't stop two good ones from outvoting a wild source" {
  with_broker(() => {
    var trial = first_is_stray(4)
    expect trial.play_until(12s, _ => [150, 50, 100, 100]) == Span {
      changes: ["6.0 sensor b trusted outvoted", "8.0 sensor b stray outvoted", "8.0 switch b c"],
      readings: List.filled(40, "c 100 agreed"),
    }
  })
}

test "all are disputed if those that aren't stray have no majority either" {
  with_broker(() => {
    var trial = first_is_stray(3)
    expect trial.play_until(12s, _ => [150, 50, 100]) == Span {
      changes: [
        "6.0 sensor a stray disputed",
        "6.0 sensor b trusted disputed",
        "6.0 sensor c trusted disputed",
      ],
      readings: List.filled(60, "b 50 disputed"),
    }
  })
}

fn wobbling(round: Int) -> F64 {
  if round % 2 == 0 { 50 } else { 50.3 }
}

// The changes of standing and of source, without the verdicts.
fn Span.standings(self) -> List<Text> {
  var latest = Map<Text, Text>()
  @changes.filter_map(change => {
    [time, "sensor", name, standing, _] = change.words().list()[..] else return change
    is_new = standing != (latest.get(name) else "trusted")
    latest[name] = standing
    if is_new { "{time} {name} {standing}" } else { none }
  })
}

test "four lost datagrams don't freeze two steady sensors beside a restless third" {
  is_spiking = each(true, false)
  with_broker(() => {
    var trial = Trial(:depth)
    span = trial.play_until(30s, round => [
      50,
      if 100 <= round < 104 { none } else { 50 },
      if not is_spiking { wobbling(round) } else if round % 30 == 15 { 90 } else { 50 },
    ])

    expect span.standings()
      == ["0.0 switch - a", "10.2 b silent", "10.4 b probation", "20.4 b trusted"]
    expect span.readings.size == 300 and span.readings.all(each => each.starts_with("a 50 "))
  })
}

test "a freeze is timed from when the other steady sensor drops out" {
  with_broker(() => {
    var trial = Trial(:depth)
    span =
      trial.play_until(20s, round => [50, if round < 100 { 50 } else { none }, wobbling(round)])
    expect span.standings()
      == ["0.0 switch - a", "10.2 b silent", "15.3 a frozen", "15.3 switch a c"]
  })
}

// A turn from 100° that gains 0.03° in each round, and so takes a step in every seventh.
fn creeping(round: Int) -> F64 { F64(10_000 + 3 * round) / 100 }

test "a stuck gyro is frozen no later if one of two that are moving drops out" {
  comes_back = each(true, false)
  with_broker(() => {
    var trial = Trial(:heading)
    span = trial.play_until(8s, round => [
      100,
      if round >= 30 and (round < 34 or not comes_back) { none } else { creeping(round) },
      creeping(round),
    ])

    var expected: List<Text> = ["0.0 switch - a", "3.2 b silent", "6.3 a frozen", "6.3 switch a c"]
    if comes_back { expected.insert(2, "3.4 b probation") }
    expect span.standings() == expected
  })
}

test "repairing a stray sensor doesn't freeze the last good one" {
  with_broker(() => {
    var trial = Trial(:depth)
    _ = trial.play_until(1s, _ => [50, 50, 50])
    expect trial.play_until(6s, round => [50, 50, F64(100 + round)]).changes
      == ["1.0 sensor c trusted outvoted", "3.0 sensor c stray outvoted"]
    _ = trial.play_until(12s, round => [50, none, F64(100 + round)])
    expect trial.play_until(30s, _ => [50, none, 50]) == Span {
      changes: [
        "12.0 sensor a trusted agreed",
        "12.0 sensor c probation agreed",
        "22.0 sensor c trusted agreed",
      ],
      readings: ["a 50 disputed"] + List.filled(179, "a 50 agreed"),
    }
  })
}

// A depth that gains 5 every 2 s. The sensors take turns to see a step one round early.
fn steps_seen(round: Int) -> List<F64?> {
  List.filled_by(3, sensor => {
    is_early = round % 20 == 19 and round / 20 % 3 == sensor
    F64(50 + 5 * (round / 20) + (if is_early { 5 } else { 0 }))
  })
}

test "after an outage, truthful sensors come back though each is outvoted at some steps" {
  with_broker(() => {
    var trial = Trial(:depth)
    _ = trial.play_until(10s, round => steps_seen(round))
    expect trial.play_until(10.5s, _ => []).standings().last()?.ends_with(" -") == true
    expect trial.play_until(20.5s, round => steps_seen(round)).standings()
      == ["10.5 a probation", "10.5 b probation", "10.5 c probation"]
    _ = trial.play_until(21s, round => steps_seen(round))
    expect trial.summary() == ["a", "a trusted agreed", "b trusted agreed", "c trusted agreed"]
    expect trial.play_until(40s, round => steps_seen(round)).standings() == []
  })
}

test "a sensor that's often outvoted stays on probation once another is trusted" {
  with_broker(() => {
    var trial = Trial(:depth)
    span = trial.play_until(40s, round => {
      depth = 50 + F64(round % 2) / 10
      is_wrong = round >= 110 and round % 10 < 3
      if 100 <= round < 105 {
        []
      } else {
        [if is_wrong { 90 } else { depth }, depth, depth]
      }
    })

    expect span.standings().last_items(6) == [
      "10.5 a probation",
      "10.5 b probation",
      "10.5 c probation",
      "20.5 b trusted",
      "20.5 switch - b",
      "20.5 c trusted",
    ]
  })
}

test "while none is trusted, a second spent outvoted makes a probation a second longer" {
  with_broker(() => {
    var trial = Trial(:depth)
    _ = trial.play_until(10s, _ => [50, 50, 50])
    _ = trial.play_until(10.5s, _ => [])
    _ = trial.play_until(12s, _ => [50, 50, 50])
    expect trial.play_until(23s, round => [if round < 130 { 90 } else { 50 }, 50, 50]).changes == [
      "12.0 sensor a probation outvoted",
      "13.0 sensor a probation agreed",
      "20.5 sensor b trusted agreed",
      "20.5 switch - b",
      "20.5 sensor c trusted agreed",
      "21.5 sensor a trusted agreed",
      "21.5 switch b a",
    ]
  })
}

test "a sensor that comes back with the same value is frozen for what moved while it was silent" {
  with_broker(() => {
    var trial = Trial(:tension)
    _ = trial.play_until(0.5s, _ => [0, 0, 0])
    expect trial.play_until(23s, round => {
      tension = F64(max(350 - 10 * (round - 45).abs(), 0))
      [if round < 85 { none } else if round < 120 { 0 } else { 1 }, tension, tension]
    }).changes
      == [
        "0.7 sensor a silent unchecked",
        "0.7 switch a b",
        "8.5 sensor a frozen unchecked",
        "12.0 sensor a probation agreed",
        "22.0 sensor a trusted agreed",
        "22.0 switch b a",
      ]
  })
}

test "a withheld reading that's agreed once others are silent waits for a report, and comes once" {
  with_broker(() => {
    publish_at_once([
      "depth a 1 60000 1 50",
      "depth b 2 60000 1 50",
      "depth c 3 60000 1 50",
      "depth d 4 200 1 50",
      "depth e 5 200 1 50",
      "depth b 2 60000 2 100",
      "depth a 1 60000 2 100",
    ])
    expect send("bridge", "subscribe depth\n")[..2]
      == ["following depth 10 a", "sensor depth 10 a trusted outvoted"]
    wait(800ms)
    expect receive("bridge") == [
      "sensor depth 11 a trusted agreed",
      "sensor depth 12 b trusted agreed",
      "sensor depth 13 c trusted outvoted",
      "sensor depth 14 d silent unchecked",
      "sensor depth 15 e silent unchecked",
    ]

    publish("depth c 3 60000 2 50")
    expect receive("bridge") == ["reading depth 16 a 100 agreed"]
    publish("depth c 3 60000 3 50")
    expect receive("bridge") == []
  })
}
