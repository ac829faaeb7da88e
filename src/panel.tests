import ./heard { Heard }
import ./sensor { Standing }
import ./value { Value }
import ./vote { Verdict }

fn heading() -> Measurement {
  Measurement {
    name: "heading",
    scale: :compass,
    tolerance: 2,
    movement: 0.05,
    freeze_after_ms: 1000,
    stray_after_ms: 500,
    probation_ms: 1000,
  }
}

// A panel and a clock. The sensors a, b, c and so on have the ranks 1, 2, 3, and promise a report
// every 100 ms, unless a test says otherwise.
type Rig {
  panel: Panel = Panel(heading()),
  now: MonotonicTime = MonotonicTime.distant_past(),
  sequence: u64 = 0,
}

fn Rig.next_report(edit self, sensor: Name, value: Value) -> Report {
  @sequence += 1
  rank = Int(sensor[0] - 'a') + 1
  Report { measurement: "heading", sensor, rank, interval: 100ms, sequence: @sequence, value }
}

fn Rig.send(edit self, report: Report) -> List<Event> { @panel.receive(report, @now) }

fn Rig.report(edit self, sensor: Name, value: Value) -> List<Event> {
  @send(@next_report(sensor, value))
}

fn Rig.wait(edit self, time: Duration) -> List<Event> {
  @now += time
  @panel.review(@now)
}

// Has the sensors report these values every 100 ms, starting 100 ms from now.
fn Rig.run(edit self, time: Duration, values: [(Name, Value)]) {
  for _ in 0..time / 100ms {
    @now += 100ms
    for (sensor, value) in values { _ = @report(sensor, value) }
  }
}

fn Rig.standings(self) -> List<Standing> { @panel.sensors.map(sensor => sensor.standing) }

test "only the best rank is forwarded, after the switch to it" {
  var rig = Rig {}
  expect rig.report("b", 10)
    == [:status("b", :trusted, :unchecked), :switch(none, "b"), :reading("b", 10, :unchecked)]
  expect rig.report("c", 10) == [:status("b", :trusted, :agreed), :status("c", :trusted, :agreed)]
  expect rig.report("a", 11)
    == [:status("a", :trusted, :agreed), :switch("b", "a"), :reading("a", 11, :agreed)]
  expect rig.report("b", 10) == []
}

test "an equal rank doesn't take over" {
  var rig = Rig {}
  _ = rig.report("c", 10)
  _ = rig.report("b", 10)
  expect rig.send(Report { ..rig.next_report("c", 10), rank: 2 }) == []
  expect rig.panel.source == "b"
}

test "between equal ranks, the one that was heard first replaces a lost source" {
  var rig = Rig {}
  _ = rig.report("a", 10)
  names: List<Name> = each(["b", "c"], ["c", "b"])
  for name in names {
    _ = rig.send(Report { ..rig.next_report(name, 10), rank: 2, interval: 1m })
  }

  expect rig.wait(1s).last() == :switch("a", names[0])
}

test "a repeated or overtaken datagram is refused" {
  var rig = Rig {}
  first = rig.next_report("a", 10)
  second = rig.next_report("a", 11)
  _ = rig.send(second)
  expect rig.send(each(first, second)) fails :out_of_order
}

test "a heading that's off the compass is refused" {
  var rig = Rig {}
  expect rig.report("a", each(-1, 511)) fails :out_of_range
  expect rig.panel.sensors.is_empty()
}

test "a sensor is set aside once three of its own intervals have passed" {
  var rig = Rig {}
  _ = rig.report("a", 10)
  _ = rig.send(Report { ..rig.next_report("b", 10), interval: 1s })
  expect rig.wait(300ms) == []
  expect rig.wait(1us)
    == [:status("a", :silent, :unchecked), :status("b", :trusted, :unchecked), :switch("a", "b")]
  expect rig.wait(2700ms) == [:status("b", :silent, :unchecked), :switch("b", none)]
}

test "a late report doesn't hide a silence, even with a longer promise" {
  var rig = Rig {}
  _ = rig.report("a", 10)
  rig.now += 301ms
  expect rig.send(Report { ..rig.next_report("a", 10), interval: 1m })
    == [:status("a", :silent, :unchecked), :switch("a", none), :status("a", :probation, :unchecked)]
}

test "a recovered sensor returns after a whole probation, which a relapse starts again" {
  var rig = Rig {}
  rig.run(100ms, [("a", 10), ("b", 10)])
  for _ in 0..2 {
    rig.run(400ms, [("b", 10)])
    expect rig.standings() == [:silent, :trusted]
    rig.run(1s, [("a", 10), ("b", 10)])
    expect rig.standings() == [:probation, :trusted] and rig.panel.source == "b"
  }

  rig.now += 100ms
  expect rig.report("a", 10)
    == [:status("a", :trusted, :agreed), :switch("b", "a"), :reading("a", 10, :agreed)]
}

test "a probation can't be served by saying nothing" {
  var rig = Rig {}
  _ = rig.report("a", 10)
  _ = rig.wait(1s)
  _ = rig.send(Report { ..rig.next_report("a", 10), interval: 1m })
  expect rig.wait(2m) == []
}

test "a sensor that joins late serves a probation" {
  var rig = Rig {}
  rig.run(900ms, [("c", 10)])
  rig.run(100ms, [("b", 10)])
  rig.run(100ms, [("a", 10)])
  expect rig.standings() == [:trusted, :trusted, :probation]
}

test "a sensor that restarts its count is heard again once it's silent" {
  var rig = Rig { sequence: 500 }
  _ = rig.report("a", 10)
  rig.sequence = 0
  expect rig.report("a", 10) fails :out_of_order
  _ = rig.wait(301ms)
  expect rig.report("a", 10) == [:status("a", :probation, :unchecked)]
}

// The sensors a, b and c are trusted, and agree across north.
fn three_gyros() -> Rig {
  var rig = Rig {}
  rig.run(2s, [("a", 0), ("b", 359.5), ("c", 0.5)])
  rig
}

test "an outvoted source isn't forwarded, and is soon set aside" {
  var rig = three_gyros()
  expect rig.report("a", 20) == [:status("a", :trusted, :outvoted)]
  rig.run(400ms, [("a", 20), ("b", 359.5), ("c", 0.5)])
  expect rig.wait(99ms) == []
  expect rig.wait(1ms) == [:status("a", :stray, :outvoted), :switch("a", "b")]

  rig.run(1s, [("a", 0), ("b", 359.5), ("c", 0.5)])
  expect rig.standings() == [:probation, :trusted, :trusted]
  rig.run(100ms, [("a", 0), ("b", 359.5), ("c", 0.5)])
  expect rig.panel.source == "a"
}

test "nobody is set aside for being the first or the last to see a sudden change" {
  var rig = three_gyros()
  rig.run(100ms, [("a", 40), ("b", 359.5), ("c", 0.5)])
  rig.run(100ms, [("a", 40), ("b", 40), ("c", 0.5)])
  rig.run(1s, [("a", 40), ("b", 40), ("c", 40)])
  expect rig.standings() == [:trusted, :trusted, :trusted]
}

test "an outvoted reading is forwarded once, when the majority comes to agree with it" {
  var rig = three_gyros()
  _ = rig.report("a", 40)
  expect rig.report("b", 40).last() == :reading("a", 40, :agreed)
  expect rig.report("c", 40) == [:status("c", :trusted, :agreed)]
}

test "an outvoted reading isn't forwarded just because the majority has broken up" {
  var rig = three_gyros()
  _ = rig.report("a", 40)
  expect rig.report("b", 10) == [
    :status("a", :trusted, :disputed),
    :status("b", :trusted, :disputed),
    :status("c", :trusted, :disputed),
  ]
}

test "a good reading now and then doesn't save a sensor, or let it return" {
  var rig = three_gyros()
  for _ in 0..20 {
    rig.run(300ms, [("a", 20), ("b", 0), ("c", 0)])
    rig.run(100ms, [("a", 0), ("b", 0), ("c", 0)])
  }

  expect rig.standings() == [:probation, :trusted, :trusted]
}

test "displays are never switched to an outvoted sensor" {
  var rig = Rig {}
  rig.run(100ms, [("b", 10), ("c", 10)])
  expect rig.report("a", 50) == [:status("a", :trusted, :outvoted)]
}

test "two that disagree are both disputed, and the better rank is forwarded with that mark" {
  var rig = Rig {}
  rig.run(100ms, [("b", 10), ("a", 10)])
  expect rig.report("b", 20)
    == [:status("b", :trusted, :disputed), :status("a", :trusted, :disputed)]
  rig.run(1m, [("a", 10), ("b", 20)])
  expect rig.report("a", 10) == [:reading("a", 10, :disputed)]
  expect rig.standings() == [:trusted, :trusted]
}

test "a sensor that comes back in dispute with the source stays on probation" {
  var rig = Rig {}
  rig.run(100ms, [("a", 10), ("b", 10)])
  rig.run(1s, [("b", 10)])
  rig.run(1m, [("a", 90), ("b", 10)])
  expect rig.standings() == [:probation, :trusted]
  expect rig.report("b", 10) == [:reading("b", 10, :disputed)]
}

test "two that come back in dispute with each other still give a source" {
  var rig = three_gyros()
  _ = rig.wait(1s)
  rig.run(2s, [("a", 90), ("b", 10)])
  expect rig.report("a", 90) == [:reading("a", 90, :disputed)]
}

// Which of the three gyros is far off in a round.
type Miss = Int where 0 <= it <= 2

test "while none is trusted, a probation ends at the first good report after it's served" (
  misses: List<Miss?>,
) {
  names: List<Name> = ["a", "b", "c"]
  var rig = three_gyros(), served = [0s; 3]
  _ = rig.wait(1s)
  for miss in misses + misses + List<Miss?>.filled(11, none) {
    for index, name in names {
      if miss == index { continue }
      _ = rig.report(name, 0)
      expect (rig.panel.source == name) == (served[index] >= 1s)
      if rig.panel.source is not none { return }
    }

    if miss is some(index) { _ = rig.report(names[index], 90) }
    _ = rig.wait(100ms)
    expect rig.panel.source is none
    for index, standing in rig.standings() {
      if standing is :stray { served[index] = 0s } else if miss != index { served[index] += 100ms }
    }
  }

  panic("no probation ended")
}

test "a probation that's been served still waits for a report that isn't outvoted" {
  var rig = three_gyros()
  _ = rig.wait(1s)
  rig.settle([("a", 0), ("b", 0), ("c", 0)])
  _ = rig.wait(2s)
  rig.settle([("a", 90)])
  expect rig.standings() == [:probation, :probation, :probation]
  rig.now += 100ms
  rig.settle([("b", 90)])
  expect rig.standings() == [:probation, :trusted, :probation]
}

test "a stray sensor isn't forgiven by a silence, or by outliving the others" {
  var rig = three_gyros()
  rig.run(1s, [("a", 20), ("b", 0), ("c", 0)])
  _ = rig.wait(each(0s, 1h))
  rig.run(1m, [("a", 20)])
  expect rig.standings() == [:stray, :silent, :silent] and rig.panel.source is none
}

// Each sensor reports once, in this order, and promises no other report for a minute.
fn Rig.settle(edit self, values: [(Name, Value)]) {
  for (sensor, value) in values {
    _ = @send(Report { ..@next_report(sensor, value), interval: 1m })
  }
}

test "a recount clears a stray sensor that most of the rest agree with" {
  var rig = Rig {}
  rig.run(1s, [("a", 10), ("b", 10), ("c", 10), ("d", 50), ("e", 90), ("f", 130), ("g", 10)])
  rig.run(400ms, [("a", 10), ("b", 10), ("c", 10), ("d", 50), ("e", 90), ("f", 130)])
  expect rig.standings() == [:trusted, :trusted, :trusted, :stray, :stray, :stray, :silent]
  expect rig.report("c", 170) == [:status("c", :trusted, :outvoted)]
  expect rig.report("d", 10) == [:status("d", :probation, :agreed)]
}

test "a reading is withheld if its own report leaves the rest with a majority against it" {
  var rig = Rig {}
  rig.run(1s, [("a", 10), ("b", 10), ("c", 12), ("d", 10), ("e", 10), ("f", 200)])
  rig.settle([("a", 10), ("c", 12), ("d", 10), ("e", 10), ("f", 200), ("b", 50)])
  _ = rig.wait(1s)
  rig.settle([("e", 100), ("d", 14), ("b", 8)])

  // a has b and c on its side. Once b is stray, c is backed by three of four, and a by only two.
  expect rig.report("a", 10) == [:status("b", :stray, :outvoted)]
  expect rig.wait(20ms) == [:status("a", :trusted, :outvoted)]
}

test "the last values of sensors that have died don't make the survivor stray" {
  var rig = Rig {}
  _ = rig.report("a", 10)
  for name in ["b", "c"] {
    _ = rig.send(Report { ..rig.next_report(name, 10), interval: 400ms })
  }

  rig.run(2s, [("a", 20)])
  expect rig.standings() == [:trusted, :silent, :silent]
  expect rig.report("a", 20) == [:reading("a", 20, :unchecked)]
}

test "a sensor that has died isn't stray for its last value, and so can come back alone" {
  var rig = Rig {}
  _ = rig.send(Report { ..rig.next_report("a", 10), interval: 400ms })
  rig.run(100ms, [("b", 10), ("c", 10)])
  rig.run(2s, [("b", 20), ("c", 20)])
  _ = rig.wait(1s)
  rig.run(2s, [("a", 20)])
  expect rig.standings() == [:trusted, :silent, :silent] and rig.panel.source == "a"
}

test "a wild source gives way to slow backups at their next report" {
  var rig = Rig {}
  _ = rig.report("a", 10)
  for name in ["b", "c"] {
    _ = rig.send(Report { ..rig.next_report(name, 10), interval: 5s })
  }

  rig.run(5s, [("a", 20)])
  expect rig.report("b", 10)
    == [:status("a", :stray, :outvoted), :switch("a", "b"), :reading("b", 10, :agreed)]
}

// Like `run`, but the `moving` sensors swing between 359.9° and 0.1°, and `held` ones report 0°.
fn Rig.yaw(edit self, time: Duration, held: [Name], moving: [Name]) {
  for round in 0..time / 100ms {
    @run(100ms, held.map(sensor => (sensor, 0)))
    for sensor in moving {
      _ = @report(sensor, if round % 2 == 0 { 0.1 } else { 359.9 })
    }
  }
}

test "a sensor that holds its value while the others move is frozen, though it's within tolerance" {
  others: List<Name> = each(["b"], ["b", "c"])
  var rig = Rig {}
  rig.yaw(100ms, held: ["a"] + others, moving: [])
  rig.yaw(1s, held: ["a"], moving: others)
  expect rig.panel.source == "a"
  rig.yaw(100ms, held: ["a"], moving: others)
  expect rig.standings()[0] == :frozen and rig.panel.source == "b"

  rig.yaw(1s, held: [], moving: others + ["a"])
  expect rig.standings()[0] == :probation
  rig.yaw(100ms, held: [], moving: others + ["a"])
  expect rig.panel.source == "a"
}

test "nobody is frozen while the vessel is still, or as it starts to turn" {
  var rig = three_gyros()
  rig.run(1m, [("a", 0), ("b", 359.5), ("c", 0.5)])
  rig.yaw(900ms, held: ["a"], moving: ["b", "c"])
  expect rig.standings() == [:trusted, :trusted, :trusted]
}

test "noise across north isn't movement" {
  var rig = Rig {}
  for _ in 0..50 {
    rig.run(100ms, [("a", 0), ("b", 359.99)])
    rig.run(100ms, [("a", 0), ("b", 0.01)])
  }

  expect rig.standings() == [:trusted, :trusted]
}

test "a sensor that jumps away and back doesn't make a steady one look frozen" {
  var rig = Rig {}
  rig.run(5s, [("a", 10), ("b", 10)])
  rig.run(each(100ms, 900ms, 1s, 5s), [("a", 10), ("b", 50)])
  rig.run(5s, [("a", 10), ("b", 10)])
  expect rig.standings() == [:trusted, :trusted]
}

test "a newcomer that settles in two jumps doesn't make a steady source look frozen" {
  var rig = Rig {}
  rig.run(5s, [("a", 10)])
  rig.run(600ms, [("a", 10), ("b", 0)])
  rig.run(600ms, [("a", 10), ("b", 50)])
  rig.run(5s, [("a", 10), ("b", 10)])
  expect rig.standings() == [:trusted, :trusted] and rig.panel.source == "a"
}

test "one restless sensor doesn't make two steady ones look frozen" {
  var rig = three_gyros()
  rig.yaw(10s, held: ["a", "b"], moving: ["c"])
  expect rig.standings() == [:trusted, :trusted, :trusted]
}

test "no short outage freezes a truthful pair beside a restless third, whenever the heading jumped" {
  (jump_at, lost_rounds) = (each(0..30), each(3..=8))
  var rig = three_gyros()
  for round in 0..40 {
    heading: Value = if round < jump_at { 0 } else { 0.5 }
    rig.run(100ms, [("a", heading), ("c", if round % 2 == 0 { 0.1 } else { 359.9 })])
    if not (20 <= round < 20 + lost_rounds) { _ = rig.report("b", heading) }
    expect not rig.standings().has(:frozen) and rig.panel.source == "a"
  }
}

// Like `run`, but one more sensor swings between 50° and 60°.
fn Rig.swing(edit self, time: Duration, values: [(Name, Value)], wild: Name) {
  for round in 0..time / 100ms {
    @run(100ms, values)
    _ = @report(wild, if round % 2 == 0 { 50 } else { 60 })
  }
}

fn Rig.shown(self) -> List<Verdict> { @panel.sensors.map(sensor => sensor.shown_verdict) }

test "the warning on a still majority ends when the outvoted sensor stops moving" {
  var rig = Rig {}
  rig.swing(1200ms, [("a", 10), ("b", 10)], "c")
  expect rig.shown() == [:disputed, :disputed, :outvoted]
  rig.run(900ms, [("a", 10), ("b", 10), ("c", 60)])
  expect rig.wait(99ms) == []
  expect rig.wait(1ms) == [:status("a", :trusted, :agreed), :status("b", :trusted, :agreed)]
}

test "a warning doesn't start a probation again, or hold up the switch that ends it" {
  var rig = Rig {}
  rig.run(100ms, [("a", 10), ("b", 10)])
  rig.swing(400ms, [("b", 10), ("d", 10)], "c")
  rig.swing(1s, [("a", 10), ("b", 10), ("d", 10)], "c")
  expect rig.standings()[0] == :probation and rig.shown()[0] == :disputed
  rig.now += 100ms
  expect rig.report("a", 10)
    == [:status("a", :trusted, :disputed), :switch("b", "a"), :reading("a", 10, :disputed)]
}

test "a withheld reading is forwarded once it's agreed, even with a warning" {
  var rig = Rig {}
  rig.swing(1200ms, [("a", 10), ("b", 10), ("d", 10)], "c")
  for name in ["e", "f", "g"] {
    _ = rig.send(Report { ..rig.next_report(name, 60), interval: 1ms })
  }

  expect rig.report("a", 10) == [] and rig.shown()[0] == :outvoted
  _ = rig.wait(10ms)
  expect rig.report("b", 10) == [:reading("a", 10, :disputed)]
}

test "a stray sensor's movement doesn't count against the last good one" {
  var rig = three_gyros()
  rig.run(1s, [("a", 0), ("b", 0), ("c", 50)])
  for _ in 0..50 {
    rig.run(100ms, [("a", 0), ("c", 60)])
    rig.run(100ms, [("a", 0), ("c", 70)])
  }

  expect rig.standings() == [:trusted, :silent, :stray]
}

// Rounds of 100 ms between two of a sensor's steps, which are few enough that it keeps moving.
type Gap = Int where 1 <= it <= 9

test "only the steps that a sensor takes once it's no longer stray can freeze another" (
  while_stray: List<Gap>,
  afterward: List<Gap>,
) {
  var rig = three_gyros()
  rig.run(1s, [("a", 0), ("b", 0), ("c", 50)])
  for index, gap in while_stray {
    rig.run(100ms * gap, [("a", 0), ("c", if index % 2 == 0 { 60 } else { 50 })])
  }

  rig.run(400ms, [("a", 0), ("c", 70)])
  expect rig.standings() == [:trusted, :silent, :stray]
  rig.run(300ms, [("a", 0), ("c", 0)])
  for index, gap in afterward {
    rig.run(100ms * gap, [("a", 0), ("c", if index % 2 == 0 { 1 } else { 0 })])
    expect (rig.standings()[0] == :frozen) == (afterward[..index].sum() >= 10)
  }
}

test "sensors that have frozen one after another can't outvote the last" {
  var rig = three_gyros()
  rig.yaw(2s, held: ["a"], moving: ["b", "c"])
  rig.yaw(2s, held: ["a", "b"], moving: ["c"])
  rig.run(2s, [("a", 0), ("b", 0), ("c", 30)])
  expect rig.standings() == [:frozen, :frozen, :trusted]
}

test "a frozen sensor stays so until its value changes" {
  var rig = Rig {}
  rig.yaw(2s, held: ["a"], moving: ["b"])
  _ = rig.wait(1h)
  rig.run(2s, [("a", 360)])
  expect rig.standings() == [:frozen, :silent]
}

test "a full panel makes room only by forgetting the sensor that has been silent longest" {
  var rig = Rig {}
  _ = rig.send(Report { ..rig.next_report("a", 10), interval: 1m })
  for number in 1..max_sensors {
    rig.now += 1ms
    _ = rig.report("b{number}", 10)
  }

  expect rig.report("c", 10) fails :too_many_sensors
  _ = rig.wait(400ms)
  expect rig.report("c", 10).has(:forgotten("b1"))
  expect rig.report("b1", 10) == [:forgotten("b2"), :status("b1", :probation, :agreed)]
  expect rig.panel.sensors.size == max_sensors and rig.panel.source == "a"
}

test "a stray sensor that's forgotten and comes back can't return while it's outvoted" {
  var rig = three_gyros()
  rig.run(1s, [("a", 20), ("b", 0), ("c", 0)])
  rig.run(1s, [("b", 0), ("c", 0)])
  for number in 0..max_sensors - 2 { _ = rig.report("d{number}", 0) }

  expect not rig.panel.sensors.any(sensor => sensor.name == "a")
  rig.run(1s, [("b", 0), ("c", 0)])
  rig.run(5s, [("a", 20), ("b", 0), ("c", 0)])
  expect rig.standings().last() == :stray
  rig.run(1s, [("a", 0), ("b", 0), ("c", 0)])
  expect rig.panel.source == "b"
  rig.run(100ms, [("a", 0), ("b", 0), ("c", 0)])
  expect rig.panel.source == "a"
}

fn Rig.order(edit self, order: Order) -> List<Event> { @panel.obey(order, @now) }

test "an order for an unknown sensor is refused" {
  var rig = three_gyros()
  expect rig.order(
    each(Order.exclude("z"), :restore("z"), :prefer("z"), :exclude("-"))
  ) fails UnknownSensor {}
}

test "even the last sensor can be excluded, and stays so whether it reports or not" {
  var rig = Rig {}
  _ = rig.report("a", 10)
  expect rig.order(:exclude("a")) == [:status("a", :excluded, :unchecked), :switch("a", none)]
  expect rig.order(:exclude("a")) == [] and rig.report("a", 11) == []
  expect rig.wait(1h) == [] and rig.report("a", 12) == []
}

test "an excluded sensor that was frozen causes no warning" {
  var rig = Rig {}
  rig.swing(1200ms, [("a", 10)], "b")
  expect rig.standings() == [:frozen, :trusted] and rig.shown() == [:disputed, :disputed]
  expect rig.order(:exclude("a"))
    == [:status("a", :excluded, :unchecked), :status("b", :trusted, :unchecked)]
}

test "an excluded sensor isn't forgotten, though it has been quiet longest" {
  var rig = Rig {}
  _ = rig.report("a", 10)
  _ = rig.order(:exclude("a"))
  _ = rig.wait(1s)
  for number in 1..max_sensors { _ = rig.report("b{number}", 10) }

  expect rig.report("c", 10) fails :too_many_sensors
  _ = rig.wait(1s)
  expect rig.report("c", 10).has(:forgotten("b1"))
}

fn Rig.histories(self) -> List<(Duration, Duration, Heard?)> {
  @panel.sensors.map(sensor => (sensor.doubt, sensor.probation_served, sensor.heard))
}

test "restoring a sensor that has no fault changes nothing, even its probation or its doubt" {
  var rig = three_gyros()
  rig.run(400ms, [("a", 20), ("b", 0), ("c", 0), ("d", 0)])
  before = rig.histories()
  for name in ["a", "b", "d"] { expect rig.order(:restore(name)) == [] }

  expect rig.histories() == before
}

test "a restored sensor that's still stuck is only frozen again after the whole time" {
  var rig = Rig {}
  rig.yaw(2s, held: ["a"], moving: ["b"])
  expect rig.order(:restore("a"))
    == [:status("a", :probation, :agreed), :status("b", :trusted, :agreed)]
  rig.yaw(900ms, held: ["a"], moving: ["b"])
  expect rig.standings() == [:probation, :trusted]
  rig.run(100ms, [("b", 359.9), ("a", 0)])
  expect rig.standings() == [:frozen, :trusted]
}

test "a sensor that's restored while it's silent starts afresh at its next report" {
  var rig = Rig {}
  rig.yaw(2s, held: ["a"], moving: ["b"])
  rig.yaw(1s, held: [], moving: ["b"])
  expect rig.order(:restore("a")) == []
  rig.yaw(5s, held: [], moving: ["b"])
  expect rig.report("a", 0).first() == :status("a", :probation, :agreed)
}

test "a restored sensor isn't stray again for a value from before the order" {
  var rig = three_gyros()
  rig.settle([("c", 50)])
  rig.run(1s, [("a", 0), ("b", 0)])
  expect rig.order(:restore("c")) == [:status("c", :probation, :outvoted)]
  rig.run(1s, [("a", 0), ("b", 0)])
  expect rig.standings() == [:trusted, :trusted, :probation]
}

test "excluding and restoring a trusted sensor costs it a whole probation" {
  var rig = Rig {}
  _ = rig.report("a", 10)
  _ = rig.order(:exclude("a"))
  expect rig.order(:restore("a")) == [:status("a", :probation, :unchecked)]
  rig.run(900ms, [("a", 10)])
  expect rig.panel.source is none
  rig.run(100ms, [("a", 10)])
  expect rig.panel.source == "a"
}

// The source's latest reading is withheld, with only b on its side against c, d and e.
fn outvoted_pair() -> Rig {
  var rig = Rig {}
  rig.settle([("a", 10), ("b", 40), ("c", 10), ("d", 10), ("e", 10), ("a", 40)])
  rig
}

test "excluding the sensors that outvoted a reading doesn't get it forwarded" {
  var rig = outvoted_pair()
  _ = rig.order(:exclude("c"))
  expect rig.order(:exclude("d")).first() == :status("a", :trusted, :agreed)
  expect rig.report("b", 40) == []
  expect rig.report("a", 40) == [:reading("a", 40, :agreed)]
}

test "after an order, a withheld reading is still forwarded once a report confirms it" {
  var rig = outvoted_pair()
  _ = rig.order(:exclude("c"))
  expect rig.report("d", 40).last() == :reading("a", 40, :agreed)
}

test "an excluded sensor's report doesn't release a withheld reading" {
  var rig = outvoted_pair()
  _ = rig.report("f", 40)
  _ = rig.order(:exclude("f"))
  rig.run(100ms, [("c", 10), ("d", 10), ("a", 40)])
  rig.settle([("a", 40)])
  expect rig.wait(301ms).first() == :status("a", :trusted, :agreed)
  expect rig.report("f", 40) == []
  expect rig.report("b", 40) == [:reading("a", 40, :agreed)]
}

test "a preferred sensor ranks first until that's replaced or ended" {
  var rig = three_gyros()
  expect rig.order(:prefer("c")) == [:switch("a", "c")] and rig.order(:prefer("c")) == []
  expect rig.report("a", 0) == [] and rig.report("c", 0) == [:reading("c", 0, :agreed)]
  expect rig.order(:prefer("b")) == [:switch("c", "b")]
  expect rig.order(:prefer(none)) == [:switch("b", "a")] and rig.order(:prefer(none)) == []
}

test "a preference doesn't switch displays to an outvoted sensor, or forward its readings" {
  var rig = three_gyros()
  _ = rig.report("c", 20)
  expect rig.order(:prefer("c")) == []
  expect rig.report("c", 0)
    == [:status("c", :trusted, :agreed), :switch("a", "c"), :reading("c", 0, :agreed)]
  expect rig.report("c", 20) == [:status("c", :trusted, :outvoted)]
}

test "a preference waits while its sensor is excluded, and for the probation after that" {
  var rig = three_gyros()
  _ = rig.order(:exclude("c"))
  expect rig.order(:prefer("c")) == []
  _ = rig.order(:restore("c"))
  rig.run(900ms, [("a", 0), ("b", 0), ("c", 0)])
  expect rig.panel.source == "a"
  rig.run(100ms, [("a", 0), ("b", 0), ("c", 0)])
  expect rig.panel.source == "c"
}

test "a preference outlasts its sensor's being forgotten" {
  var rig = three_gyros()
  _ = rig.order(:prefer("c"))
  rig.run(1s, [("a", 0), ("b", 0)])
  for number in 0..max_sensors - 2 { _ = rig.report("d{number}", 0) }

  expect rig.order(:prefer("c")) fails UnknownSensor {}
  rig.run(1s, [("a", 0), ("b", 0)])
  rig.run(1100ms, [("a", 0), ("b", 0), ("c", 0)])
  expect rig.panel.source == "c"
}

// A panel that starts with a excluded.
fn restarted() -> Rig {
  var rig = Rig { panel: Panel(heading(), Orders { excluded: Set.of(["a"]) }) }
  expect rig.wait(0s) == [:status("a", :excluded, :unchecked)]
  rig
}

test "a sensor that's restored before it's heard is silent, and then serves a probation" {
  var rig = restarted()
  expect rig.order(:restore("a")) == [:status("a", :silent, :unchecked)]
  expect rig.report("a", 10) == [:status("a", :probation, :unchecked)]
  expect rig.report("b", 10).last() == :reading("b", 10, :agreed)
}

test "an excluded sensor's early reports don't cost the first good one a probation" {
  var rig = restarted()
  rig.run(5s, [("a", 50)])
  expect rig.report("b", 10).last() == :reading("b", 10, :unchecked)
}

test "between equal ranks, a sensor that was known first still loses to one that was heard first" {
  var rig = restarted()
  _ = rig.order(:restore("a"))
  for _ in 0..13 {
    for name in ["c", "b", "a"] {
      rig.now += 30ms
      _ = rig.send(Report { ..rig.next_report(name, 10), rank: 1 })
    }
  }

  expect rig.standings() == [:trusted, :trusted, :trusted]
  expect rig.order(:exclude("c")).last() == :switch("c", "b")
}

test "a panel's orders are those that it started with, as later ones have changed them" {
  var rig = restarted()
  rig.run(100ms, [("b", 10), ("c", 10)])
  for order in [Order.exclude("b"), :prefer("c"), :restore("a")] { _ = rig.order(order) }

  expect rig.panel.orders() == Orders { excluded: Set.of(["b"]), preferred: "c" }
}

test "an excluded sensor's report doesn't have the others judged any sooner" {
  var rig = three_gyros()
  _ = rig.order(:exclude("c"))
  rig.now += 1s
  expect rig.report("c", 0) == [] and rig.standings() == [:trusted, :trusted, :excluded]
}

test "an excluded sensor's report is refused like any other" {
  var rig = three_gyros()
  _ = rig.order(:exclude("c"))
  expect rig.report("c", 361) fails :out_of_range
  expect rig.send(Report { ..rig.next_report("c", 0), sequence: 1 }) fails :out_of_order
}

fn mounted(offsets: [(Name, Value)]) -> Rig {
  Rig { panel: Panel(Measurement { ..heading(), offsets: Frozen.of(Map.of_pairs(offsets)) }) }
}

test "each sensor is judged with its own offset, and one with none as it reports" {
  var rig = mounted([("a", 10), ("b", -10)])
  expect rig.report("a", 350.5).last() == :reading("a", 0.5, :unchecked)
  expect rig.report("b", 9.5) == [:status("a", :trusted, :agreed), :status("b", :trusted, :agreed)]
  expect rig.report("c", 360) == [:status("c", :trusted, :agreed)]
  expect rig.panel.sensors.map(sensor => sensor.heard?.value) == [0.5, 359.5, 360]
}

test "a withheld reading is corrected once, and not by the offset of the sensor that releases it" {
  var rig = mounted([("a", 10), ("b", -20)])
  rig.run(100ms, [("a", 90), ("b", 120), ("c", 100)])
  expect rig.report("a", 140) == [:status("a", :trusted, :outvoted)]
  expect rig.report("b", 170).last() == :reading("a", 150, :agreed)
}

test "an offset doesn't bring a heading that's off the compass onto it" {
  var rig = mounted([("a", each(90, -90))])
  expect rig.report("a", each(-1, 361)) fails :out_of_range
}
