import ./value { Value }

const heading = Measurement { name: "heading", scale: :compass }

// A panel with the sensors a, b, c and so on, whose ranks are 1, 2, 3 unless a test gives others.
type Rig { panel: Panel = Panel(heading), sequence: u64 = 0 }

fn Rig.next_report(edit self, sensor: Name, value: Value) -> Report {
  @sequence += 1
  rank = Int(sensor[0] - 'a') + 1
  Report { measurement: "heading", sensor, rank, interval: 100ms, sequence: @sequence, value }
}

fn Rig.send(edit self, report: Report) -> List<Event> { @panel.receive(report) }

fn Rig.report(edit self, sensor: Name, value: Value) -> List<Event> {
  @send(@next_report(sensor, value))
}

test "only the best rank is forwarded, after the switch to it" {
  var rig = Rig {}
  expect rig.report("b", 10) == [:switch(none, "b"), :reading("b", 10)]
  expect rig.report("c", 10) == []
  expect rig.report("a", 11) == [:switch("b", "a"), :reading("a", 11)]
  expect rig.report("b", 10) == []
}

test "an equal rank doesn't take over" {
  var rig = Rig {}
  _ = rig.report("c", 10)
  _ = rig.report("b", 10)
  expect rig.send(Report { ..rig.next_report("c", 10), rank: 2 }) == []
  expect rig.panel.source == "b"
}

test "a repeated or overtaken datagram is refused" {
  var rig = Rig {}
  first = rig.next_report("a", 10)
  second = rig.next_report("a", 11)
  _ = rig.send(second)
  expect rig.send(each(first, second)) fails :out_of_order
}

test "a heading that's off the compass is refused" {
  var rig = Rig {}
  expect rig.report("a", each(-1, 511)) fails :out_of_range
  expect rig.panel.sensors.is_empty()
}
