// These tests run the real main, with offsets in its config, on a simulated network and clock.
import server/scenarios { checkpoint }
import ./scenes {
  Span, Trial, ask, command, expect_refusal, publish, receive, restart, send, show, usual_options,
  vessel, with_control, with_stopped_broker,
}
import ./value { Number, Value }

with scenarios

// The demo's config, with these offsets.
fn config_with(heading: Str = "\{}", depth: Str = "\{}") -> List<u8> {
  vessel
    .replace(`"heading",`, "\"heading\", \"offsets\": {heading},")
    .replace(`"depth",`, "\"depth\", \"offsets\": {depth},")
}

test "gyros that are mounted askew agree, and the heading doesn't jump at a switch" {
  with_control(config: config_with(heading: `{"b": -2.5, "c": 0.4}`), () => {
    var trial = Trial(:heading)
    expect trial.play_until(3s, _ => [90, 92.5, 89.6]).changes == [
      "0.0 sensor a trusted unchecked",
      "0.0 switch - a",
      "0.0 sensor a trusted agreed",
      "0.0 sensor b trusted agreed",
      "0.0 sensor c trusted agreed",
    ]
    expect ask("show heading") == [
      "showing heading a - 3",
      "latest a trusted agreed 1 90 100",
      "latest b trusted agreed 2 90 100",
      "latest c trusted agreed 3 90 100",
    ]

    expect trial.play_until(5s, _ => [90, 92.5, 89.6])
      == Span { readings: List.filled(20, "a 90 agreed") }
    expect trial.play_until(7s, _ => [none, 92.5, 89.6]) == Span {
      changes: ["5.2 sensor a silent unchecked", "5.2 switch a b"],
      readings: List.filled(17, "b 90 agreed"),
    }
  })
}

test "a sensor is corrected while it's excluded, and only for the measurement that lists it" {
  with_control(config: config_with(depth: `{"b": 4.2}`), () => {
    var trial = Trial(:depth)
    _ = trial.play_until(1s, _ => [100, 95.8])
    expect trial.summary() == ["a", "a trusted agreed", "b trusted agreed"]
    expect ask("exclude depth b") == ["ok"]
    _ = trial.play_until(2s, _ => [100, 96.05])
    expect show("depth")[2] == "latest b excluded unchecked 2 100.25"

    _ = send("bridge", "subscribe tension\n")
    publish("tension b 2 100 1 95.8")
    expect receive("bridge").last() == "reading tension 3 b 95.8 unchecked"
  })
}

test "a wrong offset gets its sensor outvoted, and then found stray" {
  with_control(config: config_with(depth: `{"a": 10}`), () => {
    var trial = Trial(:depth)
    first = trial.play_until(100ms, _ => [100, 100, 100])
    expect first.readings == ["a 110 unchecked"]
    expect first.changes.last_items(3) == [
      "0.0 sensor a trusted outvoted",
      "0.0 sensor b trusted agreed",
      "0.0 sensor c trusted agreed",
    ]
    expect trial.play_until(4s, _ => [100, 100, 100]) == Span {
      changes: ["2.0 sensor a stray outvoted", "2.0 switch a b"],
      readings: List.filled(20, "b 100 agreed"),
    }
  })
}

test "a sensor with an offset is still found frozen" {
  with_control(config: config_with(heading: `{"a": 1.5}`), () => {
    var trial = Trial(:heading)
    span = trial.play_until(6.4s, round => {
      heading = F64(10_150 + 3 * round) / 100
      [100, heading, heading]
    })

    expect span.changes[5..] == ["6.3 sensor a frozen unchecked", "6.3 switch a b"]
    expect span.readings == ["a 101.5 unchecked"] + List<Text>.filled(63, "a 101.5 agreed")
  })
}

test "a value has to be in range both before and after it's corrected" {
  with_control(config: config_with(heading: `{"a": -90}`, depth: `{"a": 5, "b": -5}`), () => {
    _ = send("bridge", "subscribe depth\nsubscribe heading\n")
    publish("depth a 1 5000 1 999999995")
    expect receive("bridge").last() == "reading depth 3 a 1000000000 unchecked"

    since = checkpoint()
    publish("depth a 1 5000 2 999999996")
    expect receive("bridge") == []
    expect since.was_logged("999999996") and since.was_logged("offset takes the value beyond")
    expect show("depth") == ["showing depth a - 1", "latest a trusted unchecked 1 1000000000"]

    publish("depth a 1 5000 2 7.000001")
    expect receive("bridge") == ["reading depth 4 a 12.000001 unchecked"]

    publish("depth b 2 5000 1 1000000001")
    publish("heading a 1 5000 1 400")
    publish("depth b 2 5000 1 -999999996")
    expect receive("bridge") == []
    expect since.was_logged("each in its range") and since.was_logged("from 0 to 360")
    expect show("depth").size == 2 and show("heading") == ["showing heading - - 0"]
  })
}

test "an excluded sensor's report is ignored too if its offset takes it out of range" {
  with_control(config: config_with(depth: `{"a": 5}`), () => {
    publish("depth a 1 5000 1 100")
    expect command("exclude depth a") == ["ok"]
    publish("depth a 1 5000 2 999999996")
    expect show("depth")[1] == "latest a excluded unchecked 1 105"
  })
}

test "a heading that's corrected across north agrees, and is forwarded on the compass" {
  with_control(config: config_with(heading: `{"a": 2.5, "b": -2.5}`), () => {
    var trial = Trial(:heading)
    _ = trial.play_until(1s, _ => [358, 2, 360])
    expect trial.play_until(2s, _ => [358, 2, 360])
      == Span { readings: List.filled(10, "a 0.5 agreed") }
    expect show("heading")[2..]
      == ["latest b trusted agreed 2 359.5", "latest c trusted agreed 3 360"]
  })
}

test "no digit of any offset or value is lost on the way to a display or an operator" (
  offset: Value,
  reported: Value,
) {
  with_control(config: config_with(depth: "\{\"a\": {offset}}"), () => {
    _ = send("bridge", "subscribe depth\n")
    publish("depth a 1 5000 1 {reported}")
    millionths = reported.units + offset.units
    if millionths.abs() > 1_000_000_000_000_000 {
      expect receive("bridge") == [] and show("depth") == ["showing depth - - 0"]
    } else {
      sum = Number.units(millionths).text().without_trailing_zeros()
      expect receive("bridge").last() == "reading depth 3 a {sum} unchecked"
      expect show("depth")[1] == "latest a trusted unchecked 1 {sum}"
    }
  })
}

test "orders and a restart don't correct a value again" {
  with_control(config: config_with(depth: `{"b": 4.2}`), () => {
    publish("depth b 2 60000 1 95.8")
    expect command("prefer depth b\nexclude depth b\nrestore depth b") == ["ok", "ok", "ok"]
    expect show("depth")[1] == "latest b probation unchecked 2 100"

    expect command("exclude depth b") == ["ok"]
    restart()
    expect command("show depth")[1] == "latest b excluded unchecked - - -"
    publish("depth b 2 60000 2 95.8")
    expect show("depth")[1] == "latest b excluded unchecked 2 100"
  })
}

test "listing a sensor doesn't make it known" {
  offsets = each(`{"b": 4.2}`, `{}`, `{"b": 0}`, `{"b": 1000000000, "c": -1000000000}`)
  with_control(config: config_with(depth: offsets), () => {
    expect command("show depth\nexclude depth b") == ["showing depth - - 0", "error unknown-sensor"]
  })
}

test "a bad offset or name stops the broker, with its line and the reason" {
  (offsets, reason) = each(
    (`{"b": "north"}`, "must be a number"),
    (`{"b": null}`, "is null"),
    (`{"b": 0.1234567}`, "at most 6 digits"),
    (`{"b": 1000000001}`, "must be -1000000000 to 1000000000"),
    (`{"b": -1000000000.000001}`, "must be -1000000000 to 1000000000"),
    (`{"-b": 1}`, "name must be 1 to 64 letters"),
    (`{"b": 1, "b": 2}`, "twice"),
    (`[4.2]`, "offsets must be an object"),
    (`null`, "offsets is null"),
  )
  with_stopped_broker(config_with(depth: offsets), () => {
    expect_refusal(usual_options, exit_code: 2, [`"vessel.json":4:`, reason])
  })
}
