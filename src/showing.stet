// The reply to an operator's `show`.
import ./panel { Panel }
import ./sensor { Sensor }

// The standings and verdicts are those of the latest review, which the displays were told of.
pub fn lines(panel: Panel, now: MonotonicTime) -> Text {
  names = "{panel.measurement.name} {panel.source else "-"} {panel.preferred else "-"}"
  var text = "showing {names} {panel.sensors.size}\n"
  for sensor in panel.sensors.sorted_by(sensor => sensor.name[..]) {
    status = "{sensor.standing.name} {sensor.shown_verdict.name}"
    text.add("latest {sensor.name} {status} {latest_report(sensor, now)}\n")
  }

  text
}

fn latest_report(sensor: Sensor, now: MonotonicTime) -> Text {
  heard = sensor.heard else return "- - -"
  "{heard.rank} {heard.value.text().without_trailing_zeros()} {(now - heard.at).ms()}"
}
