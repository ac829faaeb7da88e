// What subscribers are told about a measurement.
import ./name { Name }
import ./sensor { Standing }
import ./value { Value }
import ./vote { Verdict }

pub type Event =
  | status(sensor: Name, standing: Standing, verdict: Verdict)
  | forgotten(sensor: Name)
  | switch(previous: Name?, next: Name?)
  | reading(sensor: Name, value: Value, verdict: Verdict)

// Returns the line that subscribers get for the event at `position` of a measurement's stream.
pub fn Event.line(self, measurement: Name, position: Int) -> Text {
  place = "{measurement} {position}"
  match self {
    :status(sensor, standing, verdict) => "sensor {place} {sensor} {standing.name} {verdict.name}\n"
    :forgotten(sensor) => "forgotten {place} {sensor}\n"
    :switch(previous, next) => "switch {place} {previous else "-"} {next else "-"}\n"
    :reading(sensor, value, verdict) =>
      "reading {place} {sensor} {value.text().without_trailing_zeros()} {verdict.name}\n"
  }
}

expect Event.switch(none, "gyro1").line("heading", 1) == "switch heading 1 - gyro1\n"

expect Event.reading("gyro1", 350, :agreed).line("heading", 2)
  == "reading heading 2 gyro1 350 agreed\n"
