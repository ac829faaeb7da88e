// The sensors of one measurement, and the choice of its source. Nothing here uses a port.
import ./event { Event }
import ./measurement { Measurement }
import ./name { Name }
import ./report { Report }
import ./sensor { Sensor }

pub const max_sensors = 32

pub type Panel {
  pub readonly measurement: Measurement,
  pub readonly sensors: List<Sensor> = [],  // in the order that they were first heard
  pub readonly source: Name? = none,
}

pub table Refusal  | reason: Literal {
  out_of_range     | "a compass value has to be from 0 to 360"
  out_of_order     | "its sequence number is no higher than the sensor's last"
  too_many_sensors | "the measurement has too many sensors"
}

pub fn Panel.new(measurement: Measurement) -> Panel { Panel { measurement } }

// Takes a sensor's report, and returns what subscribers have to be told.
pub fn Panel.receive(edit self, report: Report) -> List<Event> fails Refusal {
  if not @measurement.scale.allows(report.value) { fail :out_of_range }
  if edit @sensors.first_where(sensor => sensor.name == report.sensor) is some(sensor) {
    if sensor.has_passed(report) { fail :out_of_order }
    sensor.hear(report)
  } else {
    if @sensors.size >= max_sensors { fail :too_many_sensors }
    @sensors.push(Sensor(report))
  }

  var events = List<Event>()
  best = choose_source(@sensors, @source)
  if best != @source {
    events.push(:switch(@source, best))
    @source = best
  }

  if @source == report.sensor { events.push(:reading(report.sensor, report.value)) }
  events
}

// Between equal ranks the current source stays, so that displays don't switch for nothing.
fn choose_source(sensors: [Sensor], current: Name?) -> Name? {
  best = try sensors.min_by(sensor => (sensor.rank, current != sensor.name))
  best.name
}
