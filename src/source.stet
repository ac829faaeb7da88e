// Which sensor the displays follow.
import ./name { Name }
import ./rules { has_unique_names, is_best, is_due_switch }
import ./sensor { Sensor }

// So that displays don't switch for nothing, the current source stays between equal ranks, and
// while it's outvoted but not yet stray.
pub fn choose_source(sensors: [Sensor], current: Name?, preferred: Name?) -> Name? {
  proved require has_unique_names(sensors)

  claim is_best(result, sensors, preferred) and is_due_switch(current, result, sensors, preferred)

  candidates = sensors.filter(sensor => {
    sensor.standing is :trusted and (sensor.verdict is not :outvoted or current == sensor.name)
  })

  best = try candidates.min_by(sensor => {
    first_heard_at = sensor.first_heard_at else MonotonicTime.distant_future()
    (preferred != sensor.name, sensor.rank, current != sensor.name, first_heard_at)
  })

  best.name
}
