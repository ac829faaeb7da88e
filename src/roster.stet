// Which reports a measurement takes, and which sensors it admits and forgets.
import ./measurement { Measurement, max_sensors }
import ./name { Name }
import ./report { Report }
import ./rules {
  announced_status, has_place, has_same_exclusions, has_sensor, has_unique_names, is_acceptable,
  is_corrected,
}
import ./sensor { Sensor }

pub table Refusal  | reason: Literal {
  out_of_range     | "a compass value has to be from 0 to 360"
  out_of_order     | "its sequence number is no higher than the sensor's last"
  too_many_sensors | "the measurement has too many sensors that are reporting"
  offset_too_far   | "its sensor's offset takes the value beyond 1000000000 or -1000000000"
}

// Returns the report with its value corrected.
pub fn accept(
  measurement: Measurement,
  sensors: [Sensor],
  report: Report,
  now: MonotonicTime,
) -> Report fails Refusal {
  proved require has_unique_names(sensors)

  claim succeeds == is_acceptable(measurement, sensors, report, now)
  claim if succeeds {
    is_corrected(measurement, report, result.value)
      and result == Report { ..report, value: result.value }
  }

  if not measurement.scale.allows(report.value) { fail Refusal.out_of_range }
  if sensors.first_where(sensor => sensor.name == report.sensor) is some(sensor) {
    if sensor.is_stale(report, now) { fail Refusal.out_of_order }
  } else if sensors.size >= max_sensors
      and not sensors.any(sensor => sensor.may_be_forgotten(now)) {
    fail Refusal.too_many_sensors
  }

  value = measurement.corrected(report.sensor, report.value) else fail Refusal.offset_too_far
  Report { ..report, value }
}

// Makes an accepted report its sensor's latest, and returns the name of any sensor that had to make
// room. `began_at` is the time of the measurement's first report.
pub fn record(
  measurement: Measurement,
  edit sensors: List<Sensor>,
  report: Report,
  began_at: MonotonicTime,
  now: MonotonicTime,
) -> Name? {
  proved require has_unique_names(sensors) and sensors.size <= max_sensors
  proved require has_place(sensors, report, now)

  claim has_unique_names(sensors) and (old sensors).size <= sensors.size <= max_sensors
  claim has_sensor(sensors, report.sensor) and has_same_exclusions(old sensors, sensors)
  claim every name: Name {
    announced_status(sensors, name)
      == if result == name { none } else { announced_status(old sensors, name) }
  }

  claim every sensor in sensors {
    if sensor.name == report.sensor {
      sensor.has_heard(report, now)
    } else {
      (old sensors).has(sensor)
    }
  }

  claim every before in old sensors {
    if result == before.name {
      before.is_overdue(now)
        and not before.is_excluded
        and sensors.size == max_sensors
        and not has_sensor(sensors, before.name)
    } else {
      has_sensor(sensors, before.name)
    }
  }

  claim every before in old sensors {
    every sensor in sensors {
      if before.name == report.sensor == sensor.name {
        sensor.follows(before, measurement, report, now)
      }
    }
  }

  claim if not has_sensor(old sensors, report.sensor) {
    is_early = now - began_at < Duration.from_ms(measurement.probation_ms)
    sensors.last() == Sensor(report, now, is_trusted: is_early and old sensors.size < max_sensors)
  }

  edit sensor = sensors.first_where(sensor => sensor.name == report.sensor)
    else return admit(measurement, edit sensors, report, began_at, now)
  sensor.hear(measurement, report, now)
  none
}

// The first sensors are trusted at once, so that displays aren't blank after a start. One that
// joins later may be a failed sensor under a new name, so it serves a probation.
fn admit(
  measurement: Measurement,
  edit sensors: List<Sensor>,
  report: Report,
  began_at: MonotonicTime,
  now: MonotonicTime,
) -> Name? {
  is_full = sensors.size >= max_sensors
  forgotten = if is_full { forget_longest_silent(edit sensors, now) } else { none }

  // Once any sensor has been forgotten, a newcomer might be that one.
  is_early = now - began_at < measurement.probation() and not is_full
  sensors.push(Sensor(report, now, is_trusted: is_early))
  forgotten
}

// Without this, the names of replaced sensors would in time leave no room for a new one.
fn forget_longest_silent(edit sensors: List<Sensor>, now: MonotonicTime) -> Name {
  index = sensors.find_min_by(sensor => {
    (not sensor.may_be_forgotten(now), sensor.heard?.at else MonotonicTime.distant_past())
  }) else panic("the panel is full")

  sensors.remove(index).name
}
