// Finds the sensors that are shown as disputed though the vote doesn't say so, because still and
// moving sensors disagree. This comes after the judging, and only changes a word on the displays.
import ./measurement { Measurement }
import ./rules { is_due_warning }
import ./sensor { Sensor }

// Returns whether each sensor has a warning.
pub fn find_all(measurement: Measurement, sensors: [Sensor], now: MonotonicTime) -> List<Bool> {
  claim result.size == sensors.size and every i, sensor in sensors {
    result[i] == is_due_warning(measurement, sensors, sensor, now)
  }

  is_majority_stuck = sensors.any(sensor => outruns_majority(measurement, sensors, sensor, now))
  sensors.map(sensor => match sensor.verdict {
    :agreed => is_majority_stuck
    :unchecked => sensor.is_present(now) and sensors.any(other => {
      contradicts_lone_voter(measurement, sensor, other, now)
        or contradicts_lone_voter(measurement, other, sensor, now)
    })
    :outvoted | :disputed => false
  })
}

// Sensors that have stuck together look just like steady ones beside one that's wild.
fn outruns_majority(
  measurement: Measurement,
  sensors: [Sensor],
  sensor: Sensor,
  now: MonotonicTime,
) -> Bool {
  sensor.verdict is :outvoted and sensors.all(other => {
    other.verdict is not :agreed or sensor.motion.leaves_behind(other.motion, measurement, now)
  })
}

// The frozen sensor may be the one that's right, if the value is steady and the voter is wild.
fn contradicts_lone_voter(
  measurement: Measurement,
  sensor: Sensor,
  voter: Sensor,
  now: MonotonicTime,
) -> Bool {
  sensor.is_frozen
    and sensor.is_present(now)
    and voter.verdict is :unchecked
    and voter.votes(now)
    and measurement.scale.distance(sensor.value, voter.value) > measurement.tolerance
}
