// Finds the sensors that are shown as disputed though the vote doesn't say so, because still and
// moving sensors disagree. This comes after the judging, and only changes a word on the displays.
// Any step counts here, even a stray sensor's, which is unlike the rule in freeze.stet.
import ./measurement { Measurement }
import ./motion { Stillness, kept_moving, kept_moving_by_rule }
import ./sensor { Sensor }

// Returns whether each sensor has a warning.
pub fn find_all(measurement: Measurement, sensors: [Sensor], now: MonotonicTime) -> List<Bool> {
  claim result.size == sensors.size and every i, sensor in sensors {
    result[i] == is_due_warning(measurement, sensors, sensor, now)
  }

  is_majority_stuck =
    sensors.any(sensor => moves_beside_still_majority(measurement, sensors, sensor, now))
  sensors.map(sensor => match sensor.verdict {
    :agreed => is_majority_stuck
    :unchecked => sensor.is_present(now) and sensors.any(other => {
      contradicts_lone_voter(measurement, sensor, other, now)
        or contradicts_lone_voter(measurement, other, sensor, now)
    })
    :outvoted | :disputed => false
  })
}

// Sensors that have stuck together look just like steady ones beside one that's wild.
fn moves_beside_still_majority(
  measurement: Measurement,
  sensors: [Sensor],
  sensor: Sensor,
  now: MonotonicTime,
) -> Bool {
  if sensor.verdict is not :outvoted { return false }
  run = sensor.heard?.motion.run
  sensors.all(other => {
    other.verdict is not :agreed
      or (other.heard is some(heard) and kept_moving(run, heard.stillness(), measurement, now))
  })
}

// The frozen sensor may be the one that's right, if the value is steady and the voter is wild.
fn contradicts_lone_voter(
  measurement: Measurement,
  sensor: Sensor,
  voter: Sensor,
  now: MonotonicTime,
) -> Bool {
  sensor.is_frozen
    and sensor.is_present(now)
    and voter.verdict is :unchecked
    and voter.votes(now)
    and sensor.heard is some(frozen)
    and voter.heard is some(voted)
    and measurement.scale.distance(frozen.value, voted.value) > measurement.tolerance
}

// The terms of the claims. They mustn't call the code above, or one slip would change both.

// A lone voter is one that's live and unchecked. It's in dispute with each frozen sensor that isn't
// silent or excluded, and is further than the tolerance from it.
spec fn is_frozen_dispute(
  measurement: Measurement,
  frozen: Sensor,
  voter: Sensor,
  now: MonotonicTime,
) -> Bool {
  voter.is_live(now)
    and voter.verdict is :unchecked
    and frozen.is_frozen
    and not frozen.is_overdue(now)
    and not frozen.is_excluded
    and frozen.is_further_than(measurement.tolerance, voter, measurement)
}

// Whether one outvoted sensor kept moving while each sensor that's agreed was still.
spec fn has_stuck_majority(
  measurement: Measurement,
  sensors: [Sensor],
  now: MonotonicTime,
) -> Bool {
  any mover in sensors {
    mover.verdict is :outvoted and every held in sensors {
      if held.verdict is :agreed {
        held.heard is some(heard)
          and kept_moving_by_rule(
            mover.heard?.motion.run,
            Stillness { from: heard.motion.still_from, until: heard.at },
            measurement,
            now,
          )
      }
    }
  }
}

spec fn is_due_warning(
  measurement: Measurement,
  sensors: [Sensor],
  sensor: Sensor,
  now: MonotonicTime,
) -> Bool {
  if sensor.verdict is :agreed { return has_stuck_majority(measurement, sensors, now) }
  sensor.verdict is :unchecked and any other in sensors {
    is_frozen_dispute(measurement, sensor, other, now)
      or is_frozen_dispute(measurement, other, sensor, now)
  }
}

// Whether each sensor is shown with its verdict, or as disputed just if it's due a warning.
pub spec fn has_due_warnings(
  measurement: Measurement,
  sensors: [Sensor],
  now: MonotonicTime,
) -> Bool {
  every sensor in sensors {
    sensor.shown_verdict
      == if is_due_warning(measurement, sensors, sensor, now) { :disputed } else { sensor.verdict }
  }
}
