// The rule for a freeze. A sensor's *witnesses* are the other sensors that aren't silent, frozen,
// stray or excluded, and the rest are its *dropouts*. Only the steps that a sensor takes as a
// witness count here. A sensor is found frozen when both of these hold:
// 1. More than half of its witnesses kept moving for `freeze_after` while it was still. A dropout
//    that may have stopped is counted as a witness that didn't.
// 2. One of them did so in the time since most of its witnesses began to move, which starts again
//    at each review at which they aren't moving.
// It stays frozen until its value changes or it's restored. motion.stet defines "still" and
// "moving".
import ./measurement { Measurement }
import ./motion {
  Motion, Stillness, is_moving, is_moving_by_rule, kept_moving, kept_moving_by_rule,
}
import ./rules { has_sensor, has_unique_names }
import ./sensor { Sensor }
import ./value { Value }

// This comes before the vote, so that a frozen sensor takes no part in it.
pub fn mark_frozen(measurement: Measurement, edit sensors: List<Sensor>, now: MonotonicTime) {
  claim has_due_freezes(measurement, old sensors, sensors, now)
  claim freezes_none_early(measurement, old sensors, sensors)
  claim every i, sensor in sensors { sensor.differs_only_in_freeze((old sensors)[i]) }

  is_found = sensors.map(sensor => should_freeze(measurement, sensors, sensor, now))
  for index, edit sensor in sensors {
    if is_found[index] { sensor.mark_frozen() }
  }
}

fn should_freeze(
  measurement: Measurement,
  sensors: [Sensor],
  sensor: Sensor,
  now: MonotonicTime,
) -> Bool {
  claim result == should_freeze_by_rule(measurement, sensors, sensor, now)

  since = sensor.witnesses_moving_since else return false
  heard = sensor.heard else return false
  still = heard.stillness()

  // This is only to save work, since a sensor is seldom still for long while the others move.
  if still.until - still.from < measurement.freeze_after() { return false }

  witnesses = sensors.filter_map(other => {
    if other.name != sensor.name and other.has_no_fault(now) { other.heard?.motion } else { none }
  })

  dropouts = sensors.filter_map(other => {
    if other.name != sensor.name and not other.has_no_fault(now) {
      other.heard?.motion
    } else {
      none
    }
  })

  prove witnesses == witnesses_of(sensors, sensor, now)
    and dropouts == dropouts_of(sensors, sensor, now)
  most_kept_moving(measurement, still, since, witnesses, dropouts, now)
}

// The rule's two conditions. `since` is when most of the witnesses began to move.
fn most_kept_moving(
  measurement: Measurement,
  still: Stillness,
  since: MonotonicTime,
  witnesses: [Motion],
  dropouts: [Motion],
  now: MonotonicTime,
) -> Bool {
  claim result == most_kept_moving_by_rule(measurement, still, since, witnesses, dropouts, now)

  moved = witnesses.count(witness => kept_moving(witness.witness_run, still, measurement, now))
  stopped = dropouts.count(dropout => may_have_stopped(dropout, still, measurement, now))
  still_since = Stillness { ..still, from: max(still.from, since) }
  moved > (witnesses.size + stopped) / 2
    and witnesses.any(witness => kept_moving(witness.witness_run, still_since, measurement, now))
}

// A sensor is taken to be moving for a while after a step, even if that was a single jump. If it
// drops out then, no later step can confirm it. So it may have stopped, until the time for which it
// did keep moving and the time since it dropped out add up to `freeze_after`.
fn may_have_stopped(
  dropout: Motion,
  still: Stillness,
  measurement: Measurement,
  now: MonotonicTime,
) -> Bool {
  claim result == may_have_stopped_by_rule(dropout, still, measurement, now)

  run = dropout.witness_run else return false
  moved_for = max(run.overlap(still), 0s)
  is_moving(run, measurement, dropout.witness_until)
    and moved_for < measurement.freeze_after() - (now - dropout.witness_until)
}

// Notes since when most of each sensor's witnesses have been moving. This comes after the vote,
// since the witnesses then stay the same until the next review.
pub fn time_witnesses(measurement: Measurement, edit sensors: List<Sensor>, now: MonotonicTime) {
  proved require has_unique_names(sensors)

  claim has_due_witness_times(measurement, old sensors, sensors, now)
  claim every i, sensor in sensors { sensor.differs_only_in_witness_time((old sensors)[i]) }

  // Each sensor takes its own score from the total, which saves a count for each.
  total = sensors.sum(sensor => moving_score(measurement, sensor, now))
  are_most_moving = sensors.map(sensor => total - moving_score(measurement, sensor, now) > 0)
  prove every i, sensor in sensors {
    are_most_moving[i] == most_witnesses_are_moving(measurement, sensors, sensor, now)
  } by {
    scores_add_up(measurement, sensors, sensor, now)
  }

  for index, edit sensor in sensors {
    invariant every i in 0..index {
      sensors[i].witnesses_moving_since
        == if are_most_moving[i] { (old sensors)[i].witnesses_moving_since else now } else { none }
    }

    sensor.time_witnesses(are_most_moving[index], now)
  }

  prove every i, sensor in sensors {
    are_most_moving[i] == most_witnesses_are_moving(measurement, sensors, sensor, now)
  } by {
    same_witnesses(old sensors, sensors, (old sensors)[i], sensor, now)
  }
}

// 1 for a witness that's moving, -1 for one that isn't, and 0 for a dropout.
fn moving_score(measurement: Measurement, sensor: Sensor, now: MonotonicTime) -> Int {
  heard = sensor.heard else return 0
  if not sensor.has_no_fault(now) { return 0 }
  if is_moving(heard.motion.witness_run, measurement, now) { 1 } else { -1 }
}

// Whenever they come, a sensor's first three reports can't make another look frozen.
pub fn two_jumps_freeze_nobody(
  measurement: Measurement,
  still: Stillness,
  values: [Value; 3],
  times: [MonotonicTime; 3],
  is_witness: [Bool; 3],
  since: MonotonicTime,
  dropouts: [Motion],
  now: MonotonicTime,
) -> Bool {
  claim result

  var jumpy = Motion(values[0], times[0])
  jumpy.observe(measurement, values[0], values[1], is_witness[1], times[1])
  jumpy.observe(measurement, values[1], values[2], is_witness[2], times[2])
  not most_kept_moving(measurement, still, since, [jumpy], dropouts, now)
}

// The terms of the claims. They mustn't call the code above, or one slip would change both.

// Whether the frozen sensors are those that already were, and those that the rule finds.
pub spec fn has_due_freezes(
  measurement: Measurement,
  before: [Sensor],
  after: [Sensor],
  now: MonotonicTime,
) -> Bool {
  before.size == after.size and every i, sensor in before {
    after[i].is_frozen
      == (sensor.is_frozen or should_freeze_by_rule(measurement, before, sensor, now))
  }
}

pub spec fn should_freeze_by_rule(
  measurement: Measurement,
  sensors: [Sensor],
  sensor: Sensor,
  now: MonotonicTime,
) -> Bool {
  opaque
  since = sensor.witnesses_moving_since else return false
  heard = sensor.heard else return false
  most_kept_moving_by_rule(
    measurement,
    Stillness { from: heard.motion.still_from, until: heard.at },
    since,
    witnesses_of(sensors, sensor, now),
    dropouts_of(sensors, sensor, now),
    now,
  )
}

pub spec fn witnesses_of(sensors: [Sensor], sensor: Sensor, now: MonotonicTime) -> [Motion] {
  sensors.filter_map(other => {
    if other.name != sensor.name and other.is_faultless(now) { other.heard?.motion } else { none }
  })
}

spec fn dropouts_of(sensors: [Sensor], sensor: Sensor, now: MonotonicTime) -> [Motion] {
  sensors.filter_map(other => {
    if other.name != sensor.name and not other.is_faultless(now) {
      other.heard?.motion
    } else {
      none
    }
  })
}

spec fn most_kept_moving_by_rule(
  measurement: Measurement,
  still: Stillness,
  since: MonotonicTime,
  witnesses: [Motion],
  dropouts: [Motion],
  now: MonotonicTime,
) -> Bool {
  still_since = Stillness { from: max(since, still.from), until: still.until }
  2 * witnesses.count(witness => kept_moving_by_rule(witness.witness_run, still, measurement, now))
      > witnesses.size
        + dropouts.count(dropout => may_have_stopped_by_rule(dropout, still, measurement, now))
    and any witness in witnesses {
      kept_moving_by_rule(witness.witness_run, still_since, measurement, now)
    }
}

spec fn may_have_stopped_by_rule(
  dropout: Motion,
  still: Stillness,
  measurement: Measurement,
  now: MonotonicTime,
) -> Bool {
  run = dropout.witness_run else return false
  owed = Duration.from_ms(measurement.freeze_after_ms) - (now - dropout.witness_until)
  is_moving_by_rule(run, measurement, dropout.witness_until)
    and owed > 0s
    and min(still.until, run.last_step) - max(still.from, run.first_step) < owed
}

// Rule 10: a sensor's time toward a freeze starts again at every review that doesn't leave most of
// its witnesses moving.
pub spec fn has_due_witness_times(
  measurement: Measurement,
  before: [Sensor],
  after: [Sensor],
  now: MonotonicTime,
) -> Bool {
  opaque
  before.size == after.size and every i, sensor in after {
    sensor.witnesses_moving_since
      == if most_witnesses_are_moving(measurement, after, sensor, now) {
        before[i].witnesses_moving_since else now
      } else {
        none
      }
  }
}

spec fn most_witnesses_are_moving(
  measurement: Measurement,
  sensors: [Sensor],
  sensor: Sensor,
  now: MonotonicTime,
) -> Bool {
  witnesses = witnesses_of(sensors, sensor, now)
  2 * witnesses.count(witness => is_moving_by_rule(witness.witness_run, measurement, now))
    > witnesses.size
}

// Rule 10: no sensor is found frozen before it has been still for `freeze_after_ms`, all of it
// while most of its witnesses were moving.
pub spec fn freezes_none_early(
  measurement: Measurement,
  before: [Sensor],
  after: [Sensor],
) -> Bool {
  limit = Duration.from_ms(measurement.freeze_after_ms)
  before.size == after.size and every i, sensor in after {
    if sensor.is_frozen and not before[i].is_frozen {
      sensor.heard is some(heard)
        and heard.at - heard.motion.still_from >= limit
        and before[i].witnesses_moving_since is some(since)
        and heard.at - since >= limit
    }
  }
}

proof fn scores_add_up(
  measurement: Measurement,
  sensors: [Sensor],
  sensor: Sensor,
  now: MonotonicTime,
) {
  require has_unique_names(sensors)
  require every other in sensors { other.name != sensor.name or identical(other, sensor) }

  spec witnesses = witnesses_of(sensors, sensor, now)
  claim 2 * witnesses.count(witness => is_moving_by_rule(witness.witness_run, measurement, now))
      - witnesses.size
    == sensors.sum(each => moving_score(measurement, each, now))
      - if has_sensor(sensors, sensor.name) { moving_score(measurement, sensor, now) } else { 0 }

  if sensors.size > 0 {
    scores_add_up(measurement, sensors[..sensors.size - 1], sensor, now)
  }
}

pub proof fn same_witnesses(
  before: [Sensor],
  after: [Sensor],
  sensor: Sensor,
  later: Sensor,
  now: MonotonicTime,
) {
  require before.size == after.size and sensor.name == later.name
  require every i, other in after {
    other.name == before[i].name
      and other.heard == before[i].heard
      and other.is_faultless(now) == before[i].is_faultless(now)
  }

  claim witnesses_of(before, sensor, now) == witnesses_of(after, later, now)

  if after.size > 0 {
    same_witnesses(before[..after.size - 1], after[..after.size - 1], sensor, later, now)
  }
}
