// Which sensor the displays follow, and which of its readings they get.
import ./judging
import ./measurement { Measurement }
import ./name { Name }
import ./rules {
  has_due_verdicts, has_unique_names, is_best, is_due_switch, is_mostly_accurate,
  is_outvoted_by_the_rest, is_safe_to_forward, majority_prevails,
}
import ./sensor { Sensor }
import ./value { Value }
import ./vote { Verdict, is_far_off }

// So that displays don't switch for nothing, the current source stays between equal ranks, and
// while it's outvoted but not yet stray.
pub fn choose_source(sensors: [Sensor], current: Name?, preferred: Name?) -> Name? {
  proved require has_unique_names(sensors)

  claim is_best(result, sensors, preferred) and is_due_switch(current, result, sensors, preferred)

  candidates = sensors.filter(sensor => {
    sensor.standing is :trusted and (sensor.verdict is not :outvoted or current == sensor.name)
  })

  best = try candidates.min_by(sensor => {
    heard = sensor.heard else panic("a trusted sensor has been heard")
    (preferred != sensor.name, heard.rank, current != sensor.name, heard.first_at)
  })

  best.name
}

// The source's latest reading, while the displays haven't had it.
pub type Unsent =
  | fresh     // it has just arrived
  | withheld  // it was outvoted when it arrived

// The first sensor to see a sudden change is outvoted until the others report it too. So a withheld
// reading isn't dropped, but it has to wait for a majority.
table is_cleared(unsent: Unsent, verdict: Verdict) -> Bool {
  _         | :outvoted               => false
  :fresh    | _                       => true
  :withheld | :agreed                 => true
  :withheld | :disputed or :unchecked => false
}

// `value` is the source's latest.
pub fn may_forward(
  measurement: Measurement,
  sensors: [Sensor],
  source: Sensor,
  value: Value,
  unsent: Unsent,
  now: MonotonicTime,
) -> Bool {
  proved require has_due_verdicts(measurement, sensors, now)
  proved require sensors.has(source) and source.is_live(now) and source.heard?.value == value

  claim if result { is_safe_to_forward(measurement, sensors, value, now) }
  claim result
    == (is_cleared(unsent, source.verdict)
      and not is_outvoted_by_the_rest(measurement, sensors, value, now))

  if not is_cleared(unsent, source.verdict) { return false }
  prove every truth: Value {
    if is_mostly_accurate(measurement, sensors, truth, now) {
      not is_far_off(measurement.scale, measurement.tolerance, value, truth)
    }
  } by {
    majority_prevails(measurement, sensors, source, value, truth, now)
  }

  // The latest review may have changed who's stray, so that a recount would now outvote the source.
  judging.hold_vote(measurement, sensors, now).verdict(value) is not :outvoted
}
