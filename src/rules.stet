// The terms of the claims about a measurement's sensors. They restate README.md and NOTES.md, whose
// rule numbers they use. They mustn't call the code that they judge, or one slip would change both.
import ./event { Event, status_shown }
import ./freeze {
  freezes_none_early, has_due_freezes, has_due_witness_times, should_freeze_by_rule,
}
import ./measurement { Measurement }
import ./name { Name }
import ./orders { Order }
import ./report { Report }
import ./sensor { Sensor, Status }
import ./value { Value }
import ./vote {
  any_has_backing, deciding_values, due_verdict, far_off_is_outvoted, has_backing, is_accurate,
  is_far_off,
}
import ./warning { has_due_warnings }

pub spec fn has_sensor(sensors: [Sensor], name: Name) -> Bool {
  any sensor in sensors { sensor.name == name }
}

pub spec fn has_unique_names(sensors: [Sensor]) -> Bool {
  every i, a in sensors {
    every j, b in sensors { i == j or a.name != b.name }
  }
}

pub spec fn is_excluded(sensors: [Sensor], name: Name) -> Bool {
  any sensor in sensors { sensor.name == name and sensor.is_excluded }
}

pub spec fn has_same_exclusions(before: [Sensor], after: [Sensor]) -> Bool {
  every name: Name { is_excluded(after, name) == is_excluded(before, name) }
}

// The reported value and its own sensor's offset, added up in millionths.
spec fn offset_sum(measurement: Measurement, report: Report) -> Int {
  report.value.units + (measurement.offsets.get(report.sensor)?.units else 0)
}

// Rule 9: whether `value` is the report's, corrected once. Only a heading that would be off the
// compass differs from the sum, and then by whole turns.
pub spec fn is_corrected(measurement: Measurement, report: Report, value: Value) -> Bool {
  sum = offset_sum(measurement, report)
  if measurement.scale is :linear or 0 <= sum <= 360_000_000 { return value.units == sum }
  0 <= value < 360 and (sum - value.units).floor_mod(360_000_000) == 0
}

// Whether the sensor's latest is this report, with its value corrected.
pub spec fn is_latest(
  measurement: Measurement,
  sensor: Sensor,
  report: Report,
  now: MonotonicTime,
) -> Bool {
  sensor.heard is some(heard)
    and is_corrected(measurement, report, heard.value)
    and sensor.has_heard(Report { ..report, value: heard.value }, now)
}

// Rule 9: the corrected report is its sensor's latest, and no other sensor's latest has changed.
pub spec fn is_recorded(
  measurement: Measurement,
  before: [Sensor],
  after: [Sensor],
  report: Report,
  now: MonotonicTime,
) -> Bool {
  any sensor in after {
    sensor.heard is some(heard)
      and is_corrected(measurement, report, heard.value)
      and is_heard(before, after, Report { ..report, value: heard.value }, now)
  }
}

// The same, of a report that has been corrected already.
pub spec fn is_heard(
  before: [Sensor],
  after: [Sensor],
  report: Report,
  now: MonotonicTime,
) -> Bool {
  has_sensor(after, report.sensor) and every sensor in after {
    if sensor.name == report.sensor {
      sensor.has_heard(report, now)
    } else {
      any earlier in before { sensor.has_same_input(earlier) }
    }
  }
}

// A newcomer is trusted at once only within a probation of the first report, and if there's room.
pub spec fn is_admitted_fairly(
  measurement: Measurement,
  before: [Sensor],
  after: [Sensor],
  report: Report,
  began_at: MonotonicTime,
  now: MonotonicTime,
) -> Bool {
  if has_sensor(before, report.sensor) or report.interval <= 0s { return true }
  is_early = now - began_at < Duration.from_ms(measurement.probation_ms)
  every sensor in after {
    if sensor.name == report.sensor {
      if is_early and before.size < 32 {
        sensor.standing is :trusted
      } else {
        sensor.standing is :probation and sensor.probation_served == 0s
      }
    }
  }
}

// Rule 8: no exclusion has begun or ended, and no excluded sensor is forgotten. Any other is only
// forgotten while it's silent, to make room in a full panel.
pub spec fn keeps_sensors(before: [Sensor], after: [Sensor], now: MonotonicTime) -> Bool {
  has_same_exclusions(before, after) and every sensor in before {
    has_sensor(after, sensor.name) or (sensor.is_overdue(now) and after.size == 32)
  }
}

// A report is taken unless it's off the compass, is beyond the linear range once it's corrected, or
// has no place.
pub spec fn is_acceptable(
  measurement: Measurement,
  sensors: [Sensor],
  report: Report,
  now: MonotonicTime,
) -> Bool {
  is_in_range = match measurement.scale {
    :compass => 0 <= report.value <= 360
    :linear => -1_000_000_000_000_000 <= offset_sum(measurement, report) <= 1_000_000_000_000_000
  }

  is_in_range and has_place(sensors, report, now)
}

// Whether a report is neither a repeat, nor from a 33rd sensor while each of the 32 is reporting or
// excluded.
pub spec fn has_place(sensors: [Sensor], report: Report, now: MonotonicTime) -> Bool {
  is_repeat = any sensor in sensors {
    sensor.name == report.sensor
      and sensor.heard is some(heard)
      and report.sequence <= heard.sequence
      and not sensor.is_overdue(now)
  }

  has_room = sensors.size < 32 or any sensor in sensors {
    sensor.name == report.sensor or (sensor.is_overdue(now) and not sensor.is_excluded)
  }

  not is_repeat and has_room
}

// Rule 9: a sensor with no offset has its value taken as it is, and no report refused for one.
pub proof fn no_offset_changes_nothing(
  measurement: Measurement,
  sensors: [Sensor],
  report: Report,
  value: Value,
  now: MonotonicTime,
) {
  require not measurement.offsets.has(report.sensor)
  require measurement.scale is :linear or 0 <= report.value <= 360

  claim is_corrected(measurement, report, value) == (value == report.value)
  claim is_acceptable(measurement, sensors, report, now) == has_place(sensors, report, now)
}

// A sensor that's off by just what its offset takes away is judged to be right, even across north,
// and no offset leaves a heading off the compass.
pub proof fn the_right_offset_gives_the_truth(
  measurement: Measurement,
  report: Report,
  value: Value,
  truth: Value,
  turns: Int,
) {
  require is_corrected(measurement, report, value)
  require measurement.scale is :compass or turns == 0
  require measurement.offsets.get(report.sensor) is some(offset)
    and report.value.units == truth.units - offset.units + turns * 360_000_000

  claim measurement.scale.distance(value, truth) == 0
  claim measurement.scale is :linear or 0 <= value <= 360
}

// A preferred sensor is ahead of 1, the best rank that a sensor can report.
spec fn due_rank(sensor: Sensor, preferred: Name?) -> Int? {
  if preferred == sensor.name { 0 } else { sensor.heard?.rank }
}

spec fn outranks(sensor: Sensor, other: Sensor, preferred: Name?) -> Bool {
  due_rank(sensor, preferred) is some(own) and due_rank(other, preferred) is some(its) and own < its
}

// The source is trusted, and no trusted sensor is passed over for a worse rank, or for no source at
// all, unless it's outvoted.
pub spec fn is_best(source: Name?, sensors: [Sensor], preferred: Name?) -> Bool {
  if source is none {
    return every other in sensors { other.standing is not :trusted or other.verdict is :outvoted }
  }

  any sensor in sensors {
    source == sensor.name and sensor.standing is :trusted and every other in sensors {
      other.standing is not :trusted
        or other.verdict is :outvoted
        or not outranks(other, sensor, preferred)
    }
  }
}

// Displays are never switched to an outvoted sensor, and only leave a trusted one for a better
// rank.
pub spec fn is_due_switch(
  previous: Name?,
  next: Name?,
  sensors: [Sensor],
  preferred: Name?,
) -> Bool {
  previous == next
    or (every sensor in sensors {
      (next != sensor.name or sensor.verdict is not :outvoted)
        and (previous != sensor.name
          or sensor.standing is not :trusted
          or any better in sensors { next == better.name and outranks(better, sensor, preferred) })
    })
}

// The latest values of the sensors that aren't silent, frozen or excluded.
pub spec fn live_values(sensors: [Sensor], now: MonotonicTime) -> [Value] {
  sensors.filter_map(sensor => if sensor.is_live(now) { sensor.heard?.value } else { none })
}

// The same, without those that are stray.
pub spec fn faultless_values(sensors: [Sensor], now: MonotonicTime) -> [Value] {
  sensors.filter_map(sensor => if sensor.is_faultless(now) { sensor.heard?.value } else { none })
}

// Rule 3: whether stray sensors are all that prevent a majority, and that of the rest contradicts
// this value.
pub spec fn is_outvoted_by_the_rest(
  measurement: Measurement,
  sensors: [Sensor],
  value: Value,
  now: MonotonicTime,
) -> Bool {
  rest = faultless_values(sensors, now)
  not any_has_backing(measurement.scale, measurement.tolerance, live_values(sensors, now))
    and rest.size >= 2
    and any_has_backing(measurement.scale, measurement.tolerance, rest)
    and not has_backing(measurement.scale, measurement.tolerance, rest, value)
}

// The latest values of the live sensors that weren't stray as they went into the latest vote.
pub spec fn recounted_values(sensors: [Sensor], now: MonotonicTime) -> [Value] {
  sensors.filter_map(sensor => if sensor.is_live(now) and not sensor.was_stray {
    sensor.heard?.value
  } else {
    none
  })
}

// Whether each sensor has the verdict that a vote among the live ones gives it, or else a recount.
pub spec fn has_due_verdicts(
  measurement: Measurement,
  sensors: [Sensor],
  now: MonotonicTime,
) -> Bool {
  counted = deciding_values(
    measurement.scale,
    measurement.tolerance,
    live_values(sensors, now),
    recounted_values(sensors, now),
  )
  every sensor in sensors {
    sensor.verdict
      == if sensor.is_live(now) and sensor.heard is some(heard) {
        due_verdict(measurement.scale, measurement.tolerance, counted, heard.value)
      } else {
        :unchecked
      }
  }
}

// Whether each sensor's doubt has been weighed, and it's stray just if that's due.
pub spec fn has_due_strays(
  measurement: Measurement,
  before: [Sensor],
  after: [Sensor],
  now: MonotonicTime,
) -> Bool {
  before.size == after.size and every i, sensor in after {
    has_majority_reported = any other in after {
      other.verdict is :agreed and other.heard is some(heard) and heard.at > sensor.verdict_since
    }

    sensor.is_weighed(before[i], measurement, has_majority_reported, now)
  }
}

// Whether more than half of the live sensors are within half the tolerance of the truth.
pub spec fn is_mostly_accurate(
  measurement: Measurement,
  sensors: [Sensor],
  truth: Value,
  now: MonotonicTime,
) -> Bool {
  values = live_values(sensors, now)
  accurate =
    values.count(value => is_accurate(measurement.scale, measurement.tolerance, value, truth))
  2 * accurate > values.size
}

// Rule 3: stray sensors can't get a reading past the majority of the rest. And while most live
// sensors are accurate, no reading is far off, whatever the others report.
pub spec fn is_safe_to_forward(
  measurement: Measurement,
  sensors: [Sensor],
  value: Value,
  now: MonotonicTime,
) -> Bool {
  not is_outvoted_by_the_rest(measurement, sensors, value, now) and every truth: Value {
    if is_mostly_accurate(measurement, sensors, truth, now) {
      not is_far_off(measurement.scale, measurement.tolerance, value, truth)
    }
  }
}

pub proof fn majority_prevails(
  measurement: Measurement,
  sensors: [Sensor],
  sensor: Sensor,
  value: Value,
  truth: Value,
  now: MonotonicTime,
) {
  require has_due_verdicts(measurement, sensors, now)
  require is_mostly_accurate(measurement, sensors, truth, now)
  require sensors.has(sensor) and sensor.is_live(now) and sensor.verdict is not :outvoted
  require sensor.heard?.value == value

  claim not is_far_off(measurement.scale, measurement.tolerance, value, truth)

  if is_far_off(measurement.scale, measurement.tolerance, value, truth) {
    far_off_is_outvoted(
      measurement.scale,
      measurement.tolerance,
      live_values(sensors, now),
      value,
      truth,
    )
  }
}

// Rule 6: if just two sensors are live, and they disagree, both are marked.
pub proof fn a_lone_pair_is_disputed(
  measurement: Measurement,
  sensors: [Sensor],
  now: MonotonicTime,
) {
  require has_due_verdicts(measurement, sensors, now)
  require is_lone_dispute(measurement, sensors, now)

  claim every sensor in sensors { not sensor.is_live(now) or sensor.verdict is :disputed }

  recount_only_leaves_out(sensors, now)
}

proof fn recount_only_leaves_out(sensors: [Sensor], now: MonotonicTime) {
  claim recounted_values(sensors, now) == live_values(sensors, now)
    or recounted_values(sensors, now).size < live_values(sensors, now).size

  if sensors.size > 0 { recount_only_leaves_out(sensors[..sensors.size - 1], now) }
}

pub spec fn is_lone_dispute(
  measurement: Measurement,
  sensors: [Sensor],
  now: MonotonicTime,
) -> Bool {
  values = live_values(sensors, now)
  values.size == 2 and measurement.scale.distance(values[0], values[1]) > measurement.tolerance
}

// Rule 6: a live sensor isn't shown as unchecked while any that's still reporting, and isn't
// excluded, disagrees with it.
pub spec fn hides_no_dispute(
  measurement: Measurement,
  sensors: [Sensor],
  now: MonotonicTime,
) -> Bool {
  every sensor in sensors {
    if sensor.is_live(now) and sensor.announced is some((_, :unchecked)) {
      every other in sensors {
        other.is_overdue(now)
          or other.is_excluded
          or not other.is_further_than(measurement.tolerance, sensor, measurement)
      }
    }
  }
}

pub proof fn same_voters(before: [Sensor], after: [Sensor], now: MonotonicTime) {
  require before.size == after.size
  require every i, sensor in after {
    sensor.heard == before[i].heard
      and sensor.is_live(now) == before[i].is_live(now)
      and sensor.was_stray == before[i].is_stray
  }

  claim live_values(before, now) == live_values(after, now)
  claim faultless_values(before, now) == recounted_values(after, now)

  if after.size > 0 {
    same_voters(before[..after.size - 1], after[..after.size - 1], now)
  }
}

// What a report, from any sensor, may forgive this one. A silence that no timer had noticed still
// costs it its trust, a freeze ends just when its value changes, and a stray sensor that was silent
// has to agree with a majority.
pub spec fn is_forgiven_fairly(
  measurement: Measurement,
  before: Sensor,
  after: Sensor,
  now: MonotonicTime,
) -> Bool {
  has_changed = after.is_further_than(0, before, measurement)
  (if before.is_overdue(now) { after.standing is not :trusted })
    and (if has_changed { not after.is_frozen } else { after.is_frozen or not before.is_frozen })
    and (if before.is_stray and before.is_overdue(now) {
      after.is_stray or after.verdict is :agreed
    })
}

// Rule 6: a report never costs a sensor its trust for a dispute, but only for a silence, a freeze
// or having been outvoted. `sensors` are those that `before` was among.
pub spec fn is_set_aside_fairly(
  measurement: Measurement,
  sensors: [Sensor],
  before: Sensor,
  after: Sensor,
  now: MonotonicTime,
) -> Bool {
  if before.standing is not :trusted or after.standing is :trusted { return true }
  before.verdict is :outvoted
    or not before.is_live(now)
    or should_freeze_by_rule(measurement, sensors, before, now)
    or not after.is_live(now)
}

pub spec fn are_treated_fairly(
  measurement: Measurement,
  before: [Sensor],
  after: [Sensor],
  now: MonotonicTime,
) -> Bool {
  every earlier in before {
    every sensor in after {
      if sensor.name == earlier.name {
        is_forgiven_fairly(measurement, earlier, sensor, now)
          and is_set_aside_fairly(measurement, before, earlier, sensor, now)
      }
    }
  }
}

// The sensors just before and after they were judged.
pub spec data Review { at: MonotonicTime, before: List<Sensor>, after: List<Sensor> }

// Whether a sensor of `after` has to begin its probation again: it's excluded or has a fault, or
// it's on probation and is outvoted or disputed while a sensor is trusted.
pub spec fn Review.is_lapse(self, sensor: Sensor) -> Bool {
  has_trusted = any i, other in @before {
    other.standing is :trusted and @after.get(i) is some(judged) and judged.is_live(@at)
  }

  match sensor.standing {
    :trusted => false
    :probation => has_trusted and sensor.verdict is :outvoted | :disputed
    :silent | :frozen | :stray | :excluded => true
  }
}

// Whether the sensor of this name can't be trusted without a whole probation after `lapsed_at`. If
// it has been forgotten, the panel is full, and so will never again trust a newcomer at once.
pub spec fn is_held_to(
  measurement: Measurement,
  sensors: [Sensor],
  name: Name,
  lapsed_at: MonotonicTime,
) -> Bool {
  (has_sensor(sensors, name) or sensors.size == 32) and every sensor in sensors {
    sensor.name != name or match sensor.standing {
      :trusted => sensor.heard is some(heard)
        and heard.at - lapsed_at >= Duration.from_ms(measurement.probation_ms)
      :probation => sensor.probation_served <= sensor.judged_at - lapsed_at
      :silent | :frozen | :stray | :excluded => true
    }
  }
}

// Whether each faultless sensor has kept its trust, or else is trusted just if it has served a
// probation, which only a lapse starts again, and which stands still while it's outvoted.
pub spec fn has_due_probations(
  measurement: Measurement,
  before: [Sensor],
  after: [Sensor],
  now: MonotonicTime,
) -> Bool {
  has_trusted = any i, other in before {
    other.standing is :trusted and after.get(i) is some(judged) and judged.is_live(now)
  }

  before.size == after.size and every i, sensor in after {
    sensor.serves_probation(before[i], measurement, has_trusted, now)
  }
}

// Rule 6: a trusted sensor that's live keeps its trust, unless it was and still is outvoted.
spec fn keeps_trust(before: [Sensor], after: [Sensor], now: MonotonicTime) -> Bool {
  before.size == after.size and every i, sensor in after {
    if before[i].standing is :trusted and sensor.is_live(now) and sensor.standing is not :trusted {
      before[i].verdict is :outvoted and sensor.verdict is :outvoted
    }
  }
}

// What a review does to the sensors.
pub spec fn is_reviewed(
  measurement: Measurement,
  before: [Sensor],
  after: [Sensor],
  now: MonotonicTime,
) -> Bool {
  before.size == after.size
    and (every i, sensor in after { sensor.has_same_input(before[i]) })
    and has_due_freezes(measurement, before, after, now)
    and has_due_witness_times(measurement, before, after, now)
    and freezes_none_early(measurement, before, after)
    and has_due_strays(measurement, before, after, now)
    and has_due_probations(measurement, before, after, now)
    and keeps_trust(before, after, now)
}

// How a review leaves the sensors.
pub spec fn are_judged(measurement: Measurement, sensors: [Sensor], now: MonotonicTime) -> Bool {
  has_due_verdicts(measurement, sensors, now)
    and has_due_warnings(measurement, sensors, now)
    and hides_no_dispute(measurement, sensors, now)
    and has_no_news(sensors)
    and every sensor in sensors { sensor.shows_its_fault(now) }
}

pub spec fn is_for_known_sensor(order: Order, sensors: [Sensor]) -> Bool {
  match order {
    :exclude(name) | :restore(name) | :prefer(some(name)) => any sensor in sensors {
      sensor.name == name
    }
    :prefer(none) => true
  }
}

// Whether an order has set just the exclusion or the preference that it names, and has left every
// sensor's latest report alone.
pub spec fn is_obeyed(
  order: Order,
  before: [Sensor],
  preferred_before: Name?,
  after: [Sensor],
  preferred: Name?,
) -> Bool {
  (if order is :prefer(name) { preferred == name } else { preferred == preferred_before })
    and before.size == after.size
    and every i, sensor in after {
      sensor.has_same_report(before[i]) and match order {
        :exclude(name) if name == sensor.name => sensor.is_excluded
        :restore(name) if name == sensor.name => not sensor.is_excluded
        else => sensor.has_same_input(before[i])
      }
    }
}

// A restored sensor has a clean slate, and starts a whole probation unless it's silent.
pub spec fn is_restored(name: Str, before: [Sensor], after: [Sensor], now: MonotonicTime) -> Bool {
  before.size == after.size and every i, sensor in after {
    if before[i].name == name and before[i].can_be_restored() {
      sensor.has_clean_slate(now)
        and if before[i].is_overdue(now) {
          sensor.standing is :silent
        } else {
          sensor.standing is :probation and sensor.probation_served == 0s
        }
    }
  }
}

// Rule 8: an excluded sensor isn't the source, and is shown as excluded and unchecked.
pub spec fn keeps_excluded_out(source: Name?, sensors: [Sensor]) -> Bool {
  every sensor in sensors {
    if sensor.is_excluded {
      source != sensor.name and sensor.announced == (:excluded, :unchecked)
    }
  }
}

pub spec fn announced_status(sensors: [Sensor], name: Name) -> Status? {
  sensor = sensors.first_where(sensor => sensor.name == name) else return none
  sensor.announced
}

// Whether these events bring a display that showed `before` to show `after`.
pub spec fn tells_every_change(before: [Sensor], events: [Event], after: [Sensor]) -> Bool {
  every name: Name {
    status_shown(name, announced_status(before, name), events) == announced_status(after, name)
  }
}

pub spec fn has_no_news(sensors: [Sensor]) -> Bool {
  every sensor in sensors { sensor.announced == (sensor.standing, sensor.shown_verdict) }
}
