// Judges a measurement's sensors together, and says what displays have to be told of them.
import ./event { Event, status_shown }
import ./freeze { same_witnesses, witnesses_of }
import ./measurement { Measurement }
import ./name { Name }
import ./rules {
  announced_status, are_judged, faultless_values, has_due_probations, has_due_strays,
  has_due_verdicts, has_no_news, has_unique_names, is_reviewed, live_values, same_voters,
  tells_every_change,
}
import ./sensor { Sensor }
import ./vote { Verdict, Vote, deciding_values }
import ./warning { has_due_warnings }

// Gives each sensor its verdict and its standing as of `now`, and returns those that have changed.
pub fn judge_all(
  measurement: Measurement,
  edit sensors: List<Sensor>,
  now: MonotonicTime,
) -> List<Event> {
  proved require has_unique_names(sensors)
  proved require every sensor in sensors {
    sensor.judged_at <= now
      and (if sensor.heard is some(heard) { heard.at <= now })
      and (sensor.standing is not :trusted or not sensor.is_stray)
  }

  claim is_reviewed(measurement, old sensors, sensors, now)
    and are_judged(measurement, sensors, now)
  claim tells_every_change(old sensors, result, sensors)
  claim every event in result { event is :status(_, _, _) }

  freeze.mark_frozen(measurement, edit sensors, now)
  spec voters = sensors
  give_verdicts(measurement, edit sensors, now)

  // These steps keep the proof about strays quick.
  prove has_due_strays(measurement, old sensors, sensors, now)
  freeze.time_witnesses(measurement, edit sensors, now)
  prove has_due_strays(measurement, old sensors, sensors, now)
  prove every name: Name {
    announced_status(sensors, name) == announced_status(old sensors, name)
  }

  spec timed = sensors
  events = announce(measurement, edit sensors, now)
  prove every i, sensor in sensors {
    witnesses_of(timed, timed[i], now) == witnesses_of(sensors, sensor, now)
  } by {
    // Announcing changes nobody's witnesses.
    same_witnesses(timed, sensors, timed[i], sensor, now)
  }

  proof same_voters(voters, sensors, now)
  events
}

// Each sensor's standing then follows from its verdict.
fn give_verdicts(measurement: Measurement, edit sensors: List<Sensor>, now: MonotonicTime) {
  proved require every sensor in sensors { sensor.judged_at <= now }

  claim has_due_strays(measurement, old sensors, sensors, now)
  claim has_due_probations(measurement, old sensors, sensors, now)
  claim has_due_verdicts(measurement, sensors, now)
  claim every i, sensor in sensors {
    before = (old sensors)[i]
    sensor.shows_its_fault(now)
      and sensor.has_same_input(before)
      and (sensor.is_frozen, sensor.announced, sensor.witnesses_moving_since)
        == (before.is_frozen, before.announced, before.witnesses_moving_since)
  }

  vote = hold_vote(measurement, sensors, now)
  has_trusted = sensors.any(sensor => sensor.votes(now) and sensor.standing is :trusted)
  verdicts = sensors.map(sensor => if sensor.votes(now) and sensor.heard is some(heard) {
    vote.verdict(heard.value)
  } else {
    Verdict.unchecked
  })

  majority_heard_at = last_agreed_report(sensors, verdicts)
  for at, edit sensor in sensors {
    invariant every i in 0..at {
      sensors[i].verdict == verdicts[i]
        and sensors[i].is_weighed(
          (old sensors)[i],
          measurement,
          majority_heard_at is some(heard_at) and heard_at > sensors[i].verdict_since,
          now,
        )
    }

    sensor.judge(measurement, verdicts[at], has_trusted, majority_heard_at, now)
  }

  proof same_voters(old sensors, sensors, now)
}

// A stray sensor may help to make a majority, but it mustn't be all that prevents one.
pub fn hold_vote(measurement: Measurement, sensors: [Sensor], now: MonotonicTime) -> Vote {
  claim result.scale == measurement.scale and result.tolerance == measurement.tolerance
  claim result.values == deciding_values(
    measurement.scale,
    measurement.tolerance,
    live_values(sensors, now),
    faultless_values(sensors, now),
  )

  values = sensors.filter_map(sensor => if sensor.votes(now) { sensor.heard?.value } else { none })
  prove values == live_values(sensors, now)
  vote = Vote(measurement.scale, measurement.tolerance, values)
  if vote.has_majority { return vote }

  rest =
    sensors.filter_map(sensor => if sensor.has_no_fault(now) { sensor.heard?.value } else { none })
  prove rest == faultless_values(sensors, now)
  if rest.size < 2 or rest == vote.values { return vote }
  recount = Vote(measurement.scale, measurement.tolerance, rest)
  if recount.has_majority { recount } else { vote }
}

fn last_agreed_report(sensors: [Sensor], verdicts: [Verdict]) -> MonotonicTime? {
  proved require sensors.size == verdicts.size

  claim every i, sensor in sensors {
    if verdicts[i] is :agreed and sensor.heard is some(heard) {
      result is some(at) and heard.at <= at
    }
  }

  claim result is none
    or any i, sensor in sensors { verdicts[i] is :agreed and result == sensor.heard?.at }

  var latest: MonotonicTime? = none
  for index, sensor in sensors {
    if verdicts[index] is :agreed and sensor.heard is some(heard) {
      latest = max(latest else heard.at, heard.at)
    }
  }

  latest
}

// Returns the changes in what displays show for the sensors, once those have been judged.
fn announce(
  measurement: Measurement,
  edit sensors: List<Sensor>,
  now: MonotonicTime,
) -> List<Event> {
  proved require has_unique_names(sensors)

  claim has_due_warnings(measurement, sensors, now)
  claim tells_every_change(old sensors, result, sensors) and has_no_news(sensors)
  claim every event in result { event is :status(_, _, _) }

  // Rule 7: a warning changes nothing else about a sensor.
  claim sensors.size == old sensors.size
    and every i, sensor in sensors { sensor.is_judged_like((old sensors)[i]) }

  var events = List<Event>()
  warnings = warning.find_all(measurement, sensors, now)
  for at, edit sensor in sensors {
    invariant every i, before in old sensors {
      status_shown(before.name, before.announced, events) == sensors[i].announced
    }

    if sensor.take_news(warnings[at]) { events.push(status_of(sensor)) }
  }

  events
}

pub fn status_of(sensor: Sensor) -> Event {
  :status(sensor.name, sensor.standing, sensor.shown_verdict)
}
