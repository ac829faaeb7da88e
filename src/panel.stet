// One measurement's sensors and its source, and the three things that change them: a report, an
// order and a review. Nothing here uses a port.
part panel_rules

import ./event {
  Event, batches_join, has_no_reading, has_switch, is_announced, source_shown, status_shown,
  statuses_join, statuses_keep_the_source,
}
import ./judging
import ./measurement { Measurement, max_sensors }
import ./name { Name }
import ./orders { Order, Orders, UnknownSensor }
import ./report { Report }
import ./roster { Refusal }
import ./rules {
  Review, announced_status, are_judged, are_treated_fairly, has_no_news, has_place,
  has_same_exclusions, has_sensor, has_unique_names, is_acceptable, is_admitted_fairly, is_best,
  is_due_switch, is_excluded, is_for_known_sensor, is_forgiven_fairly, is_held_to, is_heard,
  is_obeyed, is_outvoted_by_the_rest, is_recorded, is_restored, is_reviewed, is_safe_to_forward,
  is_set_aside_fairly, keeps_excluded_out, keeps_sensors, tells_every_change,
}
import ./sensor { Sensor }
import ./source { Unsent, choose_source, may_forward }

pub type Panel {
  pub readonly measurement: Measurement,
  pub readonly sensors: List<Sensor> = [],  // in the order that they became known
  pub readonly source: Name? = none,
  pub readonly preferred: Name? = none,  // it needn't be among the sensors
  is_withholding: Bool = false,  // whether the source's latest reading was outvoted, and is unsent
  first_heard_at: MonotonicTime? = none,  // of a sensor that wasn't excluded
  reviewed_at: MonotonicTime = MonotonicTime.distant_past(),
  watched_at: MonotonicTime = MonotonicTime.distant_past(),  // the latest excluded sensor's report
  reviews: ProofOnly<List<Review>> = proof_only([]),         // every one so far
}
  claim has_unique_names(@sensors) and @sensors.size <= max_sensors

  // All were judged together, and any that's stray was set aside.
  claim every sensor in @sensors {
    sensor.judged_at == @reviewed_at
      and (if sensor.heard is some(heard) { heard.at <= max(@reviewed_at, @watched_at) })
      and (sensor.standing is not :trusted or not sensor.is_stray)
  }

  // Rule 4: a trusted sensor has reported a whole probation after every lapse under its name.
  claim every review in @reviews {
    review.at <= @reviewed_at and every lapsed in review.after {
      if review.is_lapse(lapsed) { is_held_to(@measurement, @sensors, lapsed.name, review.at) }
    }
  }

  claim every method {
    identical(@measurement, old @measurement) and (old @reviews).is_prefix_of(@reviews)
  }

  claim every method except [receive] { @watched_at == old @watched_at }
  claim every method except [obey, apply] { @preferred == old @preferred }

// The excluded sensors are announced by the first review.
pub fn Panel.new(measurement: Measurement, orders: Orders = Orders {}) -> Panel {
  claim result.preferred == orders.preferred and result.source is none
  claim result.first_heard_at is none
  claim every name: Name {
    is_excluded(result.sensors, name) == orders.excluded.has(name)
  }

  claim every sensor in result.sensors { sensor.is_excluded and sensor.announced is none }

  sensors = orders.excluded.keys().map(name => Sensor.excluded_from_start(name))
  Panel { measurement, sensors, preferred: orders.preferred }
}

pub fn Panel.orders(self) -> Orders {
  claim result.preferred == @preferred
  claim every name: Name { result.excluded.has(name) == is_excluded(@sensors, name) }

  names = @sensors.filter(sensor => sensor.is_excluded).map(sensor => sensor.name)
  Orders { excluded: Set.of(names), preferred: @preferred }
}

// Takes a sensor's report, and returns what subscribers have to be told.
pub fn Panel.receive(edit self, report: Report, now: MonotonicTime) -> List<Event> fails Refusal {
  require now >= max(@reviewed_at, @watched_at)

  claim succeeds == is_acceptable(@measurement, old @sensors, report, now)
  claim if fails { identical(self, old self) }
  claim keeps_sensors(old @sensors, @sensors, now)
  claim if succeeds {
    is_recorded(@measurement, old @sensors, @sensors, report, now) and @is_told(old self, result)
  }

  claim if succeeds {
    if is_excluded(old @sensors, report.sensor) {
      @has_watched(old self, report.sensor, now) and result.is_empty()
    } else {
      @has_judged(old self, report, now) and @has_due_reading(old self, report.sensor, result, now)
    }
  }

  corrected = roster.accept(@measurement, @sensors, report, now)

  // An excluded sensor's report mustn't even bring a review, since when those come can decide
  // another sensor's standing.
  excluded_at = @sensors.find_where(sensor => sensor.name == report.sensor and sensor.is_excluded)
  if excluded_at is some(at) {
    @sensors[at].hear(@measurement, corrected, now)
    @watched_at = now
    return []
  }

  var events = @judge_report(corrected, now)
  if @take_reading(report.sensor, now) is some(reading) { events.push(reading) }
  events
}

// Takes an accepted report from a sensor in service.
fn Panel.judge_report(edit self, report: Report, now: MonotonicTime) -> List<Event> {
  proved require now >= max(@reviewed_at, @watched_at) and has_place(@sensors, report, now)
  proved require not is_excluded(@sensors, report.sensor)

  claim @has_judged(old self, report, now)
  claim is_heard(old @sensors, @sensors, report, now) and keeps_sensors(old @sensors, @sensors, now)
  claim @is_told(old self, result) and @has_forwarded_nothing(old self, result)

  // A late report mustn't hide the silence before it, even if no timer has noticed that yet.
  var events = @review(now)
  prove has_sensor(@sensors, report.sensor) == has_sensor(old @sensors, report.sensor)
  spec reviewed = @sensors
  prove every i, before in old @sensors {
    reviewed[i].name == before.name
      and reviewed[i].heard == before.heard
      and is_forgiven_fairly(@measurement, before, reviewed[i], now)
      and reviewed[i].is_overdue(now) == before.is_overdue(now)
  }

  began_at = @first_heard_at else now
  @first_heard_at = began_at
  forgotten = roster.record(@measurement, edit @sensors, report, began_at, now)
  if forgotten is some(name) { events.push(:forgotten(name)) }
  spec recorded = @sensors
  changes = @review(now)

  prove every before in old @sensors {
    every sensor in @sensors {
      if sensor.name == before.name {
        is_set_aside_fairly(@measurement, old @sensors, before, sensor, now)
      }
    }
  }

  prove every before in old @sensors {
    every sensor in @sensors {
      if sensor.name == before.name { is_forgiven_fairly(@measurement, before, sensor, now) }
    }
  }

  // A newcomer is the last sensor, and has no fault yet.
  prove if not has_sensor(old @sensors, report.sensor) and report.interval > 0s {
    last = @sensors.size - 1
    last >= 0
      and @sensors[last].name == report.sensor
      and @sensors[last].is_faultless(now)
      and @sensors[last].standing == recorded[last].standing
      and (@sensors[last].standing is :trusted or @sensors[last].probation_served == 0s)
  }

  proof batches_join(old @source, events, changes)
  prove every name: Name {
    status_shown(name, announced_status(old @sensors, name), events + changes)
      == announced_status(@sensors, name)
  } by {
    statuses_join(name, announced_status(old @sensors, name), events, changes)
  }

  events.append(changes)
  events
}

// Returns the source's latest reading if it's due after `reporter`'s report, or else withholds it.
fn Panel.take_reading(edit self, reporter: Name, now: MonotonicTime) -> Event? {
  proved require @is_settled(now)

  claim identical(self, Panel { ..old self, is_withholding: @is_withholding })
  claim if result is some(event) {
    event is :reading(_, _, _) and @has_due_reading(old self, reporter, [event], now)
  } else {
    @has_due_reading(old self, reporter, [], now)
  }

  source = try @sensors.first_where(sensor => @source == sensor.name)

  // The source is fit to follow.
  prove every sensor in @sensors { @source != sensor.name or identical(sensor, source) }
  prove source.verdict is :outvoted or source.shown_verdict is not :outvoted

  value = try source.heard?.value
  unsent: Unsent = if source.name == reporter {
    :fresh
  } else if @is_withholding {
    :withheld
  } else {
    return none
  }

  @is_withholding = not may_forward(@measurement, @sensors, source, value, unsent, now)
  if @is_withholding { none } else { :reading(source.name, value, source.shown_verdict) }
}

// Carries out an operator's order, and returns what subscribers have to be told.
pub fn Panel.obey(edit self, order: Order, now: MonotonicTime) -> List<Event> fails UnknownSensor {
  claim succeeds == is_for_known_sensor(order, old @sensors)
  claim if fails { identical(self, old self) }
  claim if succeeds { @has_obeyed(old self, order, result, now) }
  claim if succeeds {
    Panel.apply.calls.size == 1 and Panel.apply(_, order, now) returned _
  }

  if order.sensor() is some(name) and not @sensors.any(sensor => sensor.name == name) {
    fail UnknownSensor {}
  }

  // The time until now is judged as it would have been without the order.
  var events = @review(now)
  changes = @apply(order, now)
  proof batches_join(old @source, events, changes)

  events.append(changes)
  events
}

// Carries out an order just after a review.
fn Panel.apply(edit self, order: Order, now: MonotonicTime) -> List<Event> {
  proved require @is_settled(now) and is_for_known_sensor(order, @sensors)

  claim @has_obeyed(old self, order, result, now)
  claim is_due_switch(old @source, @source, @sensors, @preferred)
  claim if order is :restore(name) { is_restored(name, old @sensors, @sensors, now) }

  // Rule 3: an order never leaves a withheld reading any nearer to being forwarded.
  claim if @is_withholding {
    old @is_withholding and @source == old @source and every i, sensor in @sensors {
      if @source == sensor.name and sensor.verdict is :agreed {
        (old @sensors)[i].verdict is :agreed
      }
    }
  }

  was_agreed = @is_source_agreed()
  match order {
    :exclude(name) => @sensors[@index_of(name)].exclude()
    :restore(name) => @sensors[@index_of(name)].restore(now)
    :prefer(name) => @preferred = name.map(known => @sensors[@index_of(known)].name)
  }

  prove every name: Name {
    announced_status(@sensors, name) == announced_status(old @sensors, name)
  }

  events = @review(now)

  // No sensor has confirmed a withheld reading that's agreed only because the voters have changed.
  if @is_source_agreed() and not was_agreed { @is_withholding = false }
  events
}

fn Panel.index_of(self, name: Str) -> Size {
  @sensors.find_where(sensor => sensor.name == name) else panic("the sensor is known")
}

fn Panel.is_source_agreed(self) -> Bool {
  @sensors.any(sensor => @source == sensor.name and sensor.verdict is :agreed)
}

// Judges every sensor as of `now`, chooses the source, and returns what has changed.
pub fn Panel.review(edit self, now: MonotonicTime) -> List<Event> {
  require now >= max(@reviewed_at, @watched_at)

  claim is_reviewed(@measurement, old @sensors, @sensors, now) and @is_settled(now)
  claim has_same_exclusions(old @sensors, @sensors) and @first_heard_at == old @first_heard_at
  claim @is_told(old self, result) and @has_forwarded_nothing(old self, result)
  claim has_switch(result) == (@source != old @source)
  claim is_due_switch(old @source, @source, @sensors, @preferred)

  var events = judging.judge_all(@measurement, edit @sensors, now)
  @reviewed_at = now
  @reviews = proof_only(@reviews + [Review { at: now, before: old @sensors, after: @sensors }])
  proof statuses_keep_the_source(@source, events)
  best = choose_source(@sensors, @source, @preferred)
  if best != @source {
    events.push(:switch(@source, best))
    @source = best
    @is_withholding = false
  }

  events
}
