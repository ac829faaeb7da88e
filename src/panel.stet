// The sensors of one measurement, and the choice of its source. Nothing here uses a port.
import ./event {
  Event, batches_join, has_switch, is_announced, source_shown, status_shown, statuses_join,
  statuses_keep_the_source,
}
import ./judging
import ./measurement { Measurement, max_sensors }
import ./name { Name }
import ./orders { Order, Orders, UnknownSensor }
import ./report { Report }
import ./roster { Refusal }
import ./rules {
  Review, announced_status, are_judged, has_due_verdicts, has_no_news, has_place,
  has_same_exclusions, has_sensor, has_unique_names, hides_no_dispute, is_acceptable, is_best,
  is_due_switch, is_excluded, is_for_known_sensor, is_forgiven_fairly, is_held_to, is_latest,
  is_mostly_accurate, is_obeyed, is_outvoted_by_the_rest, is_reviewed, is_set_aside_fairly,
  keeps_excluded_out, majority_prevails, tells_every_change,
}
import ./sensor { Sensor }
import ./source { choose_source }
import ./value { Value }
import ./vote { is_far_off }
import ./warning { has_due_warnings }

pub type Panel {
  pub readonly measurement: Measurement,
  pub readonly sensors: List<Sensor> = [],  // in the order that they became known
  pub readonly source: Name? = none,
  pub readonly preferred: Name? = none,  // it needn't be among the sensors
  is_withholding: Bool = false,  // whether the source's latest reading was outvoted, and is unsent
  first_heard_at: MonotonicTime? = none,  // of a sensor that wasn't excluded
  reviewed_at: MonotonicTime = MonotonicTime.distant_past(),
  watched_at: MonotonicTime = MonotonicTime.distant_past(),  // the latest excluded sensor's report
  reviews: ProofOnly<List<Review>> = proof_only([]),         // every one so far
}
  claim has_unique_names(@sensors) and @sensors.size <= max_sensors

  // All were judged together, and any that's stray was set aside.
  claim every sensor in @sensors {
    sensor.judged_at == @reviewed_at
      and sensor.heard_at <= max(@reviewed_at, @watched_at)
      and (sensor.standing is not :trusted or not sensor.is_stray)
  }

  // Rule 4: a trusted sensor has reported a whole probation after every lapse under its name.
  claim every review in @reviews {
    review.at <= @reviewed_at and every lapsed in review.after {
      if review.is_lapse(lapsed) { is_held_to(@measurement, @sensors, lapsed.name, review.at) }
    }
  }

  claim every method {
    identical(@measurement, old @measurement) and (old @reviews).is_prefix_of(@reviews)
  }

  claim every method except [receive] { @watched_at == old @watched_at }
  claim every method except [obey, apply] { @preferred == old @preferred }

// The excluded sensors are announced by the first review.
pub fn Panel.new(measurement: Measurement, orders: Orders = Orders {}) -> Panel {
  claim result.preferred == orders.preferred and result.source is none
  claim result.first_heard_at is none
  claim every name: Name {
    is_excluded(result.sensors, name) == orders.excluded.has(name)
  }

  claim every sensor in result.sensors { sensor.is_excluded and sensor.announced is none }

  sensors = orders.excluded.keys().map(name => Sensor.excluded_from_start(name))
  Panel { measurement, sensors, preferred: orders.preferred }
}

pub fn Panel.orders(self) -> Orders {
  claim result.preferred == @preferred
  claim every name: Name { result.excluded.has(name) == is_excluded(@sensors, name) }

  names = @sensors.filter(sensor => sensor.is_excluded).map(sensor => sensor.name)
  Orders { excluded: Set.of(names), preferred: @preferred }
}

// Takes a sensor's report, and returns what subscribers have to be told.
pub fn Panel.receive(edit self, report: Report, now: MonotonicTime) -> List<Event> fails Refusal {
  require now >= max(@reviewed_at, @watched_at)

  claim succeeds == is_acceptable(@measurement, old @sensors, report, now)
  claim if fails { identical(self, old self) }
  claim if succeeds {
    is_announced(old @source, result) and source_shown(old @source, result) == @source
  }

  claim if succeeds and has_no_news(old @sensors) {
    tells_every_change(old @sensors, result, @sensors) and has_no_news(@sensors)
  }

  // Rule 8: no report excludes a sensor, ends an exclusion or gets an excluded sensor forgotten.
  claim has_same_exclusions(old @sensors, @sensors)

  claim if keeps_excluded_out(old @source, old @sensors) { keeps_excluded_out(@source, @sensors) }

  // An excluded sensor's report is corrected and becomes its latest, and changes nothing else.
  claim if succeeds and is_excluded(old @sensors, report.sensor) {
    result.is_empty()
      and identical(self, Panel { ..old self, sensors: @sensors, watched_at: now })
      and @sensors.size == old @sensors.size
      and every i, sensor in @sensors {
        if sensor.name == report.sensor {
          is_latest(@measurement, sensor, report, now)
        } else {
          identical(sensor, (old @sensors)[i])
        }
      }
  }

  // A report from any other sensor is judged.
  spec is_in_service = not is_excluded(old @sensors, report.sensor)
  claim if is_in_service { @watched_at == old @watched_at }
  claim if succeeds and is_in_service {
    tells_every_change(old @sensors, result, @sensors) and has_no_news(@sensors)
  }

  claim if succeeds and is_in_service {
    is_best(@source, @sensors, @preferred) and keeps_excluded_out(@source, @sensors)
  }

  claim if succeeds and is_in_service { has_due_verdicts(@measurement, @sensors, now) }
  claim if succeeds and is_in_service { has_due_warnings(@measurement, @sensors, now) }
  claim if succeeds and is_in_service { hides_no_dispute(@measurement, @sensors, now) }
  claim if succeeds and is_in_service {
    @reviews.last() is some(review) and review.at == now and review.after == @sensors
  }

  claim if succeeds and is_in_service {
    every sensor in @sensors { sensor.shows_its_fault(now) }
  }

  // Rule 9: the corrected report becomes its sensor's latest, and no other's latest changes.
  claim if succeeds and is_in_service { has_sensor(@sensors, report.sensor) }
  claim if succeeds and is_in_service {
    every sensor in @sensors {
      if sensor.name == report.sensor {
        is_latest(@measurement, sensor, report, now)
      } else {
        any before in old @sensors { sensor.has_same_input(before) }
      }
    }
  }

  claim if succeeds and is_in_service {
    every before in old @sensors {
      every sensor in @sensors {
        if sensor.name == before.name {
          is_forgiven_fairly(@measurement, before, sensor, now)
            and is_set_aside_fairly(@measurement, old @sensors, before, sensor, now)
        }
      }
    }
  }

  // A newcomer is trusted at once only within a probation of the first report, and if there's room.
  claim if succeeds and is_in_service { @first_heard_at == (old @first_heard_at else now) }
  claim if succeeds and not has_sensor(old @sensors, report.sensor) and report.interval > 0s {
    is_early = now - (old @first_heard_at else now) < Duration.from_ms(@measurement.probation_ms)
    every sensor in @sensors {
      if sensor.name == report.sensor {
        if is_early and old @sensors.size < max_sensors {
          sensor.standing is :trusted
        } else {
          sensor.standing is :probation and sensor.probation_began == now
        }
      }
    }
  }

  // A sensor is only forgotten while it's silent, to make room in a full panel.
  claim every before in old @sensors {
    has_sensor(@sensors, before.name) or (before.is_overdue(now) and @sensors.size == max_sensors)
  }

  // The only reading that's forwarded is the latest of a sensor that's fit to follow. It's this
  // report's, or else one that was withheld and is now agreed.
  claim if succeeds and is_in_service {
    every i, event in result {
      if event is :reading(name, value, verdict) {
        i == result.size - 1
          and not @is_withholding
          and verdict is not :outvoted
          and any sensor in @sensors {
            sensor.name == name
              and sensor.value == value
              and (name == report.sensor
                or (old @is_withholding and old @source == name and sensor.verdict is :agreed))
              and sensor.verdict is not :outvoted
              and sensor.shown_verdict == verdict
              and sensor.standing is :trusted
              and sensor.is_faultless(now)
          }
      }
    }
  }

  // While most live sensors are accurate, no reading is far off, whatever the rest report.
  claim every truth: Value {
    if succeeds and is_in_service and is_mostly_accurate(@measurement, @sensors, truth, now) {
      every event in result {
        if event is :reading(_, value, _) {
          not is_far_off(@measurement.scale, @measurement.tolerance, value, truth)
        }
      }
    }
  }

  // Rule 3: stray sensors can't get a reading past the majority of the rest.
  claim if succeeds and is_in_service {
    every event in result {
      if event is :reading(_, value, _) {
        not is_outvoted_by_the_rest(@measurement, @sensors, value, now)
      }
    }
  }

  // The source's reading is forwarded at once, unless it's outvoted or rule 3 forbids it.
  claim if succeeds and is_in_service and @source == report.sensor {
    every sensor in @sensors {
      if sensor.name == report.sensor
          and sensor.verdict is not :outvoted
          and not is_outvoted_by_the_rest(@measurement, @sensors, sensor.value, now) {
        result.last() == :reading(report.sensor, sensor.value, sensor.shown_verdict)
      }
    }
  }

  // One that's outvoted is withheld until it's forwarded, replaced, or the source changes.
  claim if succeeds and is_in_service {
    @is_withholding
      == ((@source == report.sensor or (old @is_withholding and not has_switch(result)))
        and result.last() is not some(:reading(_, _, _)))
  }

  // No report leaves the displays waiting for the reading of a source that's agreed, unless rule 3
  // forbids it.
  claim if succeeds and is_in_service and @is_withholding {
    every sensor in @sensors {
      @source != sensor.name
        or sensor.verdict is not :agreed
        or is_outvoted_by_the_rest(@measurement, @sensors, sensor.value, now)
    }
  }

  corrected = roster.accept(@measurement, @sensors, report, now)

  // An excluded sensor's report mustn't even bring a review, since when those come can decide
  // another sensor's standing.
  excluded_at = @sensors.find_where(sensor => sensor.name == report.sensor and sensor.is_excluded)
  if excluded_at is some(at) {
    prove not is_in_service and has_sensor(@sensors, report.sensor)
    @sensors[at].hear(@measurement, corrected, now)
    @watched_at = now
    return []
  }

  // A late report mustn't hide the silence before it, even if no timer has noticed that yet.
  var events = @review(now)
  prove has_sensor(@sensors, report.sensor) == has_sensor(old @sensors, report.sensor)
  spec reviewed = @sensors
  prove every i, before in old @sensors {
    reviewed[i].name == before.name
      and reviewed[i].value == before.value
      and is_forgiven_fairly(@measurement, before, reviewed[i], now)
      and reviewed[i].is_overdue(now) == before.is_overdue(now)
  }

  if @record(corrected, now) is some(name) { events.push(:forgotten(name)) }
  spec recorded = @sensors
  changes = @review(now)

  prove every before in old @sensors {
    every sensor in @sensors {
      if sensor.name == before.name {
        is_set_aside_fairly(@measurement, old @sensors, before, sensor, now)
      }
    }
  }

  prove every before in old @sensors {
    every sensor in @sensors {
      if sensor.name == before.name { is_forgiven_fairly(@measurement, before, sensor, now) }
    }
  }

  // A newcomer is the last sensor, and has no fault yet.
  prove if not has_sensor(old @sensors, report.sensor) and report.interval > 0s {
    last = @sensors.size - 1
    last >= 0
      and @sensors[last].name == report.sensor
      and @sensors[last].is_faultless(now)
      and @sensors[last].standing == recorded[last].standing
      and (@sensors[last].standing is :trusted or @sensors[last].probation_began == now)
  }

  proof batches_join(old @source, events, changes)
  prove every name: Name {
    status_shown(name, announced_status(old @sensors, name), events + changes)
      == announced_status(@sensors, name)
  } by {
    statuses_join(name, announced_status(old @sensors, name), events, changes)
  }

  events.append(changes)
  source = @sensors.first_where(sensor => @source == sensor.name) else return events

  // The source is fit to follow.
  prove every sensor in @sensors { @source != sensor.name or identical(sensor, source) }
  prove source.standing is :trusted and source.is_faultless(now)
  prove source.verdict is :outvoted or source.shown_verdict is not :outvoted

  is_own_report = source.name == report.sensor
  if not is_own_report and not @is_withholding { return events }

  // That review may have changed who's stray, so that a recount would now outvote the source.
  is_outvoted = source.verdict is :outvoted
    or judging.hold_vote(@measurement, @sensors, now).verdict(source.value) is :outvoted
  if is_own_report { @is_withholding = is_outvoted }

  // The first sensor to see a sudden change is outvoted until the others report it too.
  is_confirmed = @is_withholding and source.verdict is :agreed and not is_outvoted
  if is_confirmed or (is_own_report and not @is_withholding) {
    prove every truth: Value {
      if is_mostly_accurate(@measurement, @sensors, truth, now) {
        not is_far_off(@measurement.scale, @measurement.tolerance, source.value, truth)
      }
    } by {
      majority_prevails(@measurement, @sensors, source, truth, now)
    }

    @is_withholding = false
    events.push(:reading(source.name, source.value, source.shown_verdict))
  }

  events
}

// Carries out an operator's order, and returns what subscribers have to be told.
pub fn Panel.obey(edit self, order: Order, now: MonotonicTime) -> List<Event> fails UnknownSensor {
  claim succeeds == is_for_known_sensor(order, old @sensors)
  claim if fails { identical(self, old self) }
  claim if succeeds {
    is_obeyed(order, old @sensors, old @preferred, @sensors, @preferred)
  }

  // It takes effect at once, and the displays are told.
  claim if succeeds {
    Panel.apply.calls.size == 1 and Panel.apply(_, order, now) returned _
  }

  claim if succeeds {
    is_announced(old @source, result) and source_shown(old @source, result) == @source
  }

  claim if succeeds {
    tells_every_change(old @sensors, result, @sensors) and has_no_news(@sensors)
  }

  claim if succeeds {
    is_best(@source, @sensors, @preferred) and keeps_excluded_out(@source, @sensors)
  }

  claim if succeeds { has_due_verdicts(@measurement, @sensors, now) }
  claim if succeeds { has_due_warnings(@measurement, @sensors, now) }
  claim if succeeds { hides_no_dispute(@measurement, @sensors, now) }

  // Rule 3: an order forwards no reading.
  claim if succeeds {
    every event in result { event is not :reading(_, _, _) }
  }

  if order.sensor() is some(name) and not @sensors.any(sensor => sensor.name == name) {
    fail UnknownSensor {}
  }

  // The time until now is judged as it would have been without the order.
  var events = @review(now)
  changes = @apply(order, now)
  proof batches_join(old @source, events, changes)

  events.append(changes)
  events
}

// Carries out an order just after a review.
fn Panel.apply(edit self, order: Order, now: MonotonicTime) -> List<Event> {
  proved require now == @reviewed_at >= @watched_at and is_for_known_sensor(order, @sensors)
  proved require every sensor in @sensors { sensor.shows_its_fault(now) }

  claim is_obeyed(order, old @sensors, old @preferred, @sensors, @preferred)
  claim is_announced(old @source, result) and source_shown(old @source, result) == @source
  claim tells_every_change(old @sensors, result, @sensors) and has_no_news(@sensors)
  claim every event in result { event is not :reading(_, _, _) }
  claim is_best(@source, @sensors, @preferred) and keeps_excluded_out(@source, @sensors)
  claim is_due_switch(old @source, @source, @sensors, @preferred)
  claim has_due_verdicts(@measurement, @sensors, now)
  claim has_due_warnings(@measurement, @sensors, now)
  claim hides_no_dispute(@measurement, @sensors, now)

  // A restored sensor has a clean slate, and starts a whole probation unless it's silent.
  claim every i, before in old @sensors {
    if order is :restore(name) and before.name == name and before.can_be_restored() {
      @sensors[i].has_clean_slate(now)
        and if before.is_overdue(now) {
          @sensors[i].standing is :silent
        } else {
          @sensors[i].standing is :probation and @sensors[i].probation_began == now
        }
    }
  }

  // Rule 3: an order never leaves a withheld reading any nearer to being forwarded.
  claim if @is_withholding {
    old @is_withholding and @source == old @source and every i, sensor in @sensors {
      if @source == sensor.name and sensor.verdict is :agreed {
        (old @sensors)[i].verdict is :agreed
      }
    }
  }

  was_agreed = @is_source_agreed()
  match order {
    :exclude(name) => @sensors[@index_of(name)].exclude()
    :restore(name) => @sensors[@index_of(name)].restore(now)
    :prefer(name) => @preferred = name.map(known => @sensors[@index_of(known)].name)
  }

  prove every name: Name {
    announced_status(@sensors, name) == announced_status(old @sensors, name)
  }

  events = @review(now)

  // No sensor has confirmed a withheld reading that's agreed only because the voters have changed.
  if @is_source_agreed() and not was_agreed { @is_withholding = false }
  events
}

fn Panel.index_of(self, name: Str) -> Size {
  @sensors.find_where(sensor => sensor.name == name) else panic("the sensor is known")
}

fn Panel.is_source_agreed(self) -> Bool {
  @sensors.any(sensor => @source == sensor.name and sensor.verdict is :agreed)
}

// Makes an accepted report its sensor's latest, and returns the name of any sensor that had to make
// room.
fn Panel.record(edit self, report: Report, now: MonotonicTime) -> Name? {
  proved require now == @reviewed_at >= @watched_at and has_place(@sensors, report, now)

  began_at = @first_heard_at else now
  @first_heard_at = began_at
  roster.record(@measurement, edit @sensors, report, began_at, now)
}

// Judges every sensor as of `now`, chooses the source, and returns what has changed.
pub fn Panel.review(edit self, now: MonotonicTime) -> List<Event> {
  require now >= max(@reviewed_at, @watched_at)

  claim @reviewed_at == now >= @watched_at and @first_heard_at == old @first_heard_at
  claim keeps_excluded_out(@source, @sensors) and has_same_exclusions(old @sensors, @sensors)
  claim @reviews.last() is some(review) and review.at == now and review.after == @sensors
  claim is_announced(old @source, result) and source_shown(old @source, result) == @source
  claim tells_every_change(old @sensors, result, @sensors)
  claim every event in result { event is not :reading(_, _, _) }
  claim has_switch(result) == (@source != old @source)
  claim @is_withholding == (old @is_withholding and @source == old @source)
  claim is_best(@source, @sensors, @preferred)
    and is_due_switch(old @source, @source, @sensors, @preferred)
  claim is_reviewed(@measurement, old @sensors, @sensors, now)
    and are_judged(@measurement, @sensors, now)

  var events = judging.judge_all(@measurement, edit @sensors, now)
  @reviewed_at = now
  @reviews = proof_only(@reviews + [Review { at: now, before: old @sensors, after: @sensors }])
  proof statuses_keep_the_source(@source, events)
  best = choose_source(@sensors, @source, @preferred)
  if best != @source {
    events.push(:switch(@source, best))
    @source = best
    @is_withholding = false
  }

  events
}
