// The terms of the claims about a whole panel. Like those in rules.stet, they mustn't call the code
// that they judge.
part of panel

// How a review leaves a panel, and so every order, and every report from a sensor in service.
spec fn Panel.is_settled(self, now: MonotonicTime) -> Bool {
  are_judged(@measurement, @sensors, now)
    and is_best(@source, @sensors, @preferred)
    and keeps_excluded_out(@source, @sensors)
    and @reviewed_at == now >= @watched_at
    and @reviews.last() is some(review)
    and review.at == now
    and review.after == @sensors
}

// Rules 1 and 2: these events bring a display that showed `before` to show this panel.
spec fn Panel.is_told(self, before: Panel, events: [Event]) -> Bool {
  is_announced(before.source, events)
    and source_shown(before.source, events) == @source
    and tells_every_change(before.sensors, events, @sensors)
}

// These events have no reading, and a withheld one is still so unless the source has changed.
spec fn Panel.has_forwarded_nothing(self, before: Panel, events: [Event]) -> Bool {
  has_no_reading(events) and @is_withholding == (before.is_withholding and not has_switch(events))
}

// Rule 8: an excluded sensor's report changes nothing but that sensor.
spec fn Panel.has_watched(self, before: Panel, reporter: Name, now: MonotonicTime) -> Bool {
  identical(self, Panel { ..before, sensors: @sensors, watched_at: now })
    and (if has_no_news(before.sensors) { has_no_news(@sensors) })
    and (if keeps_excluded_out(before.source, before.sensors) {
      keeps_excluded_out(@source, @sensors)
    })
    and @sensors.size == before.sensors.size
    and every i, sensor in @sensors {
      sensor.name == before.sensors[i].name
        and (sensor.name == reporter or identical(sensor, before.sensors[i]))
    }
}

// What a report from a sensor in service does to the sensors and the choice of source.
spec fn Panel.has_judged(self, before: Panel, report: Report, now: MonotonicTime) -> Bool {
  began_at = before.first_heard_at else now
  @is_settled(now)
    and @first_heard_at == began_at
    and @watched_at == before.watched_at
    and is_admitted_fairly(@measurement, before.sensors, @sensors, report, began_at, now)
    and are_treated_fairly(@measurement, before.sensors, @sensors, now)
}

// Rule 3: the reading that comes of a report from `reporter`, which is in service.
spec fn Panel.has_due_reading(
  self,
  before: Panel,
  reporter: Name,
  events: [Event],
  now: MonotonicTime,
) -> Bool {
  @forwards_only_the_source(before, reporter, events, now)
    and @forwards_nothing_wrong(events, now)
    and @forwards_at_once(reporter, events, now)
    and @withholds_the_rest(before, reporter, events, now)
}

// The only reading that's forwarded is the latest of a sensor that's fit to follow. It's this
// report's, or else one that was withheld and is now agreed.
spec fn Panel.forwards_only_the_source(
  self,
  before: Panel,
  reporter: Name,
  events: [Event],
  now: MonotonicTime,
) -> Bool {
  every i, event in events {
    if event is :reading(name, value, verdict) {
      i == events.size - 1
        and not @is_withholding
        and verdict is not :outvoted
        and any sensor in @sensors {
          sensor.name == name
            and sensor.heard?.value == value
            and (name == reporter
              or (before.is_withholding and before.source == name and sensor.verdict is :agreed))
            and sensor.verdict is not :outvoted
            and sensor.shown_verdict == verdict
            and sensor.standing is :trusted
            and sensor.is_faultless(now)
        }
    }
  }
}

spec fn Panel.forwards_nothing_wrong(self, events: [Event], now: MonotonicTime) -> Bool {
  every event in events {
    if event is :reading(_, value, _) { is_safe_to_forward(@measurement, @sensors, value, now) }
  }
}

// The source's reading is forwarded at once, unless the majority contradicts it.
spec fn Panel.forwards_at_once(self, reporter: Name, events: [Event], now: MonotonicTime) -> Bool {
  every sensor in @sensors {
    if @source == reporter == sensor.name and sensor.verdict is not :outvoted {
      sensor.heard is some(heard)
        and (is_outvoted_by_the_rest(@measurement, @sensors, heard.value, now)
          or events.last() == :reading(reporter, heard.value, sensor.shown_verdict))
    }
  }
}

// Any other is withheld until it's forwarded or replaced, or the source changes. No report leaves
// the displays waiting for one that's agreed, unless the majority of the rest contradicts it.
spec fn Panel.withholds_the_rest(
  self,
  before: Panel,
  reporter: Name,
  events: [Event],
  now: MonotonicTime,
) -> Bool {
  was_waiting = @source == reporter or (before.is_withholding and not has_switch(events))
  @is_withholding == (was_waiting and events.last() is not some(:reading(_, _, _)))
    and every sensor in @sensors {
      if @is_withholding and @source == sensor.name and sensor.verdict is :agreed {
        sensor.heard is some(heard)
          and is_outvoted_by_the_rest(@measurement, @sensors, heard.value, now)
      }
    }
}

// An order takes effect at once, and the displays are told. Rule 3: it forwards no reading.
spec fn Panel.has_obeyed(
  self,
  before: Panel,
  order: Order,
  events: [Event],
  now: MonotonicTime,
) -> Bool {
  is_obeyed(order, before.sensors, before.preferred, @sensors, @preferred)
    and @is_settled(now)
    and @is_told(before, events)
    and has_no_reading(events)
}
