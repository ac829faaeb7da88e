// What subscribers are told about a measurement.
import ./name { Name }
import ./sensor { Standing, Status }
import ./value { Value }
import ./vote { Verdict }

pub type Event =
  | status(sensor: Name, standing: Standing, verdict: Verdict)
  | forgotten(sensor: Name)
  | switch(previous: Name?, next: Name?)
  | reading(sensor: Name, value: Value, verdict: Verdict)

// Returns the line that subscribers get for the event at `position` of a measurement's stream.
pub fn Event.line(self, measurement: Name, position: Int) -> Text {
  place = "{measurement} {position}"
  match self {
    :status(sensor, standing, verdict) => "sensor {place} {sensor} {standing.name} {verdict.name}\n"
    :forgotten(sensor) => "forgotten {place} {sensor}\n"
    :switch(previous, next) => "switch {place} {previous else "-"} {next else "-"}\n"
    :reading(sensor, value, verdict) =>
      "reading {place} {sensor} {value.text().without_trailing_zeros()} {verdict.name}\n"
  }
}

expect Event.switch(none, "gyro1").line("heading", 1) == "switch heading 1 - gyro1\n"

expect Event.forgotten("gyro1").line("heading", 3) == "forgotten heading 3 gyro1\n"

expect Event.reading("gyro1", 350, :agreed).line("heading", 2)
  == "reading heading 2 gyro1 350 agreed\n"

test "a reading's line keeps its value and its verdict" (reading: Value, verdict: Verdict) {
  line = Event.reading("a", reading, verdict).line("depth", 1)
  expect line.words().list() is ["reading", "depth", "1", "a", number, mark]
    and value.parse(number) == reading
    and mark == verdict.name
}

pub spec fn has_switch(events: [Event]) -> Bool {
  any event in events { event is :switch(_, _) }
}

pub spec fn has_no_reading(events: [Event]) -> Bool {
  every event in events { event is not :reading(_, _, _) }
}

// The source that a display shows after these events, if it began by showing `start`.
pub spec fn source_shown(start: Name?, events: [Event]) -> Name? {
  last = events.last() else return start
  if last is :switch(_, next) { next } else { source_shown(start, events[..events.size - 1]) }
}

// Whether every reading comes from the source that a display is showing by then, and every switch
// leads from that source to another.
pub spec fn is_announced(start: Name?, events: [Event]) -> Bool {
  last = events.last() else return true
  earlier = events[..events.size - 1]
  shown = source_shown(start, earlier)
  is_announced(start, earlier) and match last {
    :reading(sensor, _, _) => shown == sensor
    :switch(previous, next) => previous == shown and next != shown
    :status(_, _, _) | :forgotten(_) => true
  }
}

// So a whole stream is announced if each batch of its events is.
pub proof fn batches_join(start: Name?, first: [Event], second: [Event]) {
  claim source_shown(start, first + second) == source_shown(source_shown(start, first), second)
  claim is_announced(start, first + second)
    == (is_announced(start, first) and is_announced(source_shown(start, first), second))

  if second.size > 0 { batches_join(start, first, second[..second.size - 1]) }
}

pub proof fn statuses_keep_the_source(start: Name?, events: [Event]) {
  require every event in events { event is :status(_, _, _) }

  claim is_announced(start, events) and source_shown(start, events) == start

  if events.size > 0 { statuses_keep_the_source(start, events[..events.size - 1]) }
}

// What a display shows for the sensor `name` after these events, if it began by showing `start`.
pub spec fn status_shown(name: Name, start: Status?, events: [Event]) -> Status? {
  last = events.last() else return start
  match last {
    :status(sensor, standing, verdict) if sensor == name => (standing, verdict)
    :forgotten(sensor) if sensor == name => none
    else => status_shown(name, start, events[..events.size - 1])
  }
}

pub proof fn statuses_join(name: Name, start: Status?, first: [Event], second: [Event]) {
  claim status_shown(name, start, first + second)
    == status_shown(name, status_shown(name, start, first), second)

  if second.size > 0 { statuses_join(name, start, first, second[..second.size - 1]) }
}
