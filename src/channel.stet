// One measurement's panel and its stream. They change together, so a new subscriber's summary is
// always exactly that of the position where it starts reading.
import shared_state { Tx, Visitor }
import tasks
import ./event { Event, batches_join, is_announced, source_shown, status_shown }
import ./judging { status_of }
import ./measurement { Measurement }
import ./name { Name }
import ./orders { Order, Orders, UnknownSensor }
import ./panel { Panel }
import ./report { Report }
import ./roster { Refusal }
import ./rules { has_no_news, is_excluded, is_latest, keeps_excluded_out, tells_every_change }
import ./sensor { Sensor, Standing }
import ./stream { Stream }
import ./vote { Verdict }

// Wakes the subscribers when there may be something to send.
pub const news = tasks.Notify.new()

pub type Channel { pub readonly panel: Panel, pub readonly stream: Stream }
  // Rule 2: in the whole stream, every reading is from the source that was last announced.
  claim is_announced(none, @stream.events)

  // Rule 1: a display that has read the whole stream shows the panel's source and sensors.
  claim source_shown(none, @stream.events) == @panel.source
  claim tells_every_change([], @stream.events, @panel.sensors) and has_no_news(@panel.sensors)

  // Rule 8.
  claim keeps_excluded_out(@panel.source, @panel.sensors)
  claim every method except [obey] {
    every name: Name {
      is_excluded(@panel.sensors, name) == is_excluded(old @panel.sensors, name)
    }
  }

  claim @stream.measurement == @panel.measurement.name
  claim every method { @stream.extends(old @stream) }
  claim every method { identical(@panel.measurement, old @panel.measurement) }

// Lines for a subscriber, and the position in the stream that they bring it to.
pub data Update { lines: Text, position: Int }

// The stream begins with a line for each sensor that `orders` excludes.
pub fn Channel.new(measurement: Measurement, orders: Orders) -> Channel {
  claim identical(result.panel.measurement, measurement)
    and result.panel.preferred == orders.preferred
  claim every name: Name {
    is_excluded(result.panel.sensors, name) == orders.excluded.has(name)
  }

  var panel = Panel(measurement, orders), stream = Stream(measurement.name, measurement.backlog)
  events = panel.review(MonotonicTime.distant_past())
  for at, event in events {
    invariant stream.events == events[..at]

    stream.add(event)
  }

  Channel { panel, stream }
}

pub fn Channel.visit_tables(edit self, edit visitor: Visitor) { @stream.visit_tables(edit visitor) }

pub fn Channel.receive(edit self, edit tx: Tx, report: Report, now: MonotonicTime) fails Refusal {
  claim if succeeds {
    any Panel.receive(_, _, _) returned events { @stream.events == old @stream.events + events }
  }

  // Rule 9: the panel gets the report once, as it came, and keeps its corrected value.
  claim Panel.receive.calls.size == 1 and Panel.receive(_, report, now) called
  claim if succeeds {
    any sensor in @panel.sensors { is_latest(@panel.measurement, sensor, report, now) }
  }

  events = @panel.receive(report, now)
  proof histories_join(@stream.events, old @panel.sensors, events, @panel.sensors)
  publish(edit @stream, edit tx, events)
}

pub fn Channel.obey(edit self, edit tx: Tx, order: Order, now: MonotonicTime) fails UnknownSensor {
  claim if succeeds {
    any Panel.obey(_, _, _) returned events { @stream.events == old @stream.events + events }
  }

  events = @panel.obey(order, now)
  proof histories_join(@stream.events, old @panel.sensors, events, @panel.sensors)
  publish(edit @stream, edit tx, events)
}

pub fn Channel.review(edit self, edit tx: Tx, now: MonotonicTime) {
  events = @panel.review(now)
  proof histories_join(@stream.events, old @panel.sensors, events, @panel.sensors)
  publish(edit @stream, edit tx, events)
}

fn publish(edit stream: Stream, edit tx: Tx, events: [Event]) {
  claim stream.events == old stream.events + events and stream.extends(old stream)

  for event in events { stream.add(event) }

  if not events.is_empty() { tx.wake_all(news) }
}

// Returns how things stand, for a new subscriber.
pub fn Channel.summary(self) -> Update {
  // A late display is told of the source and the sensors that an early one shows at that position.
  claim result.position == @stream.position
  claim result.lines.bytes
    == following_line(
      @stream.measurement,
      result.position,
      source_shown(none, @stream.events),
    ).bytes
      + @panel.sensors.flat_map(
        sensor => status_of(sensor).line(@stream.measurement, result.position).bytes
      )

  var lines = following_line(@stream.measurement, @stream.position, @panel.source)
  for sensor in @panel.sensors {
    lines.add(status_of(sensor).line(@stream.measurement, @stream.position))
  }

  Update { lines, position: @stream.position }
}

fn following_line(measurement: Name, position: Int, source: Name?) -> Text {
  "following {measurement} {position} {source else "-"}\n"
}

// The summary's sensors are just those that an early display shows, and are as it shows them.
pub proof fn summary_matches_stream(
  channel: Channel,
  name: Name,
  standing: Standing,
  verdict: Verdict,
) {
  claim (status_shown(name, none, channel.stream.events) == (standing, verdict))
    == any sensor in channel.panel.sensors { status_of(sensor) == :status(name, standing, verdict) }
}

proof fn histories_join(earlier: [Event], before: [Sensor], events: [Event], after: [Sensor]) {
  require tells_every_change([], earlier, before) and tells_every_change(before, events, after)

  claim tells_every_change([], earlier + events, after)
  claim source_shown(none, earlier + events) == source_shown(source_shown(none, earlier), events)
  claim is_announced(none, earlier + events)
    == (is_announced(none, earlier) and is_announced(source_shown(none, earlier), events))

  batches_join(none, earlier, events)
}
