// The state that publishers and subscribers share. A panel and its stream change together, so a
// new subscriber's summary is always exactly that of the position where it starts reading.
import shared_state { SharedState, Table, Tx, Visitor }
import tasks
import ./event { Event }
import ./measurement { Measurement }
import ./panel { Panel, status_of }
import ./report { Report }
import ./stream { Stream, TooFarBehind }

pub shared port Shared = SharedState<State>

// Wakes the subscribers when there may be something to send.
pub const news = tasks.Notify.new()

pub type State { channels: Table<Text, Channel> = Table(), pub readonly heartbeats: Int = 0 }

type Channel { panel: Panel, stream: Stream }

// Lines for a subscriber, and the position in the stream that they bring it to.
pub data Update { lines: Text, position: Int }

pub data UnknownMeasurement {}

fn State.visit_tables(edit self, edit visitor: Visitor) {
  @channels.visit_with_rows(edit visitor, Channel.visit_tables)
}

fn Channel.visit_tables(edit self, edit visitor: Visitor) { @stream.visit_tables(edit visitor) }

pub fn new(measurements: [Measurement]) -> SharedState<State> {
  var state = State {}
  for each in measurements {
    state.channels.put(each.name, Channel {
      panel: Panel(each),
      stream: Stream(each.name, each.backlog),
    })
  }

  shared_state.new(state, State.visit_tables)
}

pub fn State.receive(edit self, edit tx: Tx, report: Report, now: MonotonicTime) {
  edit channel = @channels.get_to_edit(report.measurement) else fail UnknownMeasurement {}
  channel.publish(edit tx, channel.panel.receive(report, now))
}

pub fn State.review(edit self, edit tx: Tx, now: MonotonicTime) {
  for name in @channels.keys() {
    edit channel = @channels.at_to_edit(name)
    channel.publish(edit tx, channel.panel.review(now))
  }
}

pub fn State.beat(edit self, edit tx: Tx) {
  @heartbeats += 1
  tx.wake_all(news)
}

fn Channel.publish(edit self, edit tx: Tx, events: [Event]) {
  for event in events { @stream.add(event) }

  if not events.is_empty() { tx.wake_all(news) }
}

// Returns how things stand, for a new subscriber.
pub fn State.summary(self, name: Str) -> Update? {
  Channel { panel, stream } = try @channels.get(name)
  var lines = "following {name} {stream.position} {panel.source else "-"}\n"
  for sensor in panel.sensors {
    lines.add(status_of(sensor).line(panel.measurement.name, stream.position))
  }

  Update { lines, position: stream.position }
}

pub fn State.position(self, name: Str) -> Int { @channels.at(name).stream.position }

pub fn State.update_after(self, name: Str, seen: Int) -> Update fails TooFarBehind {
  stream = @channels.at(name).stream
  Update { lines: stream.lines_after(seen), position: stream.position }
}
