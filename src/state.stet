// The state that publishers, subscribers and operators share.
import shared_state { SharedState, Table, Tx, Visitor }
import ./channel { Channel, Update, news }
import ./measurement { Measurement }
import ./orders { Order }
import ./orders_file { Book }
import ./report { Report }
import ./showing
import ./stream { TooFarBehind }

pub shared port Shared = SharedState<State>

pub type State { channels: Table<Text, Channel> = Table(), pub readonly heartbeats: Int = 0 }
  claim every name: Text {
    if @channels.get(name) is some(channel) { channel.stream.measurement == name }
  }

  // No measurement is lost, and no line of its stream is lost or changed.
  claim every method except [visit_tables] {
    every name: Text {
      if (old @channels).get(name) is some(before) {
        @channels.get(name) is some(channel) and channel.stream.extends(before.stream)
      }
    }
  }

pub data UnknownMeasurement {}

fn State.visit_tables(edit self, edit visitor: Visitor) {
  @channels.visit_with_rows(edit visitor, Channel.visit_tables)
}

pub fn new(measurements: [Measurement], book: Book) -> SharedState<State> {
  var state = State {}
  for each in measurements {
    state.channels.put(each.name, Channel(each, book.of(each.name)))
  }

  shared_state.new(state, State.visit_tables)
}

pub fn State.receive(edit self, edit tx: Tx, report: Report, now: MonotonicTime) {
  // Rule 9: nothing corrects a report on its way to the panel.
  claim if succeeds {
    Channel.receive.calls.size == 1 and Channel.receive(_, _, report, now) called
  }

  edit channel = @channels.get_to_edit(report.measurement) else fail UnknownMeasurement {}
  channel.receive(edit tx, report, now)
}

pub fn State.obey(edit self, edit tx: Tx, name: Str, order: Order, now: MonotonicTime) {
  edit channel = @channels.get_to_edit(name) else fail UnknownMeasurement {}
  channel.obey(edit tx, order, now)
}

// The orders that are in force, and those that will be after one more.
pub data Books { before: Book, after: Book }

// Measurements that the config doesn't list keep the orders in `at_start`.
pub fn State.books_around(
  self,
  at_start: Book,
  name: Str,
  order: Order,
  now: MonotonicTime,
) -> Books {
  var trial = copy (@channels.get(name) else fail UnknownMeasurement {}).panel
  _ = trial.obey(order, now)

  var before = copy at_start
  @channels.each((_, channel) => before.set(channel.panel.measurement.name, channel.panel.orders()))
  var after = copy before
  after.set(trial.measurement.name, trial.orders())
  Books { before, after }
}

pub fn State.review(edit self, edit tx: Tx, now: MonotonicTime) {
  for name in @channels.keys() { @channels.at_to_edit(name).review(edit tx, now) }
}

pub fn State.beat(edit self, edit tx: Tx) {
  @heartbeats += 1
  tx.wake_all(news)
}

pub fn State.summary(self, name: Str) -> Update? {
  claim if @channels.get(name) is some(channel) {
    result == channel.summary()
  } else {
    result is none
  }

  (try @channels.get(name)).summary()
}

pub fn State.show(self, name: Str, now: MonotonicTime) -> Text fails UnknownMeasurement {
  channel = @channels.get(name) else fail UnknownMeasurement {}
  showing.lines(channel.panel, now)
}

pub fn State.position(self, name: Str) -> Int { @channels.at(name).stream.position }

pub fn State.update_after(self, name: Str, seen: Int) -> Update fails TooFarBehind {
  claim fails == (@channels.at(name).stream.position - seen > @channels.at(name).stream.backlog)
  claim if succeeds {
    result.lines.bytes == @channels.at(name).stream.text_after(seen)
      and result.position == @channels.at(name).stream.position
  }

  stream = @channels.at(name).stream
  Update { lines: stream.lines_after(seen), position: stream.position }
}
