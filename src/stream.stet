// One measurement's numbered lines. Every subscriber reads the same ones, each from its own
// position, so they can't differ in what they see or in its order.
import shared_state { Queue, Visitor }
import ./event { Event }
import ./measurement { Backlog }
import ./name { Name }

pub type Stream {
  measurement: Name,
  backlog: Backlog,
  recent: Queue<Text> = Queue(),
  pub readonly position: Int = 0,  // of the latest line. The first is 1.
}

pub data TooFarBehind {}

pub fn Stream.new(measurement: Name, backlog: Backlog) -> Stream { Stream { measurement, backlog } }

pub fn Stream.visit_tables(edit self, edit visitor: Visitor) { @recent.visit(edit visitor) }

pub fn Stream.add(edit self, event: Event) {
  @position += 1
  @recent.push_back(event.line(@measurement, @position))
  if @recent.size() > @backlog { @recent.pop_front() }
}

// Returns every line that comes after the one at `seen`.
pub fn Stream.lines_after(self, seen: Int) -> Text fails TooFarBehind {
  require 0 <= seen <= @position

  unseen = @position - seen
  if unseen > @recent.size() { fail TooFarBehind {} }
  var lines = ""
  for index in @recent.size() - unseen..@recent.size() {
    lines.add(@recent.get(index) else panic("the index is inside the queue"))
  }

  lines
}

test "a reader gets all that it hasn't seen, or else nothing" {
  backlog = 4096
  var stream = Stream("depth", backlog)
  for _ in 0..backlog + 5 { stream.add(:switch(none, "a")) }

  expect stream.lines_after(backlog + 5) == ""
  expect stream.lines_after(backlog + 3) == "switch depth 4100 - a\nswitch depth 4101 - a\n"
  expect stream.lines_after(5).starts_with("switch depth 6 ")
  expect stream.lines_after(4) fails TooFarBehind {}
}
