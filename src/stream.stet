// One measurement's numbered lines. Every subscriber reads the same ones, each from its own
// position, so they can't differ in what they see or in its order.
import shared_state { Table, Visitor }
import ./event { Event }
import ./measurement { Backlog }
import ./name { Name }

pub type Stream {
  pub readonly measurement: Name,
  pub readonly backlog: Backlog,
  recent: Table<Int, Text> = Table(),  // by position. Proofs can't follow a Queue's pop_front.
  pub readonly position: Int = 0,  // of the latest line. The first is 1.
  pub readonly events: ProofOnly<List<Event>> = proof_only([]),  // every one so far
  pub readonly lines: ProofOnly<List<Text>> = proof_only([]),
}
  // Each event has one line, which carries its position.
  claim @position == @events.size == @lines.size
  claim every i, line in @lines { line == @events[i].line(@measurement, i + 1) }

  // The backlog holds the latest lines, and no others.
  claim every i in max(@position - @backlog, 0)..@position { @recent.get(i + 1) == @lines[i] }
  claim every at: Int {
    not @recent.has(at) or @position - @backlog < at <= @position
  }

  // A line never changes once it has a position.
  claim every method { @extends(old self) }

pub data TooFarBehind {}

pub fn Stream.new(measurement: Name, backlog: Backlog) -> Stream { Stream { measurement, backlog } }

pub fn Stream.visit_tables(edit self, edit visitor: Visitor) { @recent.visit(edit visitor) }

pub fn Stream.add(edit self, event: Event) {
  claim @events == old @events + [event]

  @position += 1
  line = event.line(@measurement, @position)
  @events = proof_only(@events + [event])
  @lines = proof_only(@lines + [line])
  @recent.put(@position, line)
  @recent.remove(@position - @backlog)
}

// Whether this is `earlier`, with any number of lines added.
pub spec fn Stream.extends(self, earlier: Stream) -> Bool {
  earlier.lines.is_prefix_of(@lines)
    and (@measurement, @backlog) == (earlier.measurement, earlier.backlog)
}

// The text of every line after the one at `seen`.
pub spec fn Stream.text_after(self, seen: Int) -> [u8] {
  if 0 <= seen <= @position { @lines[seen..].flat_map(line => line.bytes) } else { [] }
}

// Returns every line that comes after the one at `seen`.
pub fn Stream.lines_after(self, seen: Int) -> Text fails TooFarBehind {
  require 0 <= seen <= @position

  claim fails == (@position - seen > @backlog)
  claim if succeeds { result.bytes == @text_after(seen) }

  if @position - seen > @backlog { fail TooFarBehind {} }
  var lines = ""
  for before in seen..@position {
    invariant lines.bytes == @lines[seen..before].flat_map(line => line.bytes)

    lines.add(@recent.at(before + 1))
  }

  lines
}

// Rule 1: a reader that catches up in two goes gets the same text as one that does it in one. So it
// makes no difference when a display joins, or how often it's served.
pub proof fn reads_join(earlier: Stream, later: Stream, seen: Int) {
  require later.extends(earlier) and 0 <= seen <= earlier.position

  claim earlier.text_after(seen) + later.text_after(earlier.position) == later.text_after(seen)
}

test "a reader gets all that it hasn't seen, or else nothing" {
  backlog = 4096
  var stream = Stream("depth", backlog)
  for _ in 0..backlog + 5 { stream.add(:switch(none, "a")) }

  expect stream.lines_after(backlog + 5) == ""
  expect stream.lines_after(backlog + 3) == "switch depth 4100 - a\nswitch depth 4101 - a\n"
  expect stream.lines_after(5).starts_with("switch depth 6 ")
  expect stream.lines_after(4) fails TooFarBehind {}
}
