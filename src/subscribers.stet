// Serves one subscriber's TCP connection.
import shared_state
import tasks
import server/listener
import ./channel { news }
import ./protocol { max_line_size }
import ./state { Shared, State }
import ./stream { TooFarBehind }

const heartbeat_interval = 1s

pub const options: listener.Options = listener.Options {
  shutdown_timeout: 4s,
  files_per_connection: 0,
  limits: tasks.Limits { cpu: :per_slice(10s), memory: 16 << 20 },
}

// Returns the measurement that a `subscribe` line names.
fn parse_subscribe(line: [u8]) -> Text? {
  ["subscribe", name] = (try line.utf8()).words().list()[..] else return none
  name
}

// `seen` is the position of the last line that was sent, for each measurement that it follows.
type Subscriber { seen: Map<Text, Int> = Map(), heartbeats: Int = 0 }

// Returns the reply.
fn Subscriber.subscribe(edit self, name: Str) -> Text {
  // Reading starts at the position of the summary that's sent, and no other position moves.
  claim every other, seen in old @seen { @seen.get(other) == seen }
  claim every other, seen in @seen {
    (old @seen).has(other)
      or (other == name
        and any State.summary(_, asked) returned some(summary) {
          asked == name and seen == summary.position and result == summary.lines
        })
  }

  // Any measurement that has a summary can be followed.
  claim (old @seen).has(name)
    or any State.summary(_, asked) returned summary {
      asked == name and (summary is not none) == @seen.has(name)
    }

  // A second summary would skip the lines that are waiting to be sent.
  if @seen.has(name) { return "error already-subscribed\n" }
  summary = shared_state.read(Shared, state => state.summary(name))
    else return "error unknown-measurement\n"
  if @seen.is_empty() { @heartbeats = heartbeat_count() }
  @seen[name] = summary.position
  summary.lines
}

fn Subscriber.has_news(self) -> Bool {
  @is_owed_heartbeat()
    or shared_state.read(Shared, state => @seen.any((name, seen) => state.position(name) > seen))
}

fn Subscriber.is_owed_heartbeat(self) -> Bool {
  not @seen.is_empty() and heartbeat_count() > @heartbeats
}

fn heartbeat_count() -> Int { shared_state.read(Shared, state => state.heartbeats) }

// Lets a display tell a quiet measurement from a dead broker. Runs until it's canceled.
pub fn keep_beating() {
  while tasks.sleep(heartbeat_interval) is :woke {
    shared_state.change(Shared, (state, tx) => state.beat(edit tx))
  }
}

fn Subscriber.send_news(edit self, edit connection: listener.Connection) {
  claim every name, seen in old @seen {
    if succeeds {
      any catch_up(_, asked, from) returned to {
        asked == name and from == seen and @seen.get(name) == to
      }
    }
  }

  claim if succeeds { catch_up.calls.size == @seen.size }

  for name, edit seen in @seen { seen = catch_up(edit connection, name, seen) }

  if @is_owed_heartbeat() {
    @heartbeats = heartbeat_count()
    connection.send("heartbeat\n")
  }
}

// Sends the lines that come after the one at `seen`, and returns the position of the last.
fn catch_up(edit connection: listener.Connection, name: Str, seen: Int) -> Int {
  claim if succeeds {
    listener.Connection.send.calls.size == 1 and listener.Connection.send never failed
  }

  claim before listener.Connection.send(_, bytes) {
    last State.update_after(_, asked, from) returned update
      and asked == name
      and from == seen
      and bytes == update.lines.bytes
  }

  claim if succeeds {
    last State.update_after returned update and result == update.position
  }

  update = shared_state.read(Shared, state => state.update_after(name, seen))
  connection.send(update.lines)
  update.position
}

pub fn handle_connection(edit connection: listener.Connection) {
  var subscriber = Subscriber {}
  loop {
    subscriber.send_news(edit connection) catch TooFarBehind(_) {
      return connection.send("error too-slow\n")
    }

    connection.mark_idle()
    line = connection.read_line_or(max_line_size, news, () => subscriber.has_news()) else continue

    // A bad line closes the connection, since the client may be speaking some other protocol.
    name = parse_subscribe(line) else return connection.send("error bad-command\n")
    connection.send(subscriber.subscribe(name))

    // From now on it may only listen. If it dies, a write to it times out.
    if not subscriber.seen.is_empty() { connection.idle_timeout = forever }
  }
}
