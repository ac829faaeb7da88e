// Serves one subscriber's TCP connection.
import net
import shared_state
import tasks
import server/listener
import ./state { Shared }

const max_line_size = 256

pub const options: listener.Options = listener.Options {
  shutdown_timeout: 4s,
  files_per_connection: 0,
  limits: tasks.Limits { cpu: :per_slice(10s), memory: 4 << 20 },
}

// Returns the measurement that a `subscribe` line names.
fn parse_subscribe(line: [u8]) -> Text? {
  ["subscribe", name] = (try line.utf8()).words().list()[..] else return none
  name
}

pub fn handle_connection(edit connection: listener.Connection) {
  loop {
    connection.mark_idle()
    line = connection.read_line(max_line_size)

    // A bad line closes the connection, since the client may be speaking some other protocol.
    name = parse_subscribe(line) else return connection.send("error bad-command\n")
    if shared_state.read(Shared, state => state.has_measurement(name)) {
      connection.send("following {name} 0 -\n")
    } else {
      connection.send("error unknown-measurement\n")
    }
  }
}

pub fn send_goodbye(socket: net.Conn, reason: listener.EndReason) {
  match reason {
    :full => _ = Net.write(socket, "error full\n")
    :too_long => _ = Net.write(socket, "error bad-command\n")
    :draining | :idle | :stopped(_) | :closed | :aborted => {}
  }
}
