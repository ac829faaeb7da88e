// Serves the control port.
import net
import shared_state
import server/listener
import ./state { Shared, UnknownMeasurement }
import ./subscribers

const max_line_size = 256

const options: listener.Options = listener.Options {
  shutdown_timeout: 4s,
  idle_timeout: forever,
  evict_when_full: :any_idle,
  http: true,  // A browser's first line is a bad command like any other, and closes the connection.
}

type Command = show(measurement: Text)

fn parse_command(line: [u8]) -> Command? {
  match (try line.utf8()).words().list() {
    ["show", measurement] => :show(measurement)
    else => none
  }
}

// Runs until the broker shuts down.
pub fn serve(socket: net.Conn) {
  listener.serve_on(
    socket,
    options,
    () => Net.accept(socket),
    connection => handle_connection(edit connection),
    subscribers.send_goodbye,
  )
}

fn handle_connection(edit connection: listener.Connection) {
  loop {
    connection.mark_idle()
    command = parse_command(connection.read_line(max_line_size))
      else return connection.send("error bad-command\n")
    connection.send(reply_to(command))
  }
}

fn reply_to(command: Command) -> Text {
  match command {
    :show(name) => shared_state.read(
      Shared,
      state => state.show(name, Clock.monotonic()),
    ) catch UnknownMeasurement(_) {
      "error unknown-measurement\n"
    }
  }
}
