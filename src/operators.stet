// Serves the control port.
import net
import semaphore { Semaphore }
import shared_state
import tasks
import server/listener
import ./desk { Desk, NotSaved, Turn }
import ./orders { Order, UnknownSensor }
import ./protocol { max_line_size, send_goodbye }
import ./state { Shared, UnknownMeasurement }

const options: listener.Options = listener.Options {
  shutdown_timeout: 4s,
  idle_timeout: forever,
  evict_when_full: :any_idle,
  http: true,  // A browser's first line is a bad command like any other, and closes the connection.
}

type Command = show(measurement: Text) | order(measurement: Text, order: Order)

fn parse_command(line: [u8]) -> Command? {
  match (try line.utf8()).words().list() {
    ["show", measurement] => :show(measurement)
    ["exclude", measurement, sensor] => :order(measurement, :exclude(sensor))
    ["restore", measurement, sensor] => :order(measurement, :restore(sensor))
    ["prefer", measurement, "-"] => :order(measurement, :prefer(none))
    ["prefer", measurement, sensor] => :order(measurement, :prefer(sensor))
    else => none
  }
}

// Runs until the broker shuts down.
pub fn serve(socket: net.Conn, desk: Desk) {
  // Rule 11: this shares its core with the sensors' reports, which a call on a file could hold up.
  claim never uses files

  with Turn = Semaphore(1) {
    listener.serve_on(
      socket,
      options,
      () => Net.accept(socket),
      connection => handle_connection(edit connection, desk),
      send_goodbye,
    )
  }
}

fn handle_connection(edit connection: listener.Connection, desk: Desk) {
  loop {
    connection.mark_idle()
    command = parse_command(connection.read_line(max_line_size))
      else return connection.send("error bad-command\n")
    connection.send(reply_to(desk, command))
    connection.flush()  // The next command may have to wait for the disk.
  }
}

fn reply_to(desk: Desk, command: Command) -> Text {
  run(desk, command) catch e {
    match e {
      UnknownMeasurement(_) => "error unknown-measurement\n"
      UnknownSensor(_) => "error unknown-sensor\n"
      NotSaved(_) | tasks.CancelReason(_) => "error not-saved\n"
    }
  }
}

fn run(desk: Desk, command: Command) -> Text {
  match command {
    :show(measurement) =>
      shared_state.read(Shared, state => state.show(measurement, Clock.monotonic()))
    :order(measurement, order) => {
      desk.carry_out(measurement, order)
      "ok\n"
    }
  }
}
