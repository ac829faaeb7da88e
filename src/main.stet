// broker --config FILE --sensors HOST:PORT --subscribers HOST:PORT
//     [--control HOST:PORT --orders FILE]
//
// Takes readings from redundant sensors, and forwards those of the one that it trusts.

import cli
import net
import serving
import tasks
import server/listener
import server/mailbox
import ./clerk { Clerk }
import ./desk { Desk }
import ./measurement
import ./operators
import ./orders_file { Book }
import ./publishers
import ./state { Shared }
import ./subscribers

data Options is cli.Cli {
  config: cli.File,          // a JSON file that lists the measurements
  sensors: net.Address,      // where sensors publish, over UDP
  subscribers: net.Address,  // where displays connect, over TCP
  control: net.Address?,     // where operators connect, over TCP
  orders: cli.File?,         // where their exclusions and preferences are saved
}

// The exit code is 2 for a bad option, config or orders file, and 1 for any other failure.
fn main() {
  options = cli.read<Options>("broker")
  if (options.control is none) != (options.orders is none) {
    fail cli.invalid("broker", "--control and --orders have to be given together")
  }

  measurements = measurement.load_all(options.config.path())
  book = if options.orders is some(file) { orders_file.load(file.path()) } else { Book() }
  _serving = serving.begin()
  socket = net.listen_udp(options.sensors.host, options.sensors.port)
  with Shared = state.new(measurements, book) {
    if options.control is some(address) and options.orders is some(file) {
      path = file.path()
      control = net.listen(address.host, address.port)
      with Clerk = mailbox.new() {
        tasks.cancel_when(
          () => clerk.serve(path),
          () => {
            _ = tasks.all(
              () => forward(socket, options.subscribers),
              () => operators.serve(control, Desk { at_start: book }),
            )
          },
        )
      }
    } else {
      forward(socket, options.subscribers)
    }
  }
}

// Takes reports from `socket`, and serves displays at `address`, until the broker shuts down.
fn forward(socket: net.Socket, address: net.Address) {
  // Rule 11: a call on a file can hold up its whole core, and no report would be read meanwhile.
  claim never uses files

  has_listened = listener.serve(
    address.host,
    address.port,
    subscribers.options,
    port => Console.line("listening on {address.line_with_port(port)}"),
    connection => subscribers.handle_connection(edit connection),
    subscribers.send_goodbye,
    background: () => {
      _ = tasks.all(() => publishers.serve(socket), publishers.watch, subscribers.keep_beating)
    },
  )
  if not has_listened { tasks.quit(1) }
}
