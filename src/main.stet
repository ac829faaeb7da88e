// broker --config FILE --sensors HOST:PORT --subscribers HOST:PORT
//     [--control HOST:PORT --orders FILE]
//
// Takes readings from redundant sensors, and forwards those of the one that it trusts.

import cli
import net
import serving
import tasks
import server/listener
import server/mailbox
import ./clerk { Clerk }
import ./desk { Desk }
import ./measurement
import ./operators
import ./orders_file { Book }
import ./protocol
import ./publishers
import ./state { Shared }
import ./subscribers

data Options is cli.Cli {
  config: cli.File,          // a JSON file that lists the measurements
  sensors: net.Address,      // where sensors publish, over UDP
  subscribers: net.Address,  // where displays connect, over TCP
  control: net.Address?,     // where operators connect, over TCP
  orders: cli.File?,         // where their exclusions and preferences are saved
}

// Where operators connect, and the file that their orders are saved in.
data Control { address: net.Address, file: Path }

fn read_control(options: Options) -> Control? {
  match (options.control, options.orders) {
    (some(address), some(file)) => Control { address, file: file.path() }
    (none, none) => none
    else => fail cli.invalid("broker", "--control and --orders have to be given together")
  }
}

// The exit code is 2 for a bad option, config or orders file, and 1 for any other failure.
fn main() {
  options = cli.read<Options>("broker")
  control = read_control(options)
  measurements = measurement.load_all(options.config.path())
  book = control.map(given => orders_file.load(given.file)) else Book()
  _serving = serving.begin()
  socket = net.listen_udp(options.sensors.host, options.sensors.port)
  with Shared = state.new(measurements, book) {
    match control {
      some(given) => forward_and_take_orders(socket, options.subscribers, given, book)
      none => forward(socket, options.subscribers)
    }
  }
}

// An order goes from `operators` to the `desk`, which has the `clerk` save it before it's obeyed.
fn forward_and_take_orders(socket: net.Socket, address: net.Address, control: Control, book: Book) {
  listening = net.listen(control.address.host, control.address.port)
  desk = Desk { at_start: book }

  // The clerk is only stopped once the ports are, so that it finishes a save that has begun.
  with Clerk = mailbox.new() {
    tasks.cancel_when(
      () => clerk.serve(control.file),
      () => tasks.all(() => forward(socket, address), () => operators.serve(listening, desk)),
    )
  }
}

// Takes reports from `socket`, and serves displays at `address`, until the broker shuts down.
fn forward(socket: net.Socket, address: net.Address) {
  // Rule 11: a call on a file can hold up its whole core, and no report would be read meanwhile.
  claim never uses files

  has_listened = listener.serve(
    address.host,
    address.port,
    subscribers.options,
    port => Console.line("listening on {address.line_with_port(port)}"),
    connection => subscribers.handle_connection(edit connection),
    protocol.send_goodbye,
    background: () => {
      _ = tasks.all(() => publishers.serve(socket), publishers.watch, subscribers.keep_beating)
    },
  )
  if not has_listened { tasks.quit(1) }
}
