// broker --config FILE --sensors HOST:PORT --subscribers HOST:PORT
//
// Takes readings from redundant sensors, and forwards those of the one that it trusts.

import cli
import net
import serving
import tasks
import server/listener
import ./measurement
import ./publishers
import ./state { Shared }
import ./subscribers

data Options is cli.Cli {
  config: cli.File,          // a JSON file that lists the measurements
  sensors: net.Address,      // where sensors publish, over UDP
  subscribers: net.Address,  // where displays connect, over TCP
}

// The exit code is 2 for a bad option or config, and 1 for any other failure.
fn main() {
  options = cli.read<Options>("broker")
  measurements = measurement.load_all(options.config.path())
  _serving = serving.begin()
  socket = net.listen_udp(options.sensors.host, options.sensors.port)
  with Shared = state.new(measurements) {
    has_listened = listener.serve(
      options.subscribers.host,
      options.subscribers.port,
      subscribers.options,
      port => Console.line("listening on {options.subscribers.line_with_port(port)}"),
      connection => subscribers.handle_connection(edit connection),
      subscribers.send_goodbye,
      background: () => {
        _ = tasks.all(() => publishers.serve(socket), publishers.watch, subscribers.keep_beating)
      },
    )
    if not has_listened { tasks.quit(1) }
  }
}
