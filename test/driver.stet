// What the scripts share: starting the built broker, and talking to it on real sockets. A script
// starts in an empty folder, with the program's path in PROGRAM and a free port in PORT.
import exec
import net
import settings
import unix

pub const config_file = "config.json"

// For both sensors and displays. The control port is the next.
fn port() -> net.Port { settings.port("PORT") else panic("PORT isn't set") }

pub data Setup {
  orders_file: Str? = none,   // with one, there's a control port
  launcher: List<Text> = [],  // a command that the broker's own is added to
  limits: List<exec.ResourceLimit> = [],
  is_killed: Bool = false,
}

// Runs a broker while `use` has a socket for reports to it.
pub fn with_broker<E>(setup: Setup, use: fn(net.Socket) fails E) {
  program = Env.get("PROGRAM") else panic("PROGRAM isn't set")
  address = "127.0.0.1:{port()}"
  var options = "--config {config_file} --sensors {address} --subscribers {address}"
  if setup.orders_file is some(file) {
    options.add(" --control 127.0.0.1:{port() + 1} --orders {file}")
  }

  words = setup.launcher + ["{program}"] + options.words().map(word => "{word}")
  :started(broker) = exec.start(exec.any_program(words[0], words[1..]), exec.Start {
    output: :pipe,
    error: :inherit,
    limits: setup.limits,
  }) else panic("the broker didn't start")

  if Exec.stream(broker, :output)?.next() is none { panic("the broker didn't start") }

  :ok(socket) = Udp.connect("127.0.0.1", port()) else panic("there's no socket")
  use(socket)

  if setup.is_killed {
    _ = exec.stop(broker, :kill, 10s)
    return
  }

  // On Windows, :term is a kill.
  stopped = exec.stop(broker, :term, 10s)
  if stopped is not :exited(0) and Process.system() is not :windows {
    panic("the broker didn't stop cleanly")
  }
}

// A sensor, which numbers each report with its value.
pub data Sensor { measurement: Text, name: Text, rank: Int, interval_ms: Int }

pub fn Sensor.report(self, socket: net.Socket, sequence: Int) {
  datagram = "{@measurement} {@name} {@rank} {@interval_ms} {sequence} {sequence}"
  if Udp.write(socket, datagram) is not :sent { panic("a report wasn't sent") }
}

// A display's or an operator's connection, and all that it has read.
pub data Client { connection: net.Conn, received: Text = "" }

fn connect(to: net.Port, lines: Str) -> Client {
  connection = net.connect("127.0.0.1", to)
  connection.add("{lines}\n")
  Client { connection }
}

// This doesn't wait for the reply, which may be a refusal.
pub fn start_subscribing(measurement: Str) -> Client { connect(port(), "subscribe {measurement}") }

pub fn new_display(measurement: Str) -> Client {
  var display = start_subscribing(measurement)
  display.read_past("following ")
  display
}

// This doesn't wait for the replies.
pub fn new_operator(commands: Str) -> Client { connect(port() + 1, commands) }

pub fn Client.read_more(edit self) {
  @received.add((@connection.next() else panic("a connection was closed")).utf8_lossy())
}

pub fn Client.read_past(edit self, wanted: Str) {
  var searched = @received.size
  while not @received[max(searched - wanted.size, 0)..].contains(wanted) {
    searched = @received.size
    @read_more()
  }
}

pub fn Client.stream(self) -> List<Str> { @received.lines().filter(line => line != "heartbeat") }
