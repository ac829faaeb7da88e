// Runs the built broker on real sockets, with the longest names, a full panel and many displays,
// then with more displays than fit, then with many operators, a kill and a lost folder, and then
// with many offsets.
// It starts in an empty folder, with the program's path in PROGRAM and a free port in PORT.
import exec
import io
import net
import settings
import tasks
import unix

const measurement: Text = "m".repeat(64)
const sensor_count = 32
const batch_size = 50  // few enough datagrams for the system's buffer to hold
const few_files = 128
const orders_file = "state/orders.json"

fn sensor(rank: Int) -> Text { "{rank}".pad_start(64, 's') }

// The interval is long, so that nothing here depends on the machine's speed.
fn report(socket: net.Socket, rank: Int, sequence: Int) {
  datagram = "{measurement} {sensor(rank)} {rank} 600000 {sequence} {sequence}"
  if Udp.write(socket, datagram) is not :sent { panic("a report wasn't sent") }
}

type Display { connection: net.Conn, received: Text = "" }

fn Display.connect(port: net.Port) -> Display {
  connection = net.connect("127.0.0.1", port)
  connection.add("subscribe {measurement}\n")
  Display { connection }
}

fn Display.new(port: net.Port) -> Display {
  var display = Display.connect(port)
  display.read_past("following ")
  display
}

fn Display.read_past(edit self, wanted: Str) {
  var searched = @received.size
  while not @received[max(searched - wanted.size, 0)..].contains(wanted) {
    searched = @received.size
    @received.add((@connection.next() else panic("a display was cut off")).utf8_lossy())
  }
}

fn Display.stream(self) -> List<Str> { @received.lines().filter(line => line != "heartbeat") }

fn reading(sequence: Int) -> Text { "{sensor(1)} {sequence} agreed\n" }

// Has the best sensor report, no faster than the display gets its readings.
fn publish(socket: net.Socket, edit pacer: Display, first: Int, last: Int) {
  for sequence in first..=last {
    report(socket, 1, sequence)
    if sequence % batch_size == 0 { pacer.read_past(reading(sequence)) }
  }
}

fn many_displays_get_one_stream(socket: net.Socket, port: net.Port) {
  var displays = List.filled_by(200, _ => Display(port)), pacer = Display(port)
  for rank in reverse 1..sensor_count + 1 { report(socket, rank, 0) }

  publish(socket, edit pacer, 1, 1000)
  stream = pacer.stream()
  if stream.count(line => line.starts_with("reading ")) != sensor_count + 1000 {
    panic("a reading was lost")
  }

  for edit display in displays {
    display.read_past(reading(1000))
    if display.stream() != stream { panic("two displays differ") }
  }
}

// This sends 16 MB, which is far more than a socket's buffers and the backlog hold.
fn a_stalled_display_is_cut_off(socket: net.Socket, port: net.Port) {
  var stalled = Display(port), pacer = Display(port)
  publish(socket, edit pacer, 1001, 100_000)
  stalled.read_past("error too-slow\n")
  lines = stalled.stream()
  if lines[..lines.size - 1] != pacer.stream()[..lines.size - 1] { panic("a line was skipped") }
}

// With few open files allowed, the broker is soon full.
fn a_display_that_doesnt_fit_is_told_why(socket: net.Socket, port: net.Port) {
  var displays = List<Display>()
  loop {
    var display = Display.connect(port)
    display.read_past("\n")
    if not display.received.starts_with("following ") {
      if display.received != "error full\n" { panic("a display wasn't told that it's full") }
      if display.connection.next() is not none { panic("a display that doesn't fit stayed open") }
      break
    }

    displays.push(display)
    if displays.size > few_files { panic("the broker never filled up") }
  }

  if displays.is_empty() { panic("no display fitted") }
  report(socket, 1, 7)
  for edit display in displays { display.read_past("{sensor(1)} 7 unchecked\n") }
}

fn control_port(port: net.Port) -> net.Port { port + 1 }

fn ask(port: net.Port, command: Str, last_words: Str = "\n") -> Text {
  var operator = Display { connection: net.connect("127.0.0.1", control_port(port)) }
  operator.connection.add("{command}\n")
  operator.read_past(last_words)
  operator.received
}

fn expect_reply(port: net.Port, command: Str, wanted: Str) {
  if ask(port, command, wanted) != wanted { panic("an operator got the wrong reply") }
}

// This ends as soon as the last order is answered, for the broker to be killed.
fn many_operators_exclude_every_sensor(socket: net.Socket, port: net.Port) {
  var display = Display(port)
  for rank in 1..=sensor_count { report(socket, rank, 0) }

  display.read_past("{sensor(sensor_count)} trusted")
  stalled = net.connect("127.0.0.1", control_port(port))
  stalled.add("show {measurement}\n".repeat(500))
  publish(socket, edit display, 1, 1000)
  tasks.each_index(sensor_count, index => {
    expect_reply(port, "exclude {measurement} {sensor(index + 1)}", "ok\n")
  })

  expect_reply(port, "prefer {measurement} {sensor(2)}", "ok\n")
}

fn orders_are_still_in_force(port: net.Port) {
  names = List.filled_by(sensor_count, index => sensor(index + 1)).sorted()
  shown = "showing {measurement} - {sensor(2)} {sensor_count}\n"
    + names.map(name => "latest {name} excluded unchecked - - -\n").join("")
  expect_reply(port, "show {measurement}", shown)

  io.rename("state", "moved")
  io.save("state", "")
  expect_reply(port, "restore {measurement} {sensor(1)}", "error not-saved\n")
  expect_reply(port, "show {measurement}", shown)
}

// Each sensor's offset is its rank, and each reports the sequence number.
fn every_sensor_gets_its_own_offset(socket: net.Socket, port: net.Port) {
  var display = Display(port)
  for sequence in 0..100 {
    for rank in reverse 1..sensor_count + 1 { report(socket, rank, sequence) }

    display.read_past(reading(sequence + 1))
  }

  // The sensor of rank 9 is the last by name.
  shown = ask(port, "show {measurement}", "{sensor(9)} trusted agreed 9 108 ")
  for rank in 1..=sensor_count {
    if not shown.contains("{sensor(rank)} trusted agreed {rank} {99 + rank} ") {
      panic("a sensor's value wasn't corrected by its own offset")
    }
  }
}

fn save_config(offset_count: Size) {
  offsets = List.filled_by(offset_count, index => "\"{sensor(index + 1)}\": {index + 1}").join(", ")
  rules = `"scale": "linear", "tolerance": 1000000, "movement": 1000000`
  io.save(
    "config.json",
    "\{\"measurements\": [\{\"name\": \"{measurement}\", {rules}, \"offsets\": \{{offsets}}}]}",
  )
}

type Setup {
  limits: List<exec.ResourceLimit> = [],
  has_control: Bool = false,
  is_killed: Bool = false,
}

fn with_broker<E>(port: net.Port, setup: Setup, use: fn(net.Socket) fails E) {
  program = Env.get("PROGRAM") else panic("PROGRAM isn't set")
  address = "127.0.0.1:{port}"
  var options = "--config config.json --sensors {address} --subscribers {address}"
  if setup.has_control {
    options.add(" --control 127.0.0.1:{control_port(port)} --orders {orders_file}")
  }

  command = exec.any_program(program, options.words().map(word => "{word}"))
  :started(broker) = exec.start(command, exec.Start {
    output: :pipe,
    error: :inherit,
    limits: setup.limits,
  }) else panic("the broker didn't start")

  if Exec.stream(broker, :output)?.next() is none { panic("the broker didn't start") }

  :ok(socket) = Udp.connect("127.0.0.1", port) else panic("there's no socket")
  use(socket)

  if setup.is_killed {
    _ = exec.stop(broker, :kill, 10s)
    return
  }

  // On Windows, :term is a kill.
  stopped = exec.stop(broker, :term, 10s)
  if stopped is not :exited(0) and Process.system() is not :windows {
    panic("the broker didn't stop cleanly")
  }
}

fn main() {
  port = settings.port("PORT") else panic("PORT isn't set")
  save_config(offset_count: 0)
  with_broker(port, Setup {}, socket => {
    many_displays_get_one_stream(socket, port)
    a_stalled_display_is_cut_off(socket, port)
  })

  limit = exec.ResourceLimit { resource: :files, soft: few_files, hard: few_files }
  with_broker(
    port,
    Setup { limits: [limit] },
    socket => a_display_that_doesnt_fit_is_told_why(socket, port),
  )

  io.make_folders("state")
  with_broker(
    port,
    Setup { has_control: true, is_killed: true },
    socket => many_operators_exclude_every_sensor(socket, port),
  )
  with_broker(port, Setup { has_control: true }, _ => orders_are_still_in_force(port))

  io.remove("state")
  io.make_folders("state")
  save_config(offset_count: 100_000)
  with_broker(
    port,
    Setup { has_control: true },
    socket => every_sensor_gets_its_own_offset(socket, port),
  )
}
