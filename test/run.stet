// Runs the built broker on real sockets, with the longest names, a full panel and many displays,
// then with more displays than fit, then with many operators, a kill and a lost folder, and then
// with many offsets.
import exec
import io
import net
import tasks
import ./driver {
  Client, Sensor, Setup, config_file, new_display, new_operator, start_subscribing, with_broker,
}

const measurement: Text = "m".repeat(64)
const sensor_count = 32
const batch_size = 50  // few enough datagrams for the system's buffer to hold
const few_files = 128
const orders_file = "state/orders.json"

fn sensor(rank: Int) -> Text { "{rank}".pad_start(64, 's') }

// The interval is long, so that nothing here depends on the machine's speed.
fn report(socket: net.Socket, rank: Int, sequence: Int) {
  Sensor { measurement, name: sensor(rank), rank, interval_ms: 600_000 }.report(socket, sequence)
}

fn reading(sequence: Int) -> Text { "{sensor(1)} {sequence} agreed\n" }

// Has the best sensor report, no faster than the display gets its readings.
fn publish(socket: net.Socket, edit pacer: Client, first: Int, last: Int) {
  for sequence in first..=last {
    report(socket, 1, sequence)
    if sequence % batch_size == 0 { pacer.read_past(reading(sequence)) }
  }
}

fn many_displays_get_one_stream(socket: net.Socket) {
  var displays = List.filled_by(200, _ => new_display(measurement))
  var pacer = new_display(measurement)
  for rank in reverse 1..sensor_count + 1 { report(socket, rank, 0) }

  publish(socket, edit pacer, 1, 1000)
  stream = pacer.stream()
  if stream.count(line => line.starts_with("reading ")) != sensor_count + 1000 {
    panic("a reading was lost")
  }

  for edit display in displays {
    display.read_past(reading(1000))
    if display.stream() != stream { panic("two displays differ") }
  }
}

// This sends 16 MB, which is far more than a socket's buffers and the backlog hold.
fn a_stalled_display_is_cut_off(socket: net.Socket) {
  var stalled = new_display(measurement), pacer = new_display(measurement)
  publish(socket, edit pacer, 1001, 100_000)
  stalled.read_past("error too-slow\n")
  lines = stalled.stream()
  if lines[..lines.size - 1] != pacer.stream()[..lines.size - 1] { panic("a line was skipped") }
}

// With few open files allowed, the broker is soon full.
fn a_display_that_doesnt_fit_is_told_why(socket: net.Socket) {
  var displays = List<Client>()
  loop {
    var display = start_subscribing(measurement)
    display.read_past("\n")
    if not display.received.starts_with("following ") {
      if display.received != "error full\n" { panic("a display wasn't told that it's full") }
      if display.connection.next() is not none { panic("a display that doesn't fit stayed open") }
      break
    }

    displays.push(display)
    if displays.size > few_files { panic("the broker never filled up") }
  }

  if displays.is_empty() { panic("no display fitted") }
  report(socket, 1, 7)
  for edit display in displays { display.read_past("{sensor(1)} 7 unchecked\n") }
}

fn ask(command: Str, last_words: Str) -> Text {
  var operator = new_operator(command)
  operator.read_past(last_words)
  operator.received
}

fn expect_reply(command: Str, wanted: Str) {
  if ask(command, wanted) != wanted { panic("an operator got the wrong reply") }
}

// This ends as soon as the last order is answered, for the broker to be killed.
fn many_operators_exclude_every_sensor(socket: net.Socket) {
  var display = new_display(measurement)
  for rank in 1..=sensor_count { report(socket, rank, 0) }

  display.read_past("{sensor(sensor_count)} trusted")
  _stalled = new_operator("show {measurement}\n".repeat(500).trim())
  publish(socket, edit display, 1, 1000)
  tasks.each_index(sensor_count, index => {
    expect_reply("exclude {measurement} {sensor(index + 1)}", "ok\n")
  })

  expect_reply("prefer {measurement} {sensor(2)}", "ok\n")
}

fn orders_are_still_in_force() {
  names = List.filled_by(sensor_count, index => sensor(index + 1)).sorted()
  shown = "showing {measurement} - {sensor(2)} {sensor_count}\n"
    + names.map(name => "latest {name} excluded unchecked - - -\n").join("")
  expect_reply("show {measurement}", shown)

  io.rename("state", "moved")
  io.save("state", "")
  expect_reply("restore {measurement} {sensor(1)}", "error not-saved\n")
  expect_reply("show {measurement}", shown)
}

// Each sensor's offset is its rank, and each reports the sequence number.
fn every_sensor_gets_its_own_offset(socket: net.Socket) {
  var display = new_display(measurement)
  for sequence in 0..100 {
    for rank in reverse 1..sensor_count + 1 { report(socket, rank, sequence) }

    display.read_past(reading(sequence + 1))
  }

  // The sensor of rank 9 is the last by name.
  shown = ask("show {measurement}", "{sensor(9)} trusted agreed 9 108 ")
  for rank in 1..=sensor_count {
    if not shown.contains("{sensor(rank)} trusted agreed {rank} {99 + rank} ") {
      panic("a sensor's value wasn't corrected by its own offset")
    }
  }
}

fn save_config(offset_count: Size) {
  offsets = List.filled_by(offset_count, index => "\"{sensor(index + 1)}\": {index + 1}").join(", ")
  rules = `"scale": "linear", "tolerance": 1000000, "movement": 1000000`
  io.save(
    config_file,
    "\{\"measurements\": [\{\"name\": \"{measurement}\", {rules}, \"offsets\": \{{offsets}}}]}",
  )
}

fn main() {
  save_config(offset_count: 0)
  with_broker(Setup {}, socket => {
    many_displays_get_one_stream(socket)
    a_stalled_display_is_cut_off(socket)
  })

  limit = exec.ResourceLimit { resource: :files, soft: few_files, hard: few_files }
  with_broker(Setup { limits: [limit] }, a_display_that_doesnt_fit_is_told_why)

  io.make_folders("state")
  with_broker(Setup { orders_file, is_killed: true }, many_operators_exclude_every_sensor)
  with_broker(Setup { orders_file }, _ => orders_are_still_in_force())

  io.remove("state")
  io.make_folders("state")
  save_config(offset_count: 100_000)
  with_broker(Setup { orders_file }, every_sensor_gets_its_own_offset)
}
