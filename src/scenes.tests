// What the tests of the whole server share.
import net
import tasks
import server/scenarios { close, connect_to, kill, start, write_bytes }
import ./main

pub const vessel: [u8] = embed "../demo/vessel.json"

pub const usual_options =
  "--config vessel.json --sensors 127.0.0.1:8091 --subscribers 127.0.0.1:8090"

pub const orders_file = "state/orders.json"
pub const control = "--control 127.0.0.1:8092 --orders {orders_file}"

fn run_scene(config: [u8], options: Str, files: [(Str, [u8])], autostart: Bool, scenario: fn()) {
  scenarios.run(
    main.main,
    autostart,
    settings: "{usual_options} {options}".words().list(),
    files: [("vessel.json", config)] + files,
    scenario,
  )
}

// The broker is installed with its config and these files. `start` gives it any further `options`.
pub fn with_stopped_broker(
  config: [u8] = vessel,
  options: Str = "",
  files: [(Str, [u8])] = [],
  scenario: fn(),
) {
  run_scene(config, options, files, autostart: false, scenario)
}

// The broker is running, and sensors can `publish` to it.
pub fn with_broker(
  config: [u8] = vessel,
  options: Str = "",
  files: [(Str, [u8])] = [],
  scenario: fn(),
) {
  run_scene(config, options, files, autostart: true, () => {
    scenarios.udp_connect_to("sensors", 8091)
    scenario()
  })
}

// The same with a control port, to which an operator is connected. `orders` is the saved file.
pub fn with_control(orders: Str? = none, config: [u8] = vessel, scenario: fn()) {
  file = (if orders is none { "state/other" } else { orders_file }, (orders else "").bytes)
  with_broker(config, control, [file], () => {
    connect_to("operator", 8092)
    scenario()
  })
}

// Starts a broker that has to stop at once, without listening, and give all of these reasons.
pub fn expect_refusal(options: Str, exit_code: u8, reasons: [Str]) {
  broker = scenarios.start_command(options)
  expect broker.wait_for_exit(1s) == exit_code and broker.stdout() == ""
  for reason in reasons { expect broker.stderr().contains(reason) }
}

pub fn publish(datagram: Str) { _ = write_bytes("sensors", datagram, 1ms) }

// No review can come between these, as one can between two calls of `publish`.
pub fn publish_at_once(datagrams: [Str]) {
  :ok(sensors) = Udp.connect("127.0.0.1", 8091) else panic("there's no socket")
  for datagram in datagrams { expect Udp.write(sensors, datagram) is :sent }

  scenarios.wait(1ms)
}

// Sends text on a display's connection, and returns the lines that arrive, apart from heartbeats.
pub fn send(display: Str, text: Str) -> List<Text> { lines_of(write_bytes(display, text, 100ms)) }

pub fn lines_of(reply: scenarios.Reply) -> List<Text> {
  text = reply.bytes().utf8_lossy()
  text.lines().filter(line => line != "heartbeat").map(line => "{line}")
}

pub fn receive(display: Str) -> List<Text> { send(display, "") }

pub fn position_of(line: Str) -> Int {
  line.words().get(2)?.to_int() else panic("a line has a position")
}

// What a display shows for one measurement, from its lines alone.
pub data Screen { position: Int = 0, source: Text = "-", sensors: Map<Text, Text> = Map() }

pub fn screen_of(measurement: Str, lines: [Text]) -> Screen {
  var screen = Screen {}, start = -1
  for line in lines.filter(line => line.words().get(1) == measurement) {
    words = line.words().list()
    position = position_of(line)
    if words[0] == "following" {
      start = position
    } else {
      is_summary = words[0] == "sensor" and position == start == screen.position
      expect is_summary or position == screen.position + 1
    }

    screen.position = position
    match words {
      ["following", _, _, source] | ["switch", _, _, _, source] => screen.source = source
      ["sensor", _, _, name, standing, verdict] => screen.sensors[name] = "{standing} {verdict}"
      ["forgotten", _, _, name] => expect screen.sensors.swap_remove(name) is not none
      ["reading", _, _, name, _, _] => expect name == screen.source
      else => panic("an unexpected line")
    }
  }

  screen
}

// There are two ways to be an operator. `command` is the usual one: it sends one or more lines on a
// connection that the scene has named, and returns all that comes back. But it only returns after
// 100 ms of quiet, so where the time matters, as between a Trial's rounds, use `ask`.
pub fn command(lines: Str, operator: Str = "operator", patience: Duration = 100ms) -> List<Text> {
  lines_of(write_bytes(operator, "{lines}\n", patience))
}

// Gives one command on a new connection, and returns the reply as soon as it comes.
pub fn ask(line: Str) -> List<Text> { start_asking(line).reply() }

// An `ask` that hasn't yet waited for its reply.
pub type Asking { connection: net.Conn }

pub fn start_asking(lines: Str) -> Asking {
  connection = net.connect("127.0.0.1", 8092)
  connection.add("{lines}\n")
  Asking { connection }
}

pub fn Asking.reply(self) -> List<Text> {
  text = (@connection.next() else panic("there's no reply")).utf8_lossy()
  expect text.ends_with("\n")
  text.lines().map(line => "{line}")
}

// The reply to `show`, without the ages.
pub fn show(measurement: Str) -> List<Text> {
  command("show {measurement}").map(line => {
    if line.starts_with("latest ") { "{line.cut_last(' ').0}" } else { "{line}" }
  })
}

pub fn restart() {
  kill()
  start([])
  close("operator")
  connect_to("operator", 8092)
}

pub type Topic = heading | depth | tension

// The sensors a, b, c and d have the ranks 1 to 4, and report in that order every 100 ms from time
// 0, while a display watches. It has sockets of its own, since a scene's steps take too long.
pub data Trial { topic: Topic, sensors: net.Socket, display: net.Conn, round: Int = 0 }

// The display's lines without their measurement and position. Each change begins with its time.
pub data Span { changes: List<Text> = [], readings: List<Text> = [] }

pub fn Trial.new(topic: Topic) -> Trial {
  :ok(sensors) = Udp.connect("127.0.0.1", 8091) else panic("there's no socket")
  display = subscribe(topic)
  _ = lines_during(100ms, display)
  Trial { topic, sensors, display }
}

fn subscribe(topic: Topic) -> net.Conn {
  display = net.connect("127.0.0.1", 8090)
  display.add("subscribe {topic.name}\n")
  display
}

// Each line that arrives, apart from heartbeats, as its first word and what follows its position.
pub fn lines_during(time: Duration, display: net.Conn) -> List<(Text, Text)> {
  var text = ""
  tasks.limit_waits(time, () => {
    while display.next() is some(bytes) { text.add(bytes.utf8_lossy()) }
  }) catch e {
    expect e.cause is :timed_out
  }

  text.lines().filter(line => line != "heartbeat").map(line => {
    words = line.words().list()
    ("{words[0]}", words[3..].join(" "))
  })
}

// `values` gives each sensor's value for a round's number, or none if it says nothing.
pub fn Trial.play_until(edit self, end: Duration, values: fn(Int) -> List<F64?>) -> Span {
  var span = Span {}
  while @round < end / 100ms {
    for index, value in values(@round) {
      number = value else continue
      report = "{@topic.name} {"abcd"[index..index + 1]} {index + 1} 100 {@round} {number}"
      expect Udp.write(@sensors, report) is :sent
    }

    for (kind, rest) in lines_during(100ms, @display) {
      if kind == "reading" {
        span.readings.push(rest)
      } else {
        span.changes.push("{@round / 10}.{@round % 10} {kind} {rest}")
      }
    }

    @round += 1
  }

  span
}

// The source and the sensors, as a display that joins now is told of them.
pub fn Trial.summary(self) -> List<Text> {
  lines_during(100ms, subscribe(@topic)).map(line => line.1)
}

pub fn leaping(round: Int) -> F64 {
  if round % 2 == 0 { 140 } else { 120 }
}

// A turn from 350° that gains 0.1° in each round.
pub fn turning(round: Int) -> F64 { F64((3500 + round) % 3600) / 10 }
