// These tests run the real main on a simulated network and clock.
import tasks
import server/scenarios {
  checkpoint, move_clock, run_command, send_sigterm, udp_connect_to, wait, write_bytes,
  write_bytes_until,
}

with scenarios

const vessel: [u8] = embed "../demo/vessel.json"

const addresses = "--sensors 127.0.0.1:8091 --subscribers 127.0.0.1:8090"

fn with_broker(config: [u8] = vessel, scenario: fn()) {
  scenarios.run(
    main,
    settings: "--config vessel.json {addresses}".words().list(),
    files: [("vessel.json", config)],
    () => {
      udp_connect_to("sensors", 8091)
      scenario()
    },
  )
}

fn publish(datagram: Str) { _ = write_bytes("sensors", datagram, 1ms) }

// Sends text on a display's connection, and returns the lines that arrive, apart from heartbeats.
fn send(display: Str, text: Str) -> List<Text> { lines_of(write_bytes(display, text, 100ms)) }

fn lines_of(reply: scenarios.Reply) -> List<Text> {
  text = reply.bytes().utf8_lossy()
  text.lines().filter(line => line != "heartbeat").map(line => "{line}")
}

fn receive(display: Str) -> List<Text> { send(display, "") }

test "a display can subscribe to the measurements in the config" {
  with_broker(() => {
    expect send("bridge", "subscribe wind\n") == ["error unknown-measurement"]
    expect send("bridge", "subscribe heading\r\nsubscribe depth\n")
      == ["following heading 0 -", "following depth 0 -"]
    expect send("bridge", "subscribe depth\n") == ["error already-subscribed"]
  })
}

test "displays get the same numbered lines, and a late one is told where it starts" {
  with_broker(() => {
    _ = send("bridge", "subscribe heading\n")
    publish("heading spare 2 1000 1 359.5")
    publish("depth sounder 1 1000 1 812")
    expect receive("bridge") == [
      "sensor heading 1 spare trusted unchecked",
      "switch heading 2 - spare",
      "reading heading 3 spare 359.5 unchecked",
    ]
    expect send("survey", "subscribe heading\n")
      == ["following heading 3 spare", "sensor heading 3 spare trusted unchecked"]

    publish("heading gyro 1 1000 1 0.25")
    publish("heading spare 2 1000 2 359.6")
    lines = receive("bridge")
    expect lines == [
      "sensor heading 4 spare trusted agreed",
      "sensor heading 5 gyro trusted agreed",
      "switch heading 6 spare gyro",
      "reading heading 7 gyro 0.25 agreed",
    ]
    expect receive("survey") == lines
  })
}

// Subscribes, and returns the summary's position and the stream's lines for the next second.
fn follow(display: Str) -> (Int, List<Text>) {
  lines = lines_of(write_bytes_until(display, "subscribe heading\n", 1s, _ => false))
  start = position_of(lines[0])
  (start, lines.filter(line => position_of(line) > start))
}

fn position_of(line: Str) -> Int {
  line.words().get(2)?.to_int() else panic("a line has a position")
}

test "displays that join during a switch each get the rest of the same stream" {
  with_broker(() => {
    _ = send("bridge", "subscribe heading\n")
    udp_connect_to("spare", 8091)
    (joiners, _, _) = simulate(
      only: [],
      () => tasks.all(
        () => tasks.map_index(3, i => follow("display-{i}")),
        () => for sequence in 1..=3 {
          _ = write_bytes("spare", "heading spare 2 9000 {sequence} 10", 1ms)
        },
        () => for sequence in 1..=3 { publish("heading gyro 1 9000 {sequence} 11") },
      ),
    )

    whole = receive("bridge")
    expect whole.count(
      line => line.ends_with(" gyro 11 agreed") or line.ends_with(" gyro 11 unchecked")
    ) == 3
    for (start, lines) in joiners { expect lines == whole[start..] }
  })
}

// The simulated socket holds about 700 of these lines.
test "a display that stops reading delays nobody, and is cut off without a gap" {
  with_broker(vessel.replace(`"linear"`, `"linear", "backlog": 128`), () => {
    for display in ["stalled", "bridge"] { _ = send(display, "subscribe depth\n") }

    var whole = List<Text>(), reports = 1000
    for sequence in 1..=reports {
      publish("depth {"s".repeat(64)} 1 1000 {sequence} 812")
      if sequence % 500 == 0 { whole.append(receive("bridge")) }
    }

    expect whole.map(line => position_of(line)) == List.filled_by(reports + 2, i => i + 1)
    reply = write_bytes_until("stalled", "", 5s, _ => false)
    lines = lines_of(reply)
    expect lines == whole[..lines.size - 1] + ["error too-slow"] and reply.is_closed()
  })
}

test "displays are told of a silence when no sensor is reporting, whatever the date does" {
  with_broker(() => {
    publish("depth sounder 1 1000 1 812")
    _ = send("bridge", "subscribe depth\n")
    move_clock(each(1h, -1h))
    wait(2500ms)
    expect receive("bridge") == []
    wait(500ms)
    expect receive("bridge")
      == ["sensor depth 4 sounder silent unchecked", "switch depth 5 sounder -"]
  })
}

test "a display that only listens stays connected, and gets a heartbeat each second" {
  with_broker(() => {
    _ = send("bridge", "subscribe depth\n")
    reply = write_bytes_until("bridge", "", 2m, _ => false)
    expect reply.bytes() == "heartbeat\n".repeat(120) and not reply.is_closed()
  })
}

test "a connection that never subscribes is closed after a minute" {
  with_broker(() => {
    _ = send("lost", "subscribe wind\n")
    expect not write_bytes("lost", "", 55s).is_closed()
    expect write_bytes("lost", "", 10s).is_closed()
  })
}

test "a bad datagram is logged, within a limit, and changes nothing" {
  with_broker(() => {
    _ = send("bridge", "subscribe heading\n")
    since = checkpoint()
    publish("wind vane 1 1000 1 12")
    publish("heading gyro 1 1000 1 511")
    for _ in 0..100 { publish("$HEHDT,274.07,T*03") }

    expect receive("bridge") == []
    expect since.was_logged("no such measurement") and since.was_logged("from 0 to 360")
    expect since.was_logged("expected MEASUREMENT") and since.log_lines().size < 40
  })
}

test "a line that isn't a command closes the connection" {
  line = each("hello", "subscribe", "subscribe heading depth", "x".repeat(300))
  with_broker(() => {
    reply = write_bytes("bridge", "{line}\nsubscribe heading\n", 1s)
    expect reply.bytes() == "error bad-command\n" and reply.is_closed()
  })
}

test "a bad config stops the broker, with the reason" {
  depth = `{"name": "depth", "scale": "linear", "tolerance": 1, "movement": 0}`
  (measurements, reason) = each(
    ("", "no measurements"),
    ("{depth}, {depth}", "twice"),
    (depth.replace("depth", "water depth"), "letters"),
    (depth.replace("scale", "scales"), "isn't allowed here"),
    (depth.replace("1", "-1"), "tolerance"),
  )
  config = "\{\"measurements\": [{measurements}]}"
  scenarios.run(main, autostart: false, files: [("bad.json", config)], () => {
    since = checkpoint()
    _ = run_command("--config bad.json {addresses}")
    expect since.exit_codes() == [2] and since.was_logged(reason)
  })
}

test "a shutdown doesn't wait for a display" {
  with_broker(() => {
    _ = send("bridge", "subscribe heading\n")
    since = checkpoint()
    send_sigterm()
    expect since.exit_codes() == [0] and checkpoint().at - since.at < 1000
  })
}
