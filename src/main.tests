// The displays' connections and the broker's start and stop. These tests run the real main on a
// simulated network and clock.
import tasks
import server/scenarios {
  checkpoint, move_clock, send_sigterm, udp_connect_to, wait, write_bytes, write_bytes_until,
}
import ./scenes {
  expect_refusal, lines_of, position_of, publish, receive, screen_of, send, usual_options, vessel,
  with_broker, with_stopped_broker,
}

with scenarios

test "a display can subscribe to the measurements in the config" {
  with_broker(() => {
    expect send("bridge", "subscribe wind\n") == ["error unknown-measurement"]
    expect send("bridge", "subscribe heading\r\nsubscribe depth\n")
      == ["following heading 0 -", "following depth 0 -"]
    expect send("bridge", "subscribe depth\n") == ["error already-subscribed"]
  })
}

test "displays get the same numbered lines, and a late one is told where it starts" {
  with_broker(() => {
    _ = send("bridge", "subscribe heading\n")
    publish("heading spare 2 1000 1 359.5")
    publish("depth sounder 1 1000 1 812")
    expect receive("bridge") == [
      "sensor heading 1 spare trusted unchecked",
      "switch heading 2 - spare",
      "reading heading 3 spare 359.5 unchecked",
    ]
    expect send("survey", "subscribe heading\n")
      == ["following heading 3 spare", "sensor heading 3 spare trusted unchecked"]

    publish("heading gyro 1 1000 1 0.25")
    publish("heading spare 2 1000 2 359.6")
    lines = receive("bridge")
    expect lines == [
      "sensor heading 4 spare trusted agreed",
      "sensor heading 5 gyro trusted agreed",
      "switch heading 6 spare gyro",
      "reading heading 7 gyro 0.25 agreed",
    ]
    expect receive("survey") == lines
  })
}

// Subscribes, and returns the summary's position and the stream's lines for the next second.
fn follow(display: Str) -> (Int, List<Text>) {
  lines = lines_of(write_bytes_until(display, "subscribe heading\n", 1s, _ => false))
  start = position_of(lines[0])
  (start, lines.filter(line => position_of(line) > start))
}

test "displays that join during a switch each get the rest of the same stream" {
  with_broker(() => {
    _ = send("bridge", "subscribe heading\n")
    udp_connect_to("spare", 8091)
    (joiners, _, _) = simulate(
      only: [],
      () => tasks.all(
        () => tasks.map_index(3, i => follow("display-{i}")),
        () => for sequence in 1..=3 {
          _ = write_bytes("spare", "heading spare 2 9000 {sequence} 10", 1ms)
        },
        () => for sequence in 1..=3 { publish("heading gyro 1 9000 {sequence} 11") },
      ),
    )

    whole = receive("bridge")
    expect whole.count(
      line => line.ends_with(" gyro 11 agreed") or line.ends_with(" gyro 11 unchecked")
    ) == 3
    for (start, lines) in joiners { expect lines == whole[start..] }
  })
}

type Unit = a | b | c
type Followed = heading | depth
type Step = report(Followed, Unit, is_off: Bool) | pause | join
type Steps = List<Step> where it.size <= 16

const subscribe_to_both = "subscribe heading\nsubscribe depth\n"

test "whenever a display joins, it shows what the first one does, for each measurement" (
  steps: Steps,
) {
  with_broker(() => {
    var received: List<List<Text>> = [send("display-0", subscribe_to_both)]
    for sequence, step in steps + [:join] {
      match step {
        :report(topic, unit, is_off) => publish(
          "{topic.name} {unit.name} {Int(unit) + 1} 300 {sequence} {if is_off { 50 } else { 10 }}"
        )
        :pause => wait(400ms)
        :join => received.push(send("display-{received.size}", subscribe_to_both))
      }
    }

    wait(1s)  // Every sensor goes silent, so no more lines can come between these reads.
    for index, edit lines in received { lines.append(receive("display-{index}")) }

    for topic in Followed.all {
      whole = received[0].filter(line => line.words().get(1) == topic.name)
      for lines in received {
        own = lines.filter(line => line.words().get(1) == topic.name)
        start = position_of(own[0])
        summary = own.filter(line => position_of(line) == start)
        expect screen_of(topic.name, summary) == screen_of(topic.name, whole[..start + 1])
        expect own[summary.size..] == whole[start + 1..]
      }

      expect screen_of(topic.name, whole).source == "-"
    }
  })
}

test "a forgotten sensor is taken off an early display, and isn't in a late one's summary" {
  with_broker(() => {
    var lines = send("bridge", "subscribe depth\n")
    publish("depth old 1 10 1 812")
    wait(100ms)
    for rank in 1..=32 { publish("depth s{rank} {rank} 9000 1 812") }

    lines.append(receive("bridge"))
    screen = screen_of("depth", lines)
    expect screen.sensors.size == 32 and not screen.sensors.has("old")
    expect screen_of("depth", send("survey", "subscribe depth\n")) == screen
  })
}

// The simulated socket holds about 700 of these lines.
test "a display that stops reading delays nobody, and is cut off without a gap" {
  with_broker(vessel.replace(`"linear"`, `"linear", "backlog": 128`), () => {
    for display in ["stalled", "bridge"] { _ = send(display, "subscribe depth\n") }

    var whole = List<Text>(), reports = 1000
    for sequence in 1..=reports {
      publish("depth {"s".repeat(64)} 1 1000 {sequence} 812")
      if sequence % 500 == 0 { whole.append(receive("bridge")) }
    }

    expect whole.map(line => position_of(line)) == List.filled_by(reports + 2, i => i + 1)
    reply = write_bytes_until("stalled", "", 5s, _ => false)
    lines = lines_of(reply)
    expect lines == whole[..lines.size - 1] + ["error too-slow"] and reply.is_closed()
  })
}

test "a display whose writes have been blocked for a minute is closed" {
  (stall, is_closed) = each((50s, false), (70s, true))
  with_broker(() => {
    _ = send("stalled", "subscribe depth\n")
    for sequence in 1..=1000 { publish("depth {"s".repeat(64)} 1 600000 {sequence} 812") }

    wait(stall)
    expect write_bytes_until("stalled", "", 5s, _ => false).is_closed() == is_closed
  })
}

test "a display that stops halfway through a command still gets its lines" {
  with_broker(() => {
    _ = send("bridge", "subscribe depth\nsubscr")
    publish("depth sounder 1 1000 1 812")
    expect receive("bridge").last() == "reading depth 3 sounder 812 unchecked"
    expect send("bridge", "ibe heading\n") == ["following heading 0 -"]
  })
}

test "each reading is sent at once, without waiting for another or for a heartbeat" {
  with_broker(() => {
    publish("depth sounder 1 1000 0 812")
    _ = send("bridge", subscribe_to_both)
    for sequence in 1..=3 {
      publish("depth sounder 1 1000 {sequence} 812")
      expect lines_of(write_bytes("bridge", "", 5ms))
        == ["reading depth {3 + sequence} sounder 812 unchecked"]
    }
  })
}

test "a silence is announced within 25 ms" {
  interval_ms = each(100, 110, 120, 130)
  with_broker(() => {
    publish("depth sounder 1 {interval_ms} 1 812")
    lines = lines_of(
      write_bytes_until(
        "bridge",
        "subscribe depth\n",
        Duration.from_ms(3 * interval_ms + 25),
        _ => false,
      )
    )
    expect lines.last() == "switch depth 5 sounder -"
  })
}

test "displays are told of a silence when no sensor is reporting, whatever the date does" {
  with_broker(() => {
    publish("depth sounder 1 1000 1 812")
    _ = send("bridge", "subscribe depth\n")
    move_clock(each(1h, -1h))
    wait(2500ms)
    expect receive("bridge") == []
    wait(500ms)
    expect receive("bridge")
      == ["sensor depth 4 sounder silent unchecked", "switch depth 5 sounder -"]
  })
}

test "a display that only listens stays connected, and gets a heartbeat each second" {
  with_broker(() => {
    _ = send("bridge", "subscribe depth\n")
    reply = write_bytes_until("bridge", "", 2m, _ => false)
    expect reply.bytes() == "heartbeat\n".repeat(120) and not reply.is_closed()
  })
}

test "a connection that never subscribes is closed after a minute" {
  with_broker(() => {
    _ = send("lost", "subscribe wind\n")
    expect not write_bytes("lost", "", 55s).is_closed()
    expect write_bytes("lost", "", 10s).is_closed()
  })
}

test "a bad datagram is logged, within a limit, and changes nothing" {
  with_broker(() => {
    _ = send("bridge", "subscribe heading\n")
    since = checkpoint()
    publish("wind vane 1 1000 1 12")
    publish("heading gyro 1 1000 1 511")
    for _ in 0..100 { publish("$HEHDT,274.07,T*03") }

    expect receive("bridge") == []
    expect since.was_logged("no such measurement") and since.was_logged("from 0 to 360")
    expect since.was_logged("expected MEASUREMENT") and since.log_lines().size < 40
  })
}

test "a line that isn't a command closes the connection" {
  line = each("hello", "subscribe", "subscribe heading depth", "x".repeat(300))
  with_broker(() => {
    reply = write_bytes("bridge", "{line}\nsubscribe heading\n", 1s)
    expect reply.bytes() == "error bad-command\n" and reply.is_closed()
  })
}

test "a bad config stops the broker, with the reason" {
  depth = `{"name": "depth", "scale": "linear", "tolerance": 1, "movement": 0}`
  (measurements, reason) = each(
    ("", "no measurements"),
    ("{depth}, {depth}", "twice"),
    (depth.replace("depth", "water depth"), "letters"),
    (depth.replace("scale", "scales"), "isn't allowed here"),
    (depth.replace("1", "-1"), "tolerance"),
  )
  config = "\{\"measurements\": [{measurements}]}"
  with_stopped_broker(config, () => expect_refusal(usual_options, exit_code: 2, [reason]))
}

test "a broker that can't open a port says why, and exits with 1" {
  (sensors, subscribers) = each((8093, 8090), (8091, 8092))
  ports = "--sensors 127.0.0.1:{sensors} --subscribers 127.0.0.1:{subscribers}"
  with_broker(() => {
    expect_refusal("--config vessel.json {ports}", exit_code: 1, ["the address is already in use"])
  })
}

test "a shutdown doesn't wait for a display" {
  with_broker(() => {
    _ = send("bridge", "subscribe heading\n")
    since = checkpoint()
    send_sigterm()
    expect since.exit_codes() == [0] and checkpoint().at - since.at < 1000
  })
}
