// These tests run the real main on a simulated network and clock.
import server/scenarios { checkpoint, run_command, send_sigterm, write_bytes }

with scenarios

const vessel: [u8] = embed "../demo/vessel.json"

fn with_broker(scenario: fn()) {
  scenarios.run(
    main,
    settings: ["--config", "vessel.json", "--subscribers", "127.0.0.1:8090"],
    files: [("vessel.json", vessel)],
    scenario,
  )
}

// Sends text on a display's connection, and returns the lines that have arrived 100 ms later.
fn send(display: Str, text: Str) -> List<Text> {
  write_bytes(display, text, 100ms).bytes().utf8_lossy().lines().map(line => "{line}")
}

test "a display can subscribe to the measurements in the config" {
  with_broker(() => {
    expect send("bridge", "subscribe wind\n") == ["error unknown-measurement"]
    expect send("bridge", "subscribe heading\r\nsubscribe depth\n")
      == ["following heading 0 -", "following depth 0 -"]
  })
}

test "a line that isn't a command closes the connection" {
  line = each("hello", "subscribe", "subscribe heading depth", "x".repeat(300))
  with_broker(() => {
    reply = write_bytes("bridge", "{line}\nsubscribe heading\n", 1s)
    expect reply.bytes() == "error bad-command\n" and reply.is_closed()
  })
}

test "a bad config stops the broker, with the reason" {
  depth = `{"name": "depth", "scale": "linear"}`
  (measurements, reason) = each(
    ("", "no measurements"),
    ("{depth}, {depth}", "twice"),
    (depth.replace("depth", "water depth"), "letters"),
    (depth.replace("scale", "scales"), "isn't allowed here"),
  )
  config = "\{\"measurements\": [{measurements}]}"
  scenarios.run(main, autostart: false, files: [("bad.json", config)], () => {
    since = checkpoint()
    _ = run_command("--config bad.json --subscribers 127.0.0.1:8090")
    expect since.exit_codes() == [2] and since.was_logged(reason)
  })
}

test "a shutdown doesn't wait for a display" {
  with_broker(() => {
    _ = send("bridge", "subscribe heading\n")
    since = checkpoint()
    send_sigterm()
    expect since.exit_codes() == [0] and checkpoint().at - since.at < 1000
  })
}
