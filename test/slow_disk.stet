// Gives the built broker an order while strace holds up its renames or its opens, which no
// simulated disk can do for one kind of call. It's skipped where strace can't run.
import exec
import io
import net
import settings
import tasks

const config =
  `{"measurements": [{"name": "depth", "scale": "linear", "tolerance": 1, "movement": 1}]}`

// The sensor is silent after 1.5 s, which is far more than a busy machine needs.
const interval_ms = 500
const report_count = 35

fn strace(calls: Str, delay: Duration, command: [Text]) -> exec.Command {
  options = "-D -f --seccomp-bpf -o trace -e trace={calls} "
    + "-e inject={calls}:delay_enter={delay.micros()}"
  exec.any_program("strace", options.words().map(word => "{word}") + command)
}

fn can_trace() -> Bool {
  (exec.run(strace("renameat", 1ms, ["true"])) catch _ { return false }).status is :exited(0)
}

fn read_past(connection: net.Conn, wanted: Str) -> Text {
  var received = ""
  while not received.contains(wanted) {
    received.add((connection.next() else panic("a connection was closed")).utf8_lossy())
    if received.contains(" probation ") { panic("a slow save cost the sensor its trust") }
  }

  received
}

fn report(socket: net.Socket, sequence: Int) {
  if Udp.write(socket, "depth a 1 {interval_ms} {sequence} {sequence}") is not :sent {
    panic("a report wasn't sent")
  }
}

fn an_order_costs_no_reading(port: net.Port) {
  :ok(socket) = Udp.connect("127.0.0.1", port) else panic("there's no socket")
  display = net.connect("127.0.0.1", port)
  display.add("subscribe depth\n")
  _ = read_past(display, "following ")
  report(socket, 0)
  _ = read_past(display, " a 0 unchecked\n")

  operator = net.connect("127.0.0.1", port + 1)
  operator.add("prefer depth a\n")
  for sequence in 1..=report_count {
    _ = tasks.sleep(100ms)
    report(socket, sequence)
  }

  received = read_past(display, " {report_count} unchecked\n")
  if received.count("reading ") != report_count { panic("a reading was lost") }

  if read_past(operator, "\n") != "ok\n" { panic("the order wasn't saved") }
  if not io.read("trace").contains("DELAYED") { panic("strace held nothing up") }
}

fn main() {
  port = settings.port("PORT") else panic("PORT isn't set")
  program = Env.get("PROGRAM") else panic("PROGRAM isn't set")
  if not can_trace() {
    return io.save(settings.path("SKIP_FILE") else panic("SKIP_FILE isn't set"), "strace can't run")
  }

  io.save("config.json", config)
  options = "--config config.json --sensors 127.0.0.1:{port} --subscribers 127.0.0.1:{port} "
    + "--control 127.0.0.1:{port + 1} --orders orders.json"
  for (calls, delay) in [("/^rename", 2s), ("/^open", 400ms)] {
    command = strace(calls, delay, ["{program}"] + options.words().map(word => "{word}"))
    :started(broker) = exec.start(command, exec.Start { output: :pipe, error: :inherit })
      else panic("the broker didn't start")
    if Exec.stream(broker, :output)?.next() is none { panic("the broker didn't start") }
    an_order_costs_no_reading(port)
    _ = exec.stop(broker, :kill, 10s)
  }
}
