// Gives the built broker an order while strace holds up its renames or its opens, which no
// simulated disk can do for one kind of call. It's skipped where strace can't run.
import exec
import io
import net
import settings
import tasks
import ./driver { Sensor, Setup, config_file, new_display, new_operator, with_broker }

const config =
  `{"measurements": [{"name": "depth", "scale": "linear", "tolerance": 1, "movement": 1}]}`

// The sensor is silent after 1.5 s, which is far more than a busy machine needs.
const sensor = Sensor { measurement: "depth", name: "a", rank: 1, interval_ms: 500 }
const report_count = 35

fn strace(calls: Str, delay: Duration) -> List<Text> {
  command = "strace -D -f --seccomp-bpf -o trace -e trace={calls} "
    + "-e inject={calls}:delay_enter={delay.micros()}"
  command.words().map(word => "{word}")
}

fn can_trace() -> Bool {
  words = strace("renameat", 1ms) + ["true"]
  (exec.run(exec.any_program(words[0], words[1..])) catch _ { return false }).status is :exited(0)
}

fn an_order_costs_no_reading(socket: net.Socket) {
  var display = new_display("depth")
  sensor.report(socket, 0)
  display.read_past(" a 0 unchecked\n")

  var operator = new_operator("prefer depth a")
  for sequence in 1..=report_count {
    _ = tasks.sleep(100ms)
    sensor.report(socket, sequence)
  }

  while not display.received.contains(" {report_count} unchecked\n") {
    display.read_more()
    if display.received.contains(" probation ") { panic("a slow save cost the sensor its trust") }
  }

  if display.received.count("reading ") != 1 + report_count { panic("a reading was lost") }

  operator.read_past("\n")
  if operator.received != "ok\n" { panic("the order wasn't saved") }
  if not io.read("trace").contains("DELAYED") { panic("strace held nothing up") }
}

fn main() {
  if not can_trace() {
    return io.save(settings.path("SKIP_FILE") else panic("SKIP_FILE isn't set"), "strace can't run")
  }

  io.save(config_file, config)
  for (calls, delay) in [("/^rename", 2s), ("/^open", 400ms)] {
    setup = Setup { orders_file: "orders.json", launcher: strace(calls, delay), is_killed: true }
    with_broker(setup, an_order_costs_no_reading)
  }
}
