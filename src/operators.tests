// These tests run the real main, with a control port, on a simulated network, disk and clock.
import file_details
import io
import tasks
import server/scenarios {
  checkpoint, connect_to, kill, power_loss, read_file, send_sigterm, set_disk_fault, start, wait,
  write_bytes, write_file,
}
import ./scenes {
  Asking, Span, Trial, ask, command, control, expect_refusal, leaping, lines_of, orders_file,
  publish, receive, restart, send, show, start_asking, turning, usual_options, vessel, with_control,
  with_stopped_broker,
}

with scenarios

test "show lists the sensors by the bytes of their names, with their latest accepted reports" {
  with_control(() => {
    expect command("show heading") == ["showing heading - - 0"]
    expect command("show speed") == ["error unknown-measurement"]
    publish("heading b 2 9000 1 10.50")
    publish("heading a9 3 9000 1 11")
    publish("heading a10 4 9000 1 50")
    publish("heading Z 5 10 1 0.000001")
    publish("heading b 7 9000 1 12")
    wait(100ms)
    expect show("heading") == [
      "showing heading b - 4",
      "latest Z silent unchecked 5 0.000001",
      "latest a10 trusted outvoted 4 50",
      "latest a9 trusted agreed 3 11",
      "latest b trusted agreed 2 10.5",
    ]
  })
}

test "displays get sensors in the order that they became known, and show sorts them by name" {
  with_control(() => {
    expect send("bridge", "subscribe depth\n") == ["following depth 0 -"]
    since = checkpoint()
    publish("depth z 2 60000 1 1.25e1")
    publish("depth z 2 60000 1 13")
    publish("depth m 2 60000 1 12.5000004")
    publish("depth z 2 60000 2 -0")
    expect receive("bridge") == [
      "sensor depth 1 z trusted unchecked",
      "switch depth 2 - z",
      "reading depth 3 z 12.5 unchecked",
      "sensor depth 4 z trusted agreed",
      "sensor depth 5 m trusted agreed",
      "sensor depth 6 z trusted disputed",
      "sensor depth 7 m trusted disputed",
      "reading depth 8 z 0 disputed",
    ]
    expect since.was_logged("depth z 2 60000 1 13")
    expect send("survey", "subscribe depth\n") == [
      "following depth 8 z",
      "sensor depth 8 z trusted disputed",
      "sensor depth 8 m trusted disputed",
    ]
    expect show("depth")[1..]
      == ["latest m trusted disputed 2 12.5", "latest z trusted disputed 2 0"]
  })
}

test "a saved exclusion is known from the start, to show and to displays" {
  with_control(`{"orders": {"depth": {"excluded": ["a"], "preferred": "c"}}}`, () => {
    expect command("show depth") == ["showing depth - c 1", "latest a excluded unchecked - - -"]
    expect send("bridge", "subscribe depth\n")
      == ["following depth 1 -", "sensor depth 1 a excluded unchecked"]
  })
}

test "an operator's line that isn't a command closes the connection" {
  line = each(
    "",
    "show",
    "show depth a",
    "exclude depth",
    "restore depth a b",
    "prefer depth",
    "subscribe depth",
    "POST / HTTP/1.1",
    "x".repeat(300),
  )
  with_control(() => {
    reply = write_bytes("operator", "{line}\nshow depth\n", 1s)
    expect reply.bytes() == "error bad-command\n" and reply.is_closed()
  })
}

test "an idle operator stays connected, and doesn't hold up a shutdown" {
  with_control(() => {
    _ = command("show depth")
    wait(2m)
    expect command("show depth") == ["showing depth - - 0"]
    since = checkpoint()
    send_sigterm()
    expect since.exit_codes() == [0] and checkpoint().at - since.at < 1000
  })
}

test "--control and --orders only go together, and the orders need a folder" {
  options = each(
    "--control 127.0.0.1:8092",
    "--orders orders.json",
    "--control 127.0.0.1:8092 --orders missing/orders.json",
    "--control 127.0.0.1:8092 --orders missing/",
    "--control 127.0.0.1:8092 --orders vessel.json/orders.json",
    "--control 127.0.0.1:8092 --orders state",
  )
  with_stopped_broker(files: [("state/other", "")], () => {
    expect_refusal("{usual_options} {options}", exit_code: 2, ["--orders"])
  })
}

test "an orders file that can't be understood stops the broker, and is left alone" {
  crowd = List.filled_by(33, number => "\"s{number}\"").join(", ")
  orders = each(
    "not orders",
    "",
    `{}`,
    `{"orders": {"depth": {"exclude": ["a"]}}}`,
    `{"orders": {"depth": {"excluded": ["-"]}}}`,
    `{"orders": {"depth": {"excluded": ["a"]}, "depth": {}}}`,
    "\{\"orders\": \{\"depth\": \{\"excluded\": [{crowd}]}}}",
  )
  with_stopped_broker(files: [(orders_file, orders)], () => {
    expect_refusal("{usual_options} {control}", exit_code: 2, ["--orders"])
    expect read_file(orders_file) == orders
  })
}

const excluding_a = `{"orders":{"depth":{"excluded":["a"]}}}`

const linked_control = "--control 127.0.0.1:8092 --orders o.json"

// The broker isn't started, and its orders are to be in o.json.
fn with_orders_on_a_disk(scenario: fn()) {
  with_stopped_broker(options: linked_control, files: [("disk/o.json", excluding_a)], scenario)
}

fn link(at: Path, target: Path) {
  scenarios.main_host().run_function(() => file_details.make_symlink(target, at) catch _ {
    panic("the link wasn't made")
  })
}

fn move(from: Path, to: Path) {
  scenarios.main_host().run_function(() => io.rename(from, to) catch _ { panic("it wasn't moved") })
}

// Starts the broker just to see how depth stands.
fn depth_at_start() -> List<Text> {
  start([])
  lines = ask("show depth")
  kill()
  lines
}

test "an orders file that's a link into a missing folder stops the broker" {
  with_orders_on_a_disk(() => {
    expect depth_at_start() == ["showing depth - - 0"]
    link("o.json", "disk/o.json")
    expect depth_at_start() == ["showing depth - - 1", "latest a excluded unchecked - - -"]
    move("disk", "unmounted")
    expect_refusal("{usual_options} {linked_control}", exit_code: 2, ["--orders"])
    move("unmounted", "disk")
    expect depth_at_start() == ["showing depth - - 1", "latest a excluded unchecked - - -"]
  })
}

test "however a link reaches the orders, and however they're lost, the broker won't start without" {
  route: List<(Path, Path)> = each(
    [("o.json", "disk/o.json")],
    [("o.json", "/here/disk/o.json")],
    [("o.json", "next.json"), ("next.json", "disk/o.json")],
    [("o.json", "mounted/o.json"), ("mounted", "disk")],
  )
  leaves_mount_point = each(false, true)
  with_orders_on_a_disk(() => {
    for (at, target) in route { link(at, target) }

    expect depth_at_start() == ["showing depth - - 1", "latest a excluded unchecked - - -"]
    move("disk", "unmounted")
    if leaves_mount_point { write_file("disk/other", "") }
    expect_refusal("{usual_options} {linked_control}", exit_code: 2, ["--orders"])
  })
}

fn is_link(path: Path) -> Bool {
  var found = false
  scenarios.main_host().run_function(() => {
    found = (io.stat_no_follow(path) catch _ { none })?.kind == :link
  })

  found
}

test "a link's file has to exist, and then orders are saved through the link" {
  with_orders_on_a_disk(() => {
    link("o.json", "disk/o.json")
    move("disk/o.json", "elsewhere.json")
    expect_refusal("{usual_options} {linked_control}", exit_code: 2, [
      "link to a file that doesn't exist",
    ])

    write_file("disk/o.json", `{"orders":{"speed":{"excluded":["x"]}}}`)
    start([])
    scenarios.udp_connect_to("sensors", 8091)
    report_once("depth", ["a"])
    expect ask("prefer depth a") == ["ok"] and is_link("o.json")
    expect read_file("disk/o.json")
      == `{"orders":{"speed":{"excluded":["x"]},"depth":{"excluded":[],"preferred":"a"}}}` + "\n"
  })
}

test "a broker that can't open its control port, or another beside it, exits with 1" {
  (subscribers, operators) = each((8094, 8092), (8090, 8094))
  options = "--config vessel.json --sensors 127.0.0.1:8093 --subscribers 127.0.0.1:{subscribers} "
    + "--control 127.0.0.1:{operators} --orders {orders_file}"
  with_control(() => expect_refusal(options, exit_code: 1, ["the address is already in use"]))
}

// The sensors promise a long interval, and report once.
fn report_once(measurement: Str, sensors: [Str]) {
  for index, sensor in sensors { publish("{measurement} {sensor} {index + 1} 60000 1 100") }
}

test "orders outlast a kill, and the source is then never the excluded sensor" {
  with_control(() => {
    report_once("depth", ["a", "b", "c"])
    expect command("exclude depth a\nprefer depth c") == ["ok", "ok"]
    restart()
    expect command("show depth") == ["showing depth - c 1", "latest a excluded unchecked - - -"]
    expect send("bridge", "subscribe depth\n")
      == ["following depth 1 -", "sensor depth 1 a excluded unchecked"]
    report_once("depth", ["a", "b", "c"])
    expect receive("bridge").filter(line => line.starts_with("switch "))
      == ["switch depth 3 - b", "switch depth 7 b c"]
    expect show("depth")[1] == "latest a excluded unchecked 1 100"
  })
}

test "a sensor that's restored after a restart, before it's heard, is silent and then on probation" {
  with_control(() => {
    report_once("depth", ["a", "b", "c"])
    expect command("exclude depth a\nprefer depth c") == ["ok", "ok"]
    restart()
    expect command("restore depth a\nshow depth")
      == ["ok", "showing depth - c 1", "latest a silent unchecked - - -"]
    report_once("depth", ["a", "b", "c"])
    expect show("depth") == [
      "showing depth c c 3",
      "latest a probation agreed 1 100",
      "latest b trusted agreed 2 100",
      "latest c trusted agreed 3 100",
    ]

    expect command("prefer depth -") == ["ok"]
    restart()
    expect command("show depth") == ["showing depth - - 0"]
  })
}

test "failures get their replies in turn, and change nothing" {
  with_control(() => {
    report_once("depth", ["a"])
    _ = send("bridge", "subscribe depth\n")
    expect command("show speed\nexclude speed a\nprefer speed -")
      == List.filled(3, "error unknown-measurement")
    expect command(
      "exclude depth z\nrestore depth z\nprefer depth z\nexclude heading a\nexclude depth -"
    ) == List.filled(5, "error unknown-sensor")
    expect command("show heading") == ["showing heading - - 0"]

    set_disk_fault(:full)
    expect command("exclude depth a\nprefer depth a") == List.filled(2, "error not-saved")
    expect show("depth") == ["showing depth a - 1", "latest a trusted unchecked 1 100"]
    expect receive("bridge") == [] and read_file(orders_file) is none

    reply = write_bytes("bridge", "exclude depth a\n", 1s)
    expect lines_of(reply) == ["error bad-command"] and reply.is_closed()
  })
}

test "orders for a measurement that the config doesn't list are kept until it does again" {
  with_control(() => {
    report_once("tension", ["a", "b"])
    expect command("exclude tension a\nprefer tension b") == ["ok", "ok"]
    write_file("vessel.json", vessel.replace("tension", "speed"))
    restart()
    report_once("depth", ["a"])
    expect command("restore tension a\nexclude depth a") == ["error unknown-measurement", "ok"]
    write_file("vessel.json", vessel)
    restart()
    expect command("show tension") == ["showing tension - b 1", "latest a excluded unchecked - - -"]
  })
}

test "a best sensor that drifts is excluded, watched and restored" {
  with_control(() => {
    var trial = Trial(:depth)
    _ = trial.play_until(2s, _ => [100, 100])
    _ = trial.play_until(3s, _ => [110, 100])
    expect ask("show depth") == [
      "showing depth a - 2",
      "latest a trusted disputed 1 110 100",
      "latest b trusted disputed 2 100 100",
    ]

    _ = trial.play_until(4s, _ => [110, 100])
    expect ask("exclude depth a") == ["ok"]
    expect trial.play_until(7s, round => [if round < 60 { 110 } else { 100 }, 100]) == Span {
      changes: [
        "4.0 sensor a excluded unchecked",
        "4.0 sensor b trusted unchecked",
        "4.0 switch a b",
      ],
      readings: List.filled(30, "b 100 unchecked"),
    }

    expect ask("show depth")[1] == "latest a excluded unchecked 1 100 100"
    _ = trial.play_until(8s, _ => [100, 100])
    expect ask("restore depth a") == ["ok"]
    expect trial.play_until(19s, _ => [100, 100]).changes == [
      "8.0 sensor a probation agreed",
      "8.0 sensor b trusted agreed",
      "18.0 sensor a trusted agreed",
      "18.0 switch b a",
    ]
  })
}

test "a preference waits through a silence and a probation, and lasts until it's ended" {
  with_control(() => {
    var trial = Trial(:depth)
    _ = trial.play_until(4s, round => [if round < 20 { 100 } else { 110 }, 100])
    expect ask("prefer depth b") == ["ok"]
    expect trial.play_until(6s, _ => [110, 100])
      == Span { changes: ["4.0 switch a b"], readings: List.filled(20, "b 100 disputed") }
    expect trial.play_until(7s, _ => [110, none]).changes
      == ["6.2 sensor a trusted unchecked", "6.2 sensor b silent unchecked", "6.2 switch b a"]
    expect ask("show depth")[0] == "showing depth a b 2"
    expect trial.play_until(19s, _ => [100, 100]).changes == [
      "7.0 sensor a trusted agreed",
      "7.0 sensor b probation agreed",
      "17.0 sensor b trusted agreed",
      "17.0 switch a b",
    ]

    expect ask("prefer depth -") == ["ok"]
    expect trial.play_until(20s, _ => [100, 100]).changes == ["19.0 switch b a"]
  })
}

test "a stuck pair is excluded, and the stray gyro that was right is restored" {
  with_control(() => {
    var trial = Trial(:heading)
    _ = trial.play_until(2s, round => List.filled(3, turning(round)))
    expect trial
      .play_until(8s, round => [352, 352, turning(round)]).changes
      .has("6.1 sensor c stray outvoted")
    expect ask("show heading") == [
      "showing heading a - 3",
      "latest a trusted disputed 1 352 100",
      "latest b trusted disputed 2 352 100",
      "latest c stray outvoted 3 357.9 100",
    ]

    expect ask("exclude heading a") == ["ok"]
    expect trial.play_until(9s, round => [352, 352, turning(round)]) == Span {
      changes: ["8.0 sensor a excluded unchecked", "8.0 sensor c stray disputed", "8.0 switch a b"],
      readings: List.filled(10, "b 352 disputed"),
    }

    expect ask("exclude heading b") == ["ok"]
    expect trial.play_until(10s, round => [352, 352, turning(round)]) == Span {
      changes: [
        "9.0 sensor b excluded unchecked",
        "9.0 sensor c stray unchecked",
        "9.0 switch b -",
      ],
    }

    expect ask("restore heading c") == ["ok"]
    expect trial.play_until(20.2s, round => [352, 352, turning(round)]) == Span {
      changes: [
        "10.0 sensor c probation unchecked",
        "20.0 sensor c trusted unchecked",
        "20.0 switch - c",
      ],
      readings: ["c 10 unchecked", "c 10.1 unchecked"],
    }
  })
}

test "preferring and restoring an outvoted sensor doesn't make it the source" {
  with_control(() => {
    var trial = Trial(:depth)
    _ = trial.play_until(3s, round => [100, 100, if round < 20 { 100 } else { 130 }])
    expect ask("prefer depth c") == ["ok"]

    // That save has delayed the later rounds by some milliseconds, so 4 s falls in this one.
    expect trial.play_until(5s, _ => [100, 100, 130]) == Span {
      changes: ["3.9 sensor c stray outvoted"],
      readings: List.filled(20, "a 100 agreed"),
    }

    expect ask("restore depth a") == ["ok"] and ask("restore depth c") == ["ok"]
    expect trial.play_until(8s, _ => [100, 100, 130]) == Span {
      changes: ["5.0 sensor c probation outvoted", "7.0 sensor c stray outvoted"],
      readings: List.filled(30, "a 100 agreed"),
    }
  })
}

test "a wild sensor freezes nobody while it's excluded, and its movement then counts afresh" {
  with_control(() => {
    var trial = Trial(:depth)
    _ = trial.play_until(3s, round => [100, if round < 20 { 100 } else { leaping(round) }])
    expect ask("exclude depth b") == ["ok"]
    expect trial.play_until(10s, round => [100, leaping(round)]).changes
      == ["3.0 sensor a trusted unchecked", "3.0 sensor b excluded unchecked"]
    expect ask("restore depth b") == ["ok"]
    expect trial.play_until(16s, round => [100, leaping(round)]).changes == [
      "10.0 sensor a trusted disputed",
      "10.0 sensor b probation disputed",
      "15.0 sensor a frozen disputed",
      "15.0 switch a -",
    ]
  })
}

// The sensors a, and s1 to s31, of which only s1 is ever silent, 3 s from now.
fn fill_panel() {
  publish("depth a 1 100 1 100")
  for number in 1..32 {
    publish("depth s{number} 2 {if number == 1 { 1000 } else { 60_000 }} 1 100")
  }
}

test "a quiet excluded sensor keeps its place, and a silent one makes room for a 33rd" {
  with_control(() => {
    fill_panel()
    expect command("exclude depth a") == ["ok"]
    _ = send("bridge", "subscribe depth\n")
    wait(1s)
    publish("depth late 2 60000 1 100")
    expect receive("bridge") == []
    wait(3s)
    publish("depth late 2 60000 2 100")
    expect receive("bridge").has("forgotten depth 41 s1")
    sensors = show("depth")
    expect sensors.size == 33
      and sensors[1..3]
        == ["latest a excluded unchecked 1 100", "latest late probation agreed 2 100"]
  })
}

// The preference and the excluded sensors, which are all of `show` that should outlast a restart.
fn orders_shown(measurement: Str) -> List<Text> {
  lines = show(measurement)
  excluded =
    lines.filter(line => line.contains(" excluded ")).map(line => "{line.words().list()[1]}")
  ["{lines[0].words().list()[3]}"] + excluded
}

test "operators who give orders at once lose none, and the file agrees with the broker" {
  with_control(() => {
    for measurement in ["depth", "heading"] { report_once(measurement, ["a", "b", "c"]) }

    orders = [
      "exclude depth a", "exclude depth b", "restore depth b", "prefer depth b", "prefer depth c",
      "exclude heading c",
    ]
    replies = simulate(only: [], () => tasks.map_index(6, i => {
      connect_to("operator-{i}", 8092)
      command(orders[i], "operator-{i}", patience: 20s)
    }))

    expect replies.all(reply => reply == ["ok"])
    depth = orders_shown("depth")
    expect depth is ["b" | "c", "a"] | ["b" | "c", "a", "b"]
    restart()
    expect orders_shown("depth") == depth and orders_shown("heading") == ["-", "c"]
  })
}

const file_in_doubt = "the orders file may not hold the orders that are in force"

// The order is from a second operator, who waits out the simulated faults.
fn exclude_b() -> List<Text> {
  connect_to("other", 8092)
  command("exclude depth b", "other", patience: 20s)
}

test "whatever fails, an exclusion that's answered ok lasts, and one that's refused has no effect" {
  with_control(() => {
    report_once("depth", ["a", "b", "c"])
    expect command("exclude depth a") == ["ok"]
    since = checkpoint()
    reply = simulate(() => exclude_b())
    is_file_in_doubt = since.was_logged(file_in_doubt)
    restart()
    saved = orders_shown("depth")
    expect match reply {
      ["ok"] => saved == ["-", "a", "b"]
      [] => saved is ["-", "a"] | ["-", "a", "b"]
      else => saved == ["-", "a"] or (is_file_in_doubt and saved == ["-", "a", "b"])
    }
  })
}

test "if a refused order can't be taken back out of the file, that's logged and the next save does" {
  with_control(() => {
    report_once("depth", ["a", "b", "c"])
    expect command("exclude depth a") == ["ok"]
    since = checkpoint()
    reply = simulate(
      replay: "error(Disk.close, 1, failed(other)), disk_full(write, 2)",
      () => exclude_b(),
    )
    expect reply == ["error not-saved"] and since.was_logged(file_in_doubt)
    expect orders_shown("depth") == ["-", "a"] and command("prefer depth c") == ["ok"]
    restart()
    expect orders_shown("depth") == ["c", "a"]
  })
}

test "an order that's answered ok outlasts a power cut" {
  with_control(() => {
    report_once("depth", ["a"])
    expect ask("exclude depth a") == ["ok"]
    power_loss()
    start([])
    expect ask("show depth") == ["showing depth - - 1", "latest a excluded unchecked - - -"]
  })
}

test "a restore that isn't saved doesn't take effect at a restart, whichever sync failed" {
  with_control(() => {
    report_once("depth", ["a"])
    expect command("exclude depth a") == ["ok"]
    set_disk_fault(:error_after(each(0, 1)))
    expect command("restore depth a") == ["error not-saved"]
    expect orders_shown("depth") == ["-", "a"]
    set_disk_fault(:ok)
    restart()
    expect orders_shown("depth") == ["-", "a"]
  })
}

test "a stray sensor can be restored while the disk is full" {
  with_control(() => {
    var trial = Trial(:depth)
    _ = trial.play_until(3s, _ => [100, 100, 130])
    set_disk_fault(:full)
    expect ask("exclude depth c") == ["error not-saved"] and ask("restore depth c") == ["ok"]
    expect trial.play_until(4s, _ => [100, 100, 130]).changes == ["3.0 sensor c probation outvoted"]
  })
}

test "an exclusion whose sensor is forgotten during the save is refused, and isn't left in the file" {
  with_control(() => {
    fill_panel()
    wait(400ms)
    (reply, _) = tasks.all(
      () => command("exclude depth a"),
      () => {
        wait(3ms)
        publish("depth late 2 60000 1 100")
      },
    )

    expect reply == ["error unknown-sensor"]
    restart()
    expect orders_shown("depth") == ["-"]
  })
}

test "an operator who stops reading holds up no display, and no other operator" {
  with_control(() => {
    fill_panel()
    _stalled = start_asking("show depth\nprefer depth s2\n".repeat(200).trim())
    wait(10s)
    _ = send("bridge", "subscribe depth\n")
    expect command("prefer depth s3") == ["ok"]
    publish("depth s3 2 60000 2 100")
    expect receive("bridge").map(line => "{line.words().list()[0]}") == ["switch", "reading"]

    // Its later orders are still waiting behind the replies that it hasn't read.
    wait(10s)
    expect orders_shown("depth") == ["s3"]
  })
}

// Three gyros report a heading of 50 from time 0, and an order for depth is given at 1 s.
fn order_during_headings() -> (Trial, Asking) {
  report_once("depth", ["a"])
  var trial = Trial(:heading)
  _ = trial.play_until(1s, _ => [50, 50, 50])
  set_disk_fault(:stalled("state"))
  (trial, start_asking("exclude depth a"))
}

test "an order on a slow disk costs another measurement no sensor and no reading" {
  with_control(() => {
    var (trial, operator) = order_during_headings()
    expect trial.play_until(1.4s, _ => [50, 50, 50])
      == Span { readings: List.filled(4, "a 50 agreed") }
    set_disk_fault(:ok)
    expect trial.play_until(3s, _ => [50, 50, 50])
      == Span { readings: List.filled(16, "a 50 agreed") }
    expect operator.reply() == ["ok"] and orders_shown("depth") == ["-", "a"]
  })
}

test "a gyro that dies while an order is being saved is still replaced" {
  with_control(() => {
    var (trial, operator) = order_during_headings()
    expect trial.play_until(1.4s, _ => [none, 50, 50]).changes
      == ["1.2 sensor a silent unchecked", "1.2 switch a b"]
    set_disk_fault(:ok)
    expect trial.play_until(3s, _ => [none, 50, 50]).changes == []
    expect operator.reply() == ["ok"]
  })
}

test "however long several orders take, and though they fail, a probation goes on meanwhile" {
  (fault, reply) = each((scenarios.DiskFault.slow(1s), "ok"), (:error, "error not-saved"))
  with_control(() => {
    var (trial, operator) = order_during_headings()
    other = start_asking("prefer depth a")
    _ = trial.play_until(1.4s, _ => [50, none, 50])
    expect trial.play_until(9s, _ => [50, 50, 50]).changes == ["1.4 sensor b probation agreed"]
    expect ask("show depth")[0] == "showing depth a - 1"
    set_disk_fault(fault)
    expect trial.play_until(15s, _ => [50, 50, 50]) == Span {
      changes: ["11.4 sensor b trusted agreed"],
      readings: List.filled(60, "a 50 agreed"),
    }

    expect operator.reply() == [reply] and other.reply() == [reply]
  })
}

test "a shutdown waits for an order that's being saved, however long that takes" {
  with_control(() => {
    report_once("depth", ["a"])
    set_disk_fault(:slow(6s))
    operator = start_asking("exclude depth a")
    wait(100ms)
    since = checkpoint()
    send_sigterm()
    expect since.exit_codes() == [0] and operator.reply() == ["ok"]
  })
}
