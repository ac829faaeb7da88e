// Generated voyages, watched by a display that checks the stream against the rules in NOTES.md. It
// knows only the lines that it's sent, what the sensors reported and what the operator ordered, and
// shares no rule with the broker.
import ./measurement { Measurement }
import ./orders { Order }
import ./panel { Panel }
import ./report { Report }
import ./event { Event }
import ./value { Number, Value }

fn heading() -> Measurement {
  Measurement {
    name: "heading",
    scale: :compass,
    tolerance: 2,
    movement: 0.5,
    freeze_after_ms: 300,
    stray_after_ms: 400,
    probation_ms: 500,
  }
}

table Gyro | rank: Int | interval: Duration {
  a        | 1         | 100ms
  b        | 2         | 100ms
  c        | 2         | 200ms
  d        | 3         | 100ms
}

type Behavior = good | quiet | stuck | off_by_two | off_by_ninety
type Rounds = Int where 1 <= it <= 12

// For some rounds of 100 ms, each gyro behaves in one way.
type Leg { rounds: Rounds, is_turning: Bool, behaviors: [Behavior; 4] }

type Heard {
  gyro: Gyro,
  degrees: Int,
  interval: Duration,
  at: MonotonicTime,
  unchanged_since: MonotonicTime,
  moving_since: MonotonicTime? = none,  // the first of its latest changes, with no pause of 300 ms
  starts_afresh: Bool = false,          // it has been restored while it was silent
}

type Shown { standing: Text, verdict: Text }

type Display {
  lines: List<Text> = [],
  source: Text = "-",
  shown: Map<Text, Shown> = Map(),
  last_aside_at: Map<Text, MonotonicTime> = Map(),
  served: Map<Text, Duration> = Map(),  // on probation and not outvoted, since it was last aside
  read_at: MonotonicTime = MonotonicTime.distant_past(),
  switched_at: MonotonicTime = MonotonicTime.distant_past(),
  reading_at: MonotonicTime? = none,  // when it last got a reading
  outvoted_in_all: Map<Text, Duration> = Map(),
  outvoted_unbroken: Map<Text, Duration> = Map(),
  excluded: Set<Text> = Set(),
  preferred: Gyro? = none,
  past: List<Snapshot> = [],
}

// The gyros that were shown as trusted or on probation, from `at` until the next snapshot.
type Snapshot { at: MonotonicTime, counted: List<Heard> }

fn Snapshot.were_most_moving(self, beside: Gyro) -> Bool {
  others = @counted.filter(heard => heard.gyro != beside)
  moving =
    others.count(heard => heard.moving_since is not none and @at - heard.unchanged_since < 300ms)
  2 * moving > others.size
}

// Whether it held its heading through 300 ms in which most of those that then counted were moving.
fn Display.was_left_behind(self, held: Heard) -> Bool {
  var began: MonotonicTime? = none
  for snapshot in @past {
    if began is some(at) and snapshot.at - max(at, held.unchanged_since) >= 300ms { return true }
    began = if snapshot.were_most_moving(held.gyro) { began else snapshot.at } else { none }
  }

  false
}

fn Display.rank(self, gyro: Gyro) -> Int {
  if @preferred == gyro { 0 } else { gyro.rank }
}

// Reads some lines, and returns the readings among them.
fn Display.read_lines(edit self, events: [Event], now: MonotonicTime) -> List<Text> {
  var readings = List<Text>()
  for name, shown in @shown {
    if shown.standing is "silent" | "frozen" | "stray" | "excluded" { @last_aside_at[name] = now }
    if shown.standing != "probation" {
      @served[name] = 0s
    } else if shown.verdict != "outvoted" {
      @served.get_or_insert(name, 0s) += now - @read_at
    }

    if shown.verdict == "outvoted" {
      @outvoted_in_all.get_or_insert(name, 0s) += now - @read_at
      @outvoted_unbroken.get_or_insert(name, 0s) += now - @read_at
    }
  }

  @read_at = now
  for event in events {
    line = event.line("heading", 1)
    @lines.push(line)
    match line.words().list() {
      ["sensor", _, _, name, standing, verdict] => {
        if standing is "silent" | "frozen" | "stray" | "excluded" { @last_aside_at[name] = now }
        if standing == "trusted" and @last_aside_at.get(name) is some(aside_at) {
          expect now - aside_at >= 500ms
        }

        if standing == "trusted" and @shown.get(name)?.standing == "probation" {
          expect @served[name] >= 500ms and verdict != "outvoted"
        }

        if verdict != "outvoted" { @outvoted_unbroken[name] = 0s }
        @shown[name] = Shown { standing, verdict }
      }
      ["switch", _, _, previous, next] => {
        expect previous == @source and next != @source
        @source = next
        @switched_at = now
      }
      ["reading", _, _, name, degrees, verdict] => {
        expect name == @source and @shown[name] == Shown { standing: "trusted", verdict }
        readings.push("{name} {degrees}")
        @reading_at = now
      }
      else => panic("an unexpected line")
    }
  }

  readings
}

fn are_close(a: Heard, b: Heard) -> Bool {
  [-360, 0, 360].any(turn => (a.degrees + turn - b.degrees).abs() <= 2)
}

fn is_backed(heard: Heard, counted: [Heard]) -> Bool {
  2 * counted.count(other => are_close(heard, other)) > counted.size
}

// The broker recounts by who was stray before these lines, but with four gyros that's no different.
fn Display.expected_verdict(self, heard: Heard, voters: [Heard]) -> Text {
  if voters.size == 1 or not voters.has(heard) { return "unchecked" }
  rest = voters.filter(voter => @shown[voter.gyro.name].standing != "stray")
  for counted in [copy voters, rest] {
    if counted.size >= 2 and counted.any(one => is_backed(one, counted)) {
      return if is_backed(heard, counted) { "agreed" } else { "outvoted" }
    }
  }

  "disputed"
}

fn Display.voters(self, latest: [Heard]) -> List<Heard> {
  latest.filter(heard => @shown[heard.gyro.name].standing is not "silent" | "frozen" | "excluded")
}

// The gyros that should be shown as disputed, whatever their verdicts are.
fn Display.warned(self, latest: [Heard], now: MonotonicTime) -> List<Heard> {
  voters = @voters(latest)
  if voters is [voter] {
    frozen = latest.filter(
      heard => @shown[heard.gyro.name].standing == "frozen" and not are_close(heard, voter)
    )
    return if frozen.is_empty() { [] } else { frozen + [voter] }
  }

  agreed = voters.filter(heard => @expected_verdict(heard, voters) == "agreed")
  outvoted = voters.filter(heard => @expected_verdict(heard, voters) == "outvoted")
  is_stuck = outvoted.any(mover => agreed.all(held => kept_moving(mover, held, now)))
  if is_stuck { agreed } else { [] }
}

// Whether `mover` is still moving, and moved for 300 ms while `held` repeated its heading.
fn kept_moving(mover: Heard, held: Heard, now: MonotonicTime) -> Bool {
  began = mover.moving_since else return false
  now - mover.unchanged_since < 300ms
    and min(mover.unchanged_since, held.at) - max(began, held.unchanged_since) >= 300ms
}

fn Display.check(edit self, latest: [Heard], now: MonotonicTime) {
  counted = latest.filter(heard => @shown[heard.gyro.name].standing is "trusted" | "probation")
  @past.push(Snapshot { at: now, counted })

  voters = @voters(latest)
  warned = @warned(latest, now)
  reporting = latest.filter(heard => @shown[heard.gyro.name].standing is not "silent" | "excluded")
  source = Gyro.from_name(@source)
  expect @source == "-" or @shown[@source].standing == "trusted"
  for heard in latest {
    shown = @shown[heard.gyro.name]
    is_excluded = @excluded.has(heard.gyro.name)
    expect (shown.standing == "excluded") == is_excluded
    expect (shown.standing == "silent") == (not is_excluded and now > heard.at + heard.interval * 3)
    expect shown.verdict
      == if warned.has(heard) { "disputed" } else { @expected_verdict(heard, voters) }
    if voters.has(heard) and shown.verdict == "unchecked" {
      expect reporting.all(other => are_close(heard, other))
    }

    name = heard.gyro.name
    if shown.standing == "frozen" {
      expect heard.at - heard.unchanged_since >= 300ms and @was_left_behind(heard)
    }

    if shown.standing == "stray" { expect @outvoted_in_all[name] >= 400ms }
    outvoted_at = now - (@outvoted_unbroken.get(name) else 0s)
    is_confirmed = heard.at >= outvoted_at
      and voters.any(
        other => other.at > outvoted_at and @expected_verdict(other, voters) == "agreed"
      )
    if now - outvoted_at >= 400ms and is_confirmed { expect shown.standing == "stray" }
    if shown.standing == "trusted" and shown.verdict != "outvoted" {
      expect source is some(gyro) and @rank(gyro) <= @rank(heard.gyro)
    }
  }
}

// Whether the source has made a report, as the source, that's newer than the display's last
// reading.
fn Display.is_behind(self, latest: Map<Text, Heard>) -> Bool {
  heard = latest.get(@source) else return false
  heard.at >= @switched_at and not (@reading_at is some(at) and at >= heard.at)
}

// Whether the majority agrees with the source, whether or not it has a warning.
fn Display.is_source_agreed(self, latest: Map<Text, Heard>) -> Bool {
  heard = latest.get(@source) else return false
  @expected_verdict(heard, @voters(latest.values())) == "agreed"
}

type Voyage {
  panel: Panel = Panel(heading()),
  display: Display = Display {},
  latest: Map<Text, Heard> = Map(),
  now: MonotonicTime = MonotonicTime.distant_past(),
  course: Int = 355,
  sequence: u64 = 0,
  slowness: Int = 1,  // multiplies each gyro's promised interval
}

fn Voyage.report(edit self, gyro: Gyro, degrees: Int) {
  interval = gyro.interval * @slowness
  @sequence += 1
  report = Report {
    measurement: "heading",
    sensor: gyro.name,
    rank: gyro.rank,
    interval,
    sequence: @sequence,
    value: Number.units(degrees * 1_000_000),
  }

  var heard = Heard { gyro, degrees, interval, at: @now, unchanged_since: @now }
  if @latest.get(gyro.name) is some(last) and not last.starts_afresh {
    if last.degrees == degrees {
      heard.unchanged_since = last.unchanged_since
      heard.moving_since = last.moving_since
    } else {
      is_moving = @now - last.unchanged_since < 300ms
      heard.moving_since = if is_moving { last.moving_since else @now } else { @now }
    }
  }

  @latest[gyro.name] = heard
  if @display.excluded.has(gyro.name) {
    expect @panel.receive(report, @now) == []
    return @review()
  }

  was_behind = @display.is_behind(@latest)
  readings = @display.read_lines(@panel.receive(report, @now), @now)
  @display.check(@latest.values(), @now)
  if @display.source == gyro.name and @display.shown[gyro.name].verdict != "outvoted" {
    expect readings == ["{gyro.name} {degrees}"]
  } else if was_behind and @display.switched_at < @now and @display.is_source_agreed(@latest) {
    expect readings == ["{@display.source} {@latest[@display.source].degrees}"]
  } else {
    expect readings.is_empty()
  }

  // A display is never left on an old reading while it's told that all is well.
  if @display.is_behind(@latest) { expect not @display.is_source_agreed(@latest) }
}

fn Voyage.review(edit self) {
  expect @display.read_lines(@panel.review(@now), @now).is_empty()
  @display.check(@latest.values(), @now)
}

type Command = exclude(Gyro) | restore(Gyro) | prefer(Gyro) | prefer_none

// A gyro that hasn't been heard is unknown, so an order for it has to be refused.
fn Voyage.give(edit self, command: Command) {
  order: Order = match command {
    :exclude(gyro) => :exclude(gyro.name)
    :restore(gyro) => :restore(gyro.name)
    :prefer(gyro) => :prefer(gyro.name)
    :prefer_none => :prefer(none)
  }

  if order.sensor() is some(name) and not @latest.has(name) {
    expect @panel.obey(order, @now) fails _
    return
  }

  @now += 1ms  // The display goes by the time to tell whether a report came before a switch.
  @review()
  was_agreed = @display.is_source_agreed(@latest)
  match command {
    :exclude(gyro) => _ = @display.excluded.add(gyro.name)
    :restore(gyro) => @forgive(gyro)
    :prefer(gyro) => @display.preferred = gyro
    :prefer_none => @display.preferred = none
  }

  expect @display.read_lines(@panel.obey(order, @now), @now).is_empty()
  @display.check(@latest.values(), @now)

  // A withheld reading that the order has made agreed mustn't ever come.
  if @display.is_source_agreed(@latest) and not was_agreed { @display.reading_at = @now }
}

fn Voyage.forgive(edit self, gyro: Gyro) {
  // No line says whether a silent gyro is also frozen or stray, so this has to look.
  has_fault =
    @panel.sensors.any(sensor => sensor.name == gyro.name and (sensor.is_frozen or sensor.is_stray))
  if not @display.excluded.swap_remove(gyro.name) and not has_fault { return }

  edit heard = @latest[gyro.name]
  heard.unchanged_since = @now
  heard.moving_since = none
  heard.starts_afresh = @now > heard.at + heard.interval * 3
  @display.outvoted_in_all[gyro.name] = 0s
  @display.outvoted_unbroken[gyro.name] = 0s
}

fn Voyage.sail(edit self, leg: Leg) {
  for _ in 0..leg.rounds {
    if leg.is_turning { @course = (@course + 1) % 360 }
    for index, gyro in Gyro.all {
      @now += 25ms
      match leg.behaviors[index] {
        :good => @report(gyro, @course)
        :stuck => @report(gyro, @latest.get(gyro.name)?.degrees else @course)
        :off_by_two => @report(gyro, (@course + 2) % 360)
        :off_by_ninety => @report(gyro, (@course + 90) % 360)
        :quiet => @review()
      }
    }
  }
}

fn Voyage.turn(edit self, behaviors: [Behavior; 4]) {
  @sail(Leg { rounds: 12, is_turning: true, behaviors })
}

test "the rules hold on any voyage, and the broker always recovers" (legs: List<Leg>) {
  var voyage = Voyage {}
  for leg in legs { voyage.sail(leg) }

  voyage.turn([:good; 4])
  expect voyage.display.source == "a"
  expect voyage.display.shown.all((_, shown) => shown.standing == "trusted")

  // Whatever came before, each kind of fault is still found.
  (fault, standing) =
    each((Behavior.quiet, "silent"), (:stuck, "frozen"), (:off_by_ninety, "stray"))
  voyage.turn([fault, :good, :good, :good])
  expect voyage.display.shown["a"].standing == standing and voyage.display.source is "b" | "c"
}

test "the rules hold whatever the operator orders, and the orders can always be undone" (
  legs: List<(Leg, List<Command>)>,
) {
  var voyage = Voyage {}
  for (leg, commands) in legs {
    voyage.sail(leg)
    for command in commands { voyage.give(command) }
  }

  voyage.give(:prefer_none)
  for gyro in Gyro.all { voyage.give(:restore(gyro)) }

  voyage.turn([:good; 4])
  expect voyage.display.source == "a"
  expect voyage.display.shown.all((_, shown) => shown.standing == "trusted")
}

fn expect_no_effect(before: [Leg], excluded: Gyro, after: [Leg]) {
  var voyage = Voyage {}
  voyage.report(excluded, 10)
  for leg in before { voyage.sail(leg) }

  voyage.give(:exclude(excluded))
  var without = copy voyage
  for leg in after {
    var quieter = leg
    quieter.behaviors[Int(excluded)] = :quiet
    voyage.sail(leg)
    without.sail(quieter)
  }

  expect voyage.display.lines == without.display.lines
}

test "displays get the same lines whatever an excluded gyro reports, or if it reports nothing" (
  before: List<Leg>,
  excluded: Gyro,
  after: List<Leg>,
) {
  expect_no_effect(before, excluded, after)
}

test "an excluded gyro's report doesn't get another found frozen" {
  legs: List<Leg> = [
    Leg { rounds: 1, is_turning: false, behaviors: [:good; 4] },
    Leg { rounds: 1, is_turning: true, behaviors: [:good; 4] },
    Leg { rounds: 1, is_turning: false, behaviors: [:off_by_two, :quiet, :good, :good] },
    Leg { rounds: 3, is_turning: true, behaviors: [:stuck, :stuck, :quiet, :off_by_two] },
    Leg { rounds: 3, is_turning: false, behaviors: [:stuck, :quiet, :stuck, :off_by_two] },
    Leg { rounds: 1, is_turning: false, behaviors: [:off_by_two, :stuck, :good, :good] },
  ]
  expect_no_effect([], :c, legs)
}

type Offset = Int where 5 <= it <= 355

test "two good gyros outvote a wild one, whatever a stray fourth says" (
  broken: Gyro,
  wild: Gyro,
  wild_offset: Offset,
  is_turning: Bool,
) {
  if wild == broken { return }
  var voyage = Voyage {}
  for round in 0..24 {
    if is_turning { voyage.course = (voyage.course + 1) % 360 }
    for gyro in Gyro.all {
      voyage.now += 25ms
      offset = if gyro == broken {
        90
      } else if gyro == wild and round >= 12 {
        wild_offset
      } else {
        0
      }

      voyage.report(gyro, (voyage.course + offset) % 360)
    }
  }

  expect voyage.display.shown[wild.name].standing == "stray"
  expect voyage.latest[voyage.display.source].degrees == voyage.course
}

// A gyro is good for some rounds, and then sticks or dies.
type Fate { good_for: Rounds, dies: Bool }

test "while one gyro follows a turn, no stuck heading stays on a display without a warning" (
  survivor: Gyro,
  fates: [Fate?; 4],
) {
  var voyage = Voyage {}
  for round in 0..24 {
    var leg = Leg { rounds: 1, is_turning: true, behaviors: [:good; 4] }
    for index, gyro in Gyro.all {
      if gyro != survivor and fates[index] is some(fate) and round >= fate.good_for {
        leg.behaviors[index] = if fate.dies { :quiet } else { :stuck }
      }
    }

    voyage.sail(leg)
  }

  for name, heard in voyage.latest {
    shown = voyage.display.shown[name]
    if heard.degrees != voyage.course and shown.standing == "trusted" {
      expect shown.verdict is "disputed" | "outvoted"
    }
  }
}

type Pause = Int where 1 <= it <= 300

// After a pause of some milliseconds, a gyro reports the true course, or else the timer runs.
type Beat { pause: Pause, gyro: Gyro? }

test "a truthful gyro is never stray, whoever is late or dies as the course changes" (
  before: List<Beat>,
  after: List<Beat>,
) {
  var voyage = Voyage { slowness: 3 }
  for gyro in Gyro.all { voyage.report(gyro, 10) }

  for (course, beats) in [(10, before), (50, after)] {
    for beat in beats {
      voyage.now += Duration.from_ms(beat.pause)
      if beat.gyro is some(gyro) { voyage.report(gyro, course) } else { voyage.review() }
      expect voyage.display.shown.all((_, shown) => shown.standing != "stray")
    }
  }
}
