// Tracks whether a sensor's value is holding still or moving, to find the sensors that are frozen.
import ./measurement { Measurement }
import ./value { Value }

// A step is a change of more than the measurement's `movement`, however many reports that takes. A
// run is a series of steps, each less than `freeze_after` from the last. One jump, or a jump and a
// later jump back, is too short a run to make a steady sensor look frozen.
pub type Motion {
  pub readonly value: Value,
  pub readonly held_from: MonotonicTime,  // the first and last reports of exactly this value
  pub readonly held_until: MonotonicTime,
  anchor: Value?,  // the value after the last step, or none if the next report counts as the first
  run: Run? = none,  // the latest. A sensor's first report isn't a step, so at first there's none.

  // The same, of just the steps that can freeze another sensor. Any step can bring a warning.
  counted_run: Run? = none,
}

type Run { first_step: MonotonicTime, last_step: MonotonicTime }

fn Run.is_current(self, measurement: Measurement, now: MonotonicTime) -> Bool {
  now - @last_step < measurement.freeze_after()
}

// How long it lasted while `held` repeated its value, which is negative if they were apart.
fn Run.overlap(self, held: Motion) -> Duration {
  min(held.held_until, @last_step) - max(held.held_from, @first_step)
}

fn Run.outlasts(self, held: Motion, measurement: Measurement, now: MonotonicTime) -> Bool {
  @is_current(measurement, now) and @overlap(held) >= measurement.freeze_after()
}

fn with_step(latest: Run?, measurement: Measurement, now: MonotonicTime) -> Run {
  if latest is some(run) and run.is_current(measurement, now) {
    Run { ..run, last_step: now }
  } else {
    Run { first_step: now, last_step: now }
  }
}

pub fn Motion.new(value: Value, now: MonotonicTime) -> Motion {
  claim result.is_new(value, now)

  Motion { value, held_from: now, held_until: now, anchor: value }
}

// Counts stillness and movement only from `now`, or if the sensor is silent, from its next report.
pub fn Motion.restart(edit self, now: MonotonicTime, is_silent: Bool) {
  claim @is_restarted(now, is_silent) and (@value, @held_until) == (old @value, old @held_until)

  @held_from = now
  @anchor = if is_silent { none } else { @value }
  @run = none
  @counted_run = none
}

// `counts` says whether this report may help to freeze another sensor.
pub fn Motion.observe(
  edit self,
  measurement: Measurement,
  value: Value,
  counts: Bool,
  now: MonotonicTime,
) {
  claim @follows(old self, measurement, value, counts, now)

  anchor = @anchor else {
    self = Motion(value, now)
    return
  }

  if measurement.scale.distance(value, @value) > 0 { @held_from = now }
  @held_until = now
  @value = value
  if measurement.scale.distance(value, anchor) > measurement.movement {
    @run = with_step(@run, measurement, now)
    if counts { @counted_run = with_step(@counted_run, measurement, now) }
    @anchor = value
  }
}

// Whether more than half of the others are moving, and kept moving for `freeze_after` while this
// one repeated its value.
pub fn Motion.is_left_behind(
  self,
  measurement: Measurement,
  others: [Motion],
  now: MonotonicTime,
) -> Bool {
  claim result
    == (2 * others.count(other => other.counts_against(self, measurement, now)) > others.size)

  others.count(other => other.counted_run is some(run) and run.outlasts(self, measurement, now))
    > others.size / 2
}

// Whether this one is moving, and kept moving for `freeze_after` while `held` repeated its value.
pub fn Motion.leaves_behind(
  self,
  held: Motion,
  measurement: Measurement,
  now: MonotonicTime,
) -> Bool {
  claim result == @moved_past(held, measurement, now)

  @run is some(run) and run.outlasts(held, measurement, now)
}

pub spec fn Motion.is_new(self, value: Value, now: MonotonicTime) -> Bool {
  (@value, @held_from, @held_until) == (value, now, now) and @anchor == value and @has_no_run()
}

pub spec fn Motion.is_restarted(self, now: MonotonicTime, is_silent: Bool) -> Bool {
  @held_from == now
    and @has_no_run()
    and if is_silent { @anchor is none } else { @anchor == @value }
}

spec fn Motion.has_no_run(self) -> Bool { @run is none and @counted_run is none }

// Whether this is `before` with one more report.
pub spec fn Motion.follows(
  self,
  before: Motion,
  measurement: Measurement,
  value: Value,
  counts: Bool,
  now: MonotonicTime,
) -> Bool {
  anchor = before.anchor else return @is_new(value, now)
  is_repeat = measurement.scale.distance(value, before.value) == 0
  is_step = measurement.scale.distance(value, anchor) > measurement.movement
  (@value, @held_from, @held_until) == (value, if is_repeat { before.held_from } else { now }, now)
    and @anchor == (if is_step { value } else { anchor })
    and @run == due_run(before.run, is_step, measurement, now)
    and @counted_run == due_run(before.counted_run, is_step and counts, measurement, now)
}

spec fn due_run(before: Run?, is_step: Bool, measurement: Measurement, now: MonotonicTime) -> Run? {
  if not is_step { return before }
  first_step = if before is some(run)
      and now - run.last_step < Duration.from_ms(measurement.freeze_after_ms) {
    run.first_step
  } else {
    now
  }

  Run { first_step, last_step: now }
}

// Whether it's still moving, and its run lasted for `freeze_after_ms` of the time that `held` was
// repeating its value.
pub spec fn Motion.moved_past(
  self,
  held: Motion,
  measurement: Measurement,
  now: MonotonicTime,
) -> Bool {
  has_passed(@run, held, measurement, now)
}

// The same, by just the steps that count toward a freeze.
pub spec fn Motion.counts_against(
  self,
  held: Motion,
  measurement: Measurement,
  now: MonotonicTime,
) -> Bool {
  has_passed(@counted_run, held, measurement, now)
}

spec fn has_passed(
  latest: Run?,
  held: Motion,
  measurement: Measurement,
  now: MonotonicTime,
) -> Bool {
  limit = Duration.from_ms(measurement.freeze_after_ms)
  run = latest else return false
  now - run.last_step < limit
    and held.held_until - held.held_from >= limit
    and held.held_until - run.first_step >= limit
    and run.last_step - held.held_from >= limit
    and run.last_step - run.first_step >= limit
}

// Whenever they come, a sensor's first three reports can't make another look frozen.
pub fn two_jumps_freeze_nobody(
  measurement: Measurement,
  held: Motion,
  values: [Value; 3],
  times: [MonotonicTime; 3],
  counts: [Bool; 3],
  now: MonotonicTime,
) -> Bool {
  claim result

  var jumpy = Motion(values[0], times[0])
  jumpy.observe(measurement, values[1], counts[1], times[1])
  jumpy.observe(measurement, values[2], counts[2], times[2])
  not held.is_left_behind(measurement, [jumpy], now)
}
