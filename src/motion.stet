// Tracks whether a sensor's value is holding still or moving, to find the sensors that are frozen.
import ./measurement { Measurement }
import ./value { Value }

// A step is a change of more than the measurement's `movement`, however many reports that takes. A
// run is a series of steps, each less than `freeze_after` from the last. One jump, or a jump and a
// later jump back, is too short a run to make a steady sensor look frozen.
pub type Motion {
  pub readonly value: Value,
  pub readonly held_from: MonotonicTime,  // the first and last reports of exactly this value
  pub readonly held_until: MonotonicTime,
  anchor: Value?,  // the value after the last step, or none if the next report counts as the first
  run: Run? = none,  // the latest. A sensor's first report isn't a step, so at first there's none.

  // The same, of just the steps that can freeze another sensor. Any step can bring a warning.
  counted_run: Run? = none,
  counted_until: MonotonicTime,  // the latest report that could have been such a step
}

type Run { first_step: MonotonicTime, last_step: MonotonicTime }

fn Run.is_current(self, measurement: Measurement, now: MonotonicTime) -> Bool {
  now - @last_step < measurement.freeze_after()
}

// How long it lasted between these times, which is negative if it was outside them.
fn Run.overlap(self, from: MonotonicTime, until: MonotonicTime) -> Duration {
  min(until, @last_step) - max(from, @first_step)
}

fn Run.outlasts(
  self,
  from: MonotonicTime,
  until: MonotonicTime,
  measurement: Measurement,
  now: MonotonicTime,
) -> Bool {
  @is_current(measurement, now) and @overlap(from, until) >= measurement.freeze_after()
}

fn with_step(latest: Run?, measurement: Measurement, now: MonotonicTime) -> Run {
  if latest is some(run) and run.is_current(measurement, now) {
    Run { ..run, last_step: now }
  } else {
    Run { first_step: now, last_step: now }
  }
}

pub fn Motion.new(value: Value, now: MonotonicTime) -> Motion {
  claim result.is_new(value, now)

  Motion { value, held_from: now, held_until: now, anchor: value, counted_until: now }
}

// Counts stillness and movement only from `now`, or if the sensor is silent, from its next report.
pub fn Motion.restart(edit self, now: MonotonicTime, is_silent: Bool) {
  claim @is_restarted(now, is_silent) and (@value, @held_until) == (old @value, old @held_until)

  @held_from = now
  @anchor = if is_silent { none } else { @value }
  @run = none
  @counted_run = none
}

// `counts` says whether this report may help to freeze another sensor.
pub fn Motion.observe(
  edit self,
  measurement: Measurement,
  value: Value,
  counts: Bool,
  now: MonotonicTime,
) {
  claim @follows(old self, measurement, value, counts, now)

  anchor = @anchor else {
    self = Motion(value, now)
    return
  }

  if measurement.scale.distance(value, @value) > 0 { @held_from = now }
  @held_until = now
  @value = value
  if counts { @counted_until = now }
  if measurement.scale.distance(value, anchor) > measurement.movement {
    @run = with_step(@run, measurement, now)
    if counts { @counted_run = with_step(@counted_run, measurement, now) }
    @anchor = value
  }
}

// This goes by just the steps that count toward a freeze.
pub fn Motion.is_moving(self, measurement: Measurement, now: MonotonicTime) -> Bool {
  claim result == @has_counted_step(measurement, now)

  @counted_run is some(run) and run.is_current(measurement, now)
}

// Whether more than half of the `witnesses` are moving, and kept moving for `freeze_after` while
// this one repeated its value. One of them has to have done so after `outpaced_since`.
pub fn Motion.is_left_behind(
  self,
  measurement: Measurement,
  outpaced_since: MonotonicTime,
  witnesses: [Motion],
  dropouts: [Motion],
  now: MonotonicTime,
) -> Bool {
  claim result == @is_due_freeze(measurement, outpaced_since, witnesses, dropouts, now)

  movers = witnesses.count(other => other.outlasts(self, @held_from, measurement, now))
  in_doubt = dropouts.count(other => other.may_have_stopped(self, measurement, now))
  movers > (witnesses.size + in_doubt) / 2
    and witnesses.any(other => other.outlasts(self, outpaced_since, measurement, now))
}

fn Motion.outlasts(
  self,
  held: Motion,
  from: MonotonicTime,
  measurement: Measurement,
  now: MonotonicTime,
) -> Bool {
  claim result == @counts_against(held, from, measurement, now)

  @counted_run is some(run)
    and run.outlasts(max(from, held.held_from), held.held_until, measurement, now)
}

// A sensor is taken to be moving for a while after a step, even if that was a single jump. If it
// drops out then, no later step can confirm it. So it still counts against a freeze, until the time
// for which it did keep moving and the time since it dropped out add up to `freeze_after`.
fn Motion.may_have_stopped(
  self,
  held: Motion,
  measurement: Measurement,
  now: MonotonicTime,
) -> Bool {
  claim result == @is_in_doubt(held, measurement, now)

  run = @counted_run else return false
  moved_for = max(run.overlap(held.held_from, held.held_until), 0s)
  run.is_current(measurement, @counted_until)
    and moved_for < measurement.freeze_after() - (now - @counted_until)
}

// Whether this one is moving, and kept moving for `freeze_after` while `held` repeated its value.
pub fn Motion.leaves_behind(
  self,
  held: Motion,
  measurement: Measurement,
  now: MonotonicTime,
) -> Bool {
  claim result == @moved_past(held, measurement, now)

  @run is some(run) and run.outlasts(held.held_from, held.held_until, measurement, now)
}

pub spec fn Motion.is_new(self, value: Value, now: MonotonicTime) -> Bool {
  (@value, @held_from, @held_until) == (value, now, now) and @anchor == value and @has_no_run()
}

pub spec fn Motion.is_restarted(self, now: MonotonicTime, is_silent: Bool) -> Bool {
  @held_from == now
    and @has_no_run()
    and if is_silent { @anchor is none } else { @anchor == @value }
}

spec fn Motion.has_no_run(self) -> Bool { @run is none and @counted_run is none }

// Whether this is `before` with one more report.
pub spec fn Motion.follows(
  self,
  before: Motion,
  measurement: Measurement,
  value: Value,
  counts: Bool,
  now: MonotonicTime,
) -> Bool {
  anchor = before.anchor else return @is_new(value, now)
  is_repeat = measurement.scale.distance(value, before.value) == 0
  is_step = measurement.scale.distance(value, anchor) > measurement.movement
  (@value, @held_from, @held_until) == (value, if is_repeat { before.held_from } else { now }, now)
    and @anchor == (if is_step { value } else { anchor })
    and @run == due_run(before.run, is_step, measurement, now)
    and @counted_run == due_run(before.counted_run, is_step and counts, measurement, now)
    and @counted_until == (if counts { now } else { before.counted_until })
}

spec fn due_run(before: Run?, is_step: Bool, measurement: Measurement, now: MonotonicTime) -> Run? {
  if not is_step { return before }
  first_step = if before is some(run)
      and now - run.last_step < Duration.from_ms(measurement.freeze_after_ms) {
    run.first_step
  } else {
    now
  }

  Run { first_step, last_step: now }
}

// Whether it's still moving, and its run lasted for `freeze_after_ms` of the time that `held` was
// repeating its value.
pub spec fn Motion.moved_past(
  self,
  held: Motion,
  measurement: Measurement,
  now: MonotonicTime,
) -> Bool {
  has_passed(@run, held, held.held_from, measurement, now)
}

// The same, by just the steps that count toward a freeze, and just the time after `from`.
pub spec fn Motion.counts_against(
  self,
  held: Motion,
  from: MonotonicTime,
  measurement: Measurement,
  now: MonotonicTime,
) -> Bool {
  has_passed(@counted_run, held, max(from, held.held_from), measurement, now)
}

spec fn has_passed(
  latest: Run?,
  held: Motion,
  from: MonotonicTime,
  measurement: Measurement,
  now: MonotonicTime,
) -> Bool {
  limit = Duration.from_ms(measurement.freeze_after_ms)
  run = latest else return false
  now - run.last_step < limit
    and held.held_until - from >= limit
    and held.held_until - run.first_step >= limit
    and run.last_step - from >= limit
    and run.last_step - run.first_step >= limit
}

// Whether it took a step that counts in the `freeze_after_ms` before `at`.
pub spec fn Motion.has_counted_step(self, measurement: Measurement, at: MonotonicTime) -> Bool {
  @counted_run is some(run) and at - run.last_step < Duration.from_ms(measurement.freeze_after_ms)
}

// Whether it was moving when it dropped out, and its time away and its movement beside `held` don't
// yet add up to `freeze_after_ms`.
spec fn Motion.is_in_doubt(
  self,
  held: Motion,
  measurement: Measurement,
  now: MonotonicTime,
) -> Bool {
  run = @counted_run else return false
  owed = Duration.from_ms(measurement.freeze_after_ms) - (now - @counted_until)
  @has_counted_step(measurement, @counted_until)
    and owed > 0s
    and min(held.held_until, run.last_step) - max(held.held_from, run.first_step) < owed
}

pub spec fn Motion.is_due_freeze(
  self,
  measurement: Measurement,
  outpaced_since: MonotonicTime,
  witnesses: [Motion],
  dropouts: [Motion],
  now: MonotonicTime,
) -> Bool {
  2 * witnesses.count(other => other.counts_against(self, @held_from, measurement, now))
      > witnesses.size + dropouts.count(other => other.is_in_doubt(self, measurement, now))
    and any other in witnesses { other.counts_against(self, outpaced_since, measurement, now) }
}

// Whenever they come, a sensor's first three reports can't make another look frozen.
pub fn two_jumps_freeze_nobody(
  measurement: Measurement,
  held: Motion,
  values: [Value; 3],
  times: [MonotonicTime; 3],
  counts: [Bool; 3],
  outpaced_since: MonotonicTime,
  dropouts: [Motion],
  now: MonotonicTime,
) -> Bool {
  claim result

  var jumpy = Motion(values[0], times[0])
  jumpy.observe(measurement, values[1], counts[1], times[1])
  jumpy.observe(measurement, values[2], counts[2], times[2])
  not held.is_left_behind(measurement, outpaced_since, [jumpy], dropouts, now)
}
