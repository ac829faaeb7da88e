// Tracks whether a sensor's value is still or moving. What that leads to is in freeze.stet and
// warning.stet, which use these words:
// - A sensor is *still* while it repeats exactly one value.
// - A *step* is a change of more than the measurement's `movement`, however many reports that
//   takes. A sensor is *moving* for `freeze_after` after each step.
// - A *run* is a series of steps, each taken while the sensor was moving. It *kept moving* from the
//   first of them to the last.
import ./measurement { Measurement }
import ./value { Value }

pub type Motion {
  pub readonly still_from: MonotonicTime,  // the first report of the latest value
  anchor: Value?,  // the value after the last step, or none if the next report counts as the first

  // The latest run, which can bring a warning. A sensor's first report isn't a step.
  pub readonly run: Run? = none,

  // The latest run of just the steps that it took as a witness, which can freeze another sensor.
  pub readonly witness_run: Run? = none,
  pub readonly witness_until: MonotonicTime,  // its latest report as a witness
}

pub type Run { pub readonly first_step: MonotonicTime, pub readonly last_step: MonotonicTime }

// A time for which a sensor was still.
pub data Stillness { from: MonotonicTime, until: MonotonicTime }

pub fn Motion.new(value: Value, now: MonotonicTime) -> Motion {
  claim result.is_new(value, now)

  Motion { still_from: now, anchor: value, witness_until: now }
}

// Forgets all stillness and movement before `now`. With no `anchor`, the next report does so again.
pub fn Motion.restart(edit self, anchor: Value?, now: MonotonicTime) {
  claim @is_restarted(anchor, now)

  @still_from = now
  @anchor = anchor
  @run = none
  @witness_run = none
}

pub fn Motion.observe(
  edit self,
  measurement: Measurement,
  previous: Value,
  value: Value,
  is_witness: Bool,
  now: MonotonicTime,
) {
  claim @follows(old self, measurement, previous, value, is_witness, now)

  anchor = @anchor else {
    self = Motion(value, now)
    return
  }

  if measurement.scale.distance(value, previous) > 0 { @still_from = now }
  if is_witness { @witness_until = now }
  if measurement.scale.distance(value, anchor) > measurement.movement {
    @run = with_step(@run, measurement, now)
    if is_witness { @witness_run = with_step(@witness_run, measurement, now) }
    @anchor = value
  }
}

fn with_step(latest: Run?, measurement: Measurement, now: MonotonicTime) -> Run {
  if latest is some(run) and is_moving(run, measurement, now) {
    Run { ..run, last_step: now }
  } else {
    Run { first_step: now, last_step: now }
  }
}

pub fn is_moving(latest: Run?, measurement: Measurement, at: MonotonicTime) -> Bool {
  claim result == is_moving_by_rule(latest, measurement, at)

  latest is some(run) and at - run.last_step < measurement.freeze_after()
}

// Whether a sensor is moving, and kept moving for `freeze_after` of the time that another was
// still.
pub fn kept_moving(
  latest: Run?,
  still: Stillness,
  measurement: Measurement,
  now: MonotonicTime,
) -> Bool {
  claim result == kept_moving_by_rule(latest, still, measurement, now)

  latest is some(run)
    and is_moving(run, measurement, now)
    and run.overlap(still) >= measurement.freeze_after()
}

// This is negative if the run was outside that time.
pub fn Run.overlap(self, still: Stillness) -> Duration {
  min(still.until, @last_step) - max(still.from, @first_step)
}

// The terms of the claims. They mustn't call the code above, or one slip would change both.

pub spec fn Motion.is_new(self, value: Value, now: MonotonicTime) -> Bool {
  @is_restarted(value, now)
}

pub spec fn Motion.is_restarted(self, anchor: Value?, now: MonotonicTime) -> Bool {
  @still_from == now and @anchor == anchor and @run is none and @witness_run is none
}

// Whether this is `before` with one more report.
pub spec fn Motion.follows(
  self,
  before: Motion,
  measurement: Measurement,
  previous: Value,
  value: Value,
  is_witness: Bool,
  now: MonotonicTime,
) -> Bool {
  anchor = before.anchor else return @is_new(value, now)
  is_repeat = measurement.scale.distance(value, previous) == 0
  is_step = measurement.scale.distance(value, anchor) > measurement.movement
  @still_from == (if is_repeat { before.still_from } else { now })
    and @anchor == (if is_step { value } else { anchor })
    and @run == due_run(before.run, is_step, measurement, now)
    and @witness_run == due_run(before.witness_run, is_step and is_witness, measurement, now)
    and @witness_until == (if is_witness { now } else { before.witness_until })
}

spec fn due_run(before: Run?, is_step: Bool, measurement: Measurement, now: MonotonicTime) -> Run? {
  if not is_step { return before }
  first_step = if before is some(run) and is_moving_by_rule(run, measurement, now) {
    run.first_step
  } else {
    now
  }

  Run { first_step, last_step: now }
}

pub spec fn is_moving_by_rule(latest: Run?, measurement: Measurement, at: MonotonicTime) -> Bool {
  latest is some(run) and at - run.last_step < Duration.from_ms(measurement.freeze_after_ms)
}

pub spec fn kept_moving_by_rule(
  latest: Run?,
  still: Stillness,
  measurement: Measurement,
  now: MonotonicTime,
) -> Bool {
  limit = Duration.from_ms(measurement.freeze_after_ms)
  run = latest else return false
  now - run.last_step < limit
    and still.until - still.from >= limit
    and still.until - run.first_step >= limit
    and run.last_step - still.from >= limit
    and run.last_step - run.first_step >= limit
}
