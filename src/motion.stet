// Tracks whether a sensor's value is holding still or moving, to find the sensors that are frozen.
import ./measurement { Measurement }
import ./value { Value }

// A step is a change of more than the measurement's `movement`, however many reports that takes. A
// run is a series of steps, each less than `freeze_after` from the last. One jump, or a jump and a
// later jump back, is too short a run to make a steady sensor look frozen.
pub type Motion {
  value: Value,
  held_from: MonotonicTime,  // the first and last reports of exactly this value
  held_until: MonotonicTime,
  anchor: Value,     // the value after the last step
  run: Run? = none,  // the latest. A sensor's first report isn't a step, so at first there's none.
}

type Run { first_step: MonotonicTime, last_step: MonotonicTime }

pub fn Motion.new(value: Value, now: MonotonicTime) -> Motion {
  Motion { value, held_from: now, held_until: now, anchor: value }
}

pub fn Motion.observe(edit self, measurement: Measurement, value: Value, now: MonotonicTime) {
  if measurement.scale.distance(value, @value) > 0 { @held_from = now }
  @held_until = now
  @value = value
  if measurement.scale.distance(value, @anchor) > measurement.movement {
    @run = Run { first_step: @current_run(measurement, now)?.first_step else now, last_step: now }
    @anchor = value
  }
}

// Returns none if the sensor isn't moving.
fn Motion.current_run(self, measurement: Measurement, now: MonotonicTime) -> Run? {
  run = try @run
  if now - run.last_step < measurement.freeze_after() { run } else { none }
}

// Whether more than half of the others are moving, and kept moving for `freeze_after` while this
// one repeated its value.
pub fn Motion.is_left_behind(
  self,
  measurement: Measurement,
  others: [Motion],
  now: MonotonicTime,
) -> Bool {
  moving_past = others.count(other => {
    run = other.current_run(measurement, now) else return false
    overlap = min(@held_until, run.last_step) - max(@held_from, run.first_step)
    overlap >= measurement.freeze_after()
  })

  moving_past > others.size / 2
}
