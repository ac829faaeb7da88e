// Tracks whether a sensor's value is holding still or moving, to find the sensors that are frozen.
import ./measurement { Measurement }
import ./value { Value }

// A step is a change of more than the measurement's `movement`, however many reports that takes. A
// run is a series of steps, each less than `freeze_after` from the last. One jump, or a jump and a
// later jump back, is too short a run to make a steady sensor look frozen.
pub type Motion {
  value: Value,
  held_from: MonotonicTime,  // the first and last reports of exactly this value
  held_until: MonotonicTime,
  anchor: Value,            // the value after the last step
  run_from: MonotonicTime,  // the first and last steps of the latest run
  run_until: MonotonicTime,
}

pub fn Motion.new(value: Value, now: MonotonicTime) -> Motion {
  Motion { value, held_from: now, held_until: now, anchor: value, run_from: now, run_until: now }
}

pub fn Motion.observe(edit self, measurement: Measurement, value: Value, now: MonotonicTime) {
  if measurement.scale.distance(value, @value) > 0 { @held_from = now }
  @held_until = now
  @value = value
  if measurement.scale.distance(value, @anchor) > measurement.movement {
    if not @is_moving(measurement, now) { @run_from = now }
    @run_until = now
    @anchor = value
  }
}

fn Motion.is_moving(self, measurement: Measurement, now: MonotonicTime) -> Bool {
  now - @run_until < measurement.freeze_after()
}

// Whether more than half of the others are moving, and kept moving for `freeze_after` while this
// one repeated its value.
pub fn Motion.is_left_behind(
  self,
  measurement: Measurement,
  others: [Motion],
  now: MonotonicTime,
) -> Bool {
  moving_past = others.count(other => {
    overlap = min(@held_until, other.run_until) - max(@held_from, other.run_from)
    other.is_moving(measurement, now) and overlap >= measurement.freeze_after()
  })

  moving_past > others.size / 2
}
