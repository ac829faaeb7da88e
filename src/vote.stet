// Compares the latest values of a measurement's sensors.
import ./value { Distance, Scale, Value, no_detour_is_shorter }

pub type Verdict =
  | agreed     // more than half of the values, counting this one, are within the tolerance of it
  | outvoted   // that isn't true of this value, but is of another
  | disputed   // it isn't true of any
  | unchecked  // there's nothing to compare it with

pub type Vote {
  pub readonly scale: Scale,
  pub readonly tolerance: Distance,
  pub readonly values: List<Value>,  // those that are counted
  pub readonly has_majority: Bool,
}
  claim @has_majority == any value in @values { has_backing(@scale, @tolerance, @values, value) }

pub fn Vote.new(scale: Scale, tolerance: Distance, take values: List<Value>) -> Vote {
  has_majority = values.any(value => is_backed(scale, tolerance, values, value))
  Vote { scale, tolerance, values, has_majority }
}

// `value` is a voter's, whether or not it's counted.
pub fn Vote.verdict(self, value: Value) -> Verdict {
  claim result == due_verdict(@scale, @tolerance, @values, value)

  if @values.size < 2 { return :unchecked }
  if is_backed(@scale, @tolerance, @values, value) { return :agreed }
  if @has_majority { :outvoted } else { :disputed }
}

fn is_backed(scale: Scale, tolerance: Distance, values: [Value], value: Value) -> Bool {
  claim result == has_backing(scale, tolerance, values, value)

  values.count(other => scale.distance(value, other) <= tolerance) > values.size / 2
}

pub spec fn has_backing(scale: Scale, tolerance: Distance, values: [Value], value: Value) -> Bool {
  2 * values.count(other => scale.distance(value, other) <= tolerance) > values.size
}

pub spec fn any_has_backing(scale: Scale, tolerance: Distance, values: [Value]) -> Bool {
  any value in values { has_backing(scale, tolerance, values, value) }
}

// The values whose count gives the verdicts. `rest` is `all` without those of stray sensors.
pub spec fn deciding_values(
  scale: Scale,
  tolerance: Distance,
  all: [Value],
  rest: [Value],
) -> [Value] {
  is_recounted = not any_has_backing(scale, tolerance, all)
    and rest.size >= 2
    and any_has_backing(scale, tolerance, rest)
  if is_recounted { rest } else { all }
}

// README.md's table of verdicts.
pub spec fn due_verdict(
  scale: Scale,
  tolerance: Distance,
  values: [Value],
  value: Value,
) -> Verdict {
  if values.size <= 1 {
    :unchecked
  } else if has_backing(scale, tolerance, values, value) {
    :agreed
  } else if any other in values { has_backing(scale, tolerance, values, other) } {
    :outvoted
  } else {
    :disputed
  }
}

pub proof fn two_are_disputed_exactly_when_they_disagree(
  scale: Scale,
  tolerance: Distance,
  a: Value,
  b: Value,
) {
  claim if scale.distance(a, b) > tolerance {
    Vote(scale, tolerance, [a, b]).verdict(a) is :disputed
      and Vote(scale, tolerance, [a, b]).verdict(b) is :disputed
  } else {
    Vote(scale, tolerance, [a, b]).verdict(a) is :agreed
      and Vote(scale, tolerance, [a, b]).verdict(b) is :agreed
  }
}

pub spec fn is_accurate(scale: Scale, tolerance: Distance, value: Value, truth: Value) -> Bool {
  2 * scale.distance(value, truth).units <= tolerance.units
}

pub spec fn is_far_off(scale: Scale, tolerance: Distance, value: Value, truth: Value) -> Bool {
  2 * scale.distance(value, truth).units > 3 * tolerance.units
}

// While most sensors are within half the tolerance of the truth, the rest can report anything. An
// accurate value is still agreed, and one that's off by over one and a half tolerances is outvoted.
pub proof fn a_minority_cannot_mislead(
  scale: Scale,
  tolerance: Distance,
  values: List<Value>,
  value: Value,
  truth: Value,
) {
  require 2 <= values.size <= Size.max_items()
  require 2 * values.count(each => is_accurate(scale, tolerance, each, truth)) > values.size

  claim if is_accurate(scale, tolerance, value, truth) {
    Vote(scale, tolerance, values).verdict(value) is :agreed
  }

  claim if is_far_off(scale, tolerance, value, truth) {
    Vote(scale, tolerance, values).verdict(value) is :outvoted
  }

  backing_follows_accuracy(scale, tolerance, values, value, truth)
  prove every each in values {
    if is_accurate(scale, tolerance, each, truth) { is_backed(scale, tolerance, values, each) }
  } by {
    backing_follows_accuracy(scale, tolerance, values, each, truth)
  }
}

// The same, of the verdicts that the broker is held to. A lone value is its own majority.
pub proof fn far_off_is_outvoted(
  scale: Scale,
  tolerance: Distance,
  values: [Value],
  value: Value,
  truth: Value,
) {
  require values.has(value) and is_far_off(scale, tolerance, value, truth)
  require 2 * values.count(each => is_accurate(scale, tolerance, each, truth)) > values.size

  claim due_verdict(scale, tolerance, values, value) is :outvoted
  claim any_has_backing(scale, tolerance, values)

  backing_follows_accuracy(scale, tolerance, values, value, truth)
  prove every each in values {
    if is_accurate(scale, tolerance, each, truth) { has_backing(scale, tolerance, values, each) }
  } by {
    backing_follows_accuracy(scale, tolerance, values, each, truth)
  }
}

proof fn backing_follows_accuracy(
  scale: Scale,
  tolerance: Distance,
  values: [Value],
  value: Value,
  truth: Value,
) {
  require 2 * values.count(each => is_accurate(scale, tolerance, each, truth)) > values.size

  claim if is_accurate(scale, tolerance, value, truth) {
    has_backing(scale, tolerance, values, value)
  }

  claim if is_far_off(scale, tolerance, value, truth) {
    not has_backing(scale, tolerance, values, value)
  }

  prove every each in values {
    if is_accurate(scale, tolerance, each, truth) {
      if scale.distance(value, each) <= tolerance {
        not is_far_off(scale, tolerance, value, truth)
      } else {
        not is_accurate(scale, tolerance, value, truth)
      }
    }
  } by {
    no_detour_is_shorter(scale, value, each, truth)
  }
}
