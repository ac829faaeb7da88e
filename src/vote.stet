// Compares the latest values of a measurement's sensors.
import ./value { Distance, Scale, Value }

pub type Verdict =
  | agreed     // more than half of the values, counting this one, are within the tolerance of it
  | outvoted   // that isn't true of this value, but is of another
  | disputed   // it isn't true of any
  | unchecked  // there's nothing to compare it with

pub type Vote { scale: Scale, tolerance: Distance, values: List<Value>, has_majority: Bool }

pub fn Vote.new(scale: Scale, tolerance: Distance, take values: List<Value>) -> Vote {
  has_majority = values.any(value => is_backed(scale, tolerance, values, value))
  Vote { scale, tolerance, values, has_majority }
}

// `value` is one of the vote's own.
pub fn Vote.verdict(self, value: Value) -> Verdict {
  if @values.size < 2 { return :unchecked }
  if is_backed(@scale, @tolerance, @values, value) { return :agreed }
  if @has_majority { :outvoted } else { :disputed }
}

fn is_backed(scale: Scale, tolerance: Distance, values: [Value], value: Value) -> Bool {
  values.count(other => scale.distance(value, other) <= tolerance) > values.size / 2
}
