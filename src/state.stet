// The state that publishers and subscribers share.
import shared_state { SharedState, Table, Visitor }
import ./measurement { Measurement }

pub shared port Shared = SharedState<State>

pub type State { measurements: Table<Text, Measurement> = Table() }

fn State.visit_tables(edit self, edit visitor: Visitor) { @measurements.visit(edit visitor) }

pub fn new(measurements: [Measurement]) -> SharedState<State> {
  var state = State {}
  for measurement in measurements { state.measurements.put(measurement.name, measurement) }
  shared_state.new(state, State.visit_tables)
}

pub fn State.has_measurement(self, name: Str) -> Bool { @measurements.has(name) }
