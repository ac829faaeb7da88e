// What the operator can tell the broker to do with a measurement's sensors.
import json { Json }
import ./measurement { max_sensors }
import ./name { Name }

// A sensor is named by the operator's own word, which may be no sensor's name.
pub type Order = exclude(sensor: Text) | restore(sensor: Text) | prefer(sensor: Text?)

// What a measurement's orders leave in force, which outlasts a restart.
pub data Orders is Json { excluded: Excluded = Set(), preferred: Name? = none }

type Excluded = Set<Name> where it.size <= max_sensors

pub data UnknownSensor {}

pub fn Order.sensor(self) -> Str? {
  match self {
    :exclude(name) | :restore(name) | :prefer(some(name)) => name
    :prefer(none) => none
  }
}
