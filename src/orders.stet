// What the operator can tell the broker to do with a measurement's sensors.

// A sensor is named by the operator's own word, which may be no sensor's name.
pub type Order = exclude(sensor: Text) | restore(sensor: Text) | prefer(sensor: Text?)

pub data UnknownSensor {}

pub fn Order.sensor(self) -> Str? {
  match self {
    :exclude(name) | :restore(name) | :prefer(some(name)) => name
    :prefer(none) => none
  }
}
