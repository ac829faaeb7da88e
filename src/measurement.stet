// The operator's config file, which lists the measurements.
import json { Json }
import settings
import ./name { Name }
import ./value { Distance, Scale, Value }

// How many sensors one measurement holds.
pub const max_sensors = 32

type Milliseconds = Int where 1 <= it <= 86_400_000

// One report can add two lines for every sensor, and even the shortest backlog has to hold those.
pub type Backlog = Int where 128 <= it <= 16_384

pub data Measurement is Json {
  name: Name,
  scale: Scale,
  tolerance: Distance,  // how far apart two values may be, and still agree
  movement: Distance,   // a value has moved once it has changed by more than this
  freeze_after_ms: Milliseconds = 5000,
  stray_after_ms: Milliseconds = 2000,
  probation_ms: Milliseconds = 10_000,
  backlog: Backlog = 4096,  // how many lines may wait to be sent to a subscriber

  // What's added to each sensor's values. It's frozen because each report copies its measurement.
  offsets: Frozen<Map<Name, Value>> = Frozen.of(Map()),
}

// Returns none if the sensor's offset takes the value out of range.
pub fn Measurement.corrected(self, sensor: Str, value: Value) -> Value? {
  offset = @offsets.get(sensor) else return value
  @scale.shift(value, offset)
}

pub fn Measurement.freeze_after(self) -> Duration { Duration.from_ms(@freeze_after_ms) }

pub fn Measurement.stray_after(self) -> Duration { Duration.from_ms(@stray_after_ms) }

pub fn Measurement.probation(self) -> Duration { Duration.from_ms(@probation_ms) }

data Config is Json { measurements: List<Measurement> }

pub fn load_all(file: Path) -> List<Measurement> {
  Config { measurements } = settings.json_file<Config>(file)
  if measurements.is_empty() {
    fail settings.invalid("--config", "it lists no measurements")
  }

  var names = Set<Text>()
  for measurement in measurements {
    if not names.add(measurement.name) {
      fail settings.invalid("--config", "it lists {measurement.name} twice")
    }
  }

  measurements
}
