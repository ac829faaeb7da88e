// What the broker knows about one sensor.
import ./name { Name }
import ./report { Rank, Report }
import ./value { Value }

pub type Sensor {
  pub readonly name: Name,
  pub readonly rank: Rank,
  pub readonly value: Value,
  sequence: u64,
}

pub fn Sensor.new(report: Report) -> Sensor {
  Sensor { name: report.sensor, rank: report.rank, value: report.value, sequence: report.sequence }
}

// UDP can repeat a datagram, or deliver it after a later one.
pub fn Sensor.has_passed(self, report: Report) -> Bool { report.sequence <= @sequence }

pub fn Sensor.hear(edit self, report: Report) {
  @rank = report.rank
  @value = report.value
  @sequence = report.sequence
}
