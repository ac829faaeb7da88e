// What has been heard from one sensor: its latest report, and how its value has moved.
import ./measurement { Measurement }
import ./motion { Motion, Stillness }
import ./report { Rank, Report }
import ./value { Value }

// A sensor is silent once it has been quiet for more than this many of its promised intervals.
const intervals_until_silent = 3

pub type Heard {
  pub readonly first_at: MonotonicTime,  // breaks a tie between equal ranks
  pub readonly at: MonotonicTime,
  pub readonly rank: Rank,
  pub readonly interval: Duration,
  pub readonly sequence: u64,
  pub readonly value: Value,
  pub readonly motion: Motion,
}

pub fn Heard.new(report: Report, now: MonotonicTime) -> Heard {
  claim result.is_of(report, now) and result.motion.is_new(report.value, now)

  Heard {
    first_at: now,
    at: now,
    rank: report.rank,
    interval: report.interval,
    sequence: report.sequence,
    value: report.value,
    motion: Motion(report.value, now),
  }
}

pub fn Heard.add(
  edit self,
  measurement: Measurement,
  report: Report,
  is_witness: Bool,
  now: MonotonicTime,
) {
  @motion.observe(measurement, @value, report.value, is_witness, now)
  @at = now
  @rank = report.rank
  @interval = report.interval
  @sequence = report.sequence
  @value = report.value
}

pub fn Heard.is_silent(self, now: MonotonicTime) -> Bool {
  now - @at > @interval * intervals_until_silent
}

pub fn Heard.stillness(self) -> Stillness { Stillness { from: @motion.still_from, until: @at } }

// Counts stillness and movement only from `now`, or if the sensor is silent, from its next report.
pub fn Heard.restart_motion(edit self, now: MonotonicTime) {
  @motion.restart(if @is_silent(now) { none } else { @value }, now)
}

// Whether the latest is this report, which came at `now`.
pub spec fn Heard.is_of(self, report: Report, now: MonotonicTime) -> Bool {
  (@rank, @interval, @sequence, @value, @at)
    == (report.rank, report.interval, report.sequence, report.value, now)
}

pub spec fn Heard.differs_only_in_motion(self, other: Heard) -> Bool {
  self == Heard { ..other, motion: @motion }
}
