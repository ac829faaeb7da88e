// What the broker knows about one sensor, and the rules for setting it aside and taking it back.
import ./name { Name }
import ./report { Rank, Report }
import ./value { Value }

// A sensor is silent once it has been quiet for more than this many of its promised intervals.
const intervals_until_silent = 3

pub type Standing = trusted | probation | silent

pub type Sensor {
  pub readonly name: Name,
  pub readonly rank: Rank,
  pub readonly value: Value,
  pub readonly standing: Standing,
  pub readonly heard_at: MonotonicTime,
  interval: Duration,
  sequence: u64,
  probation_began: MonotonicTime,
}

pub fn Sensor.new(report: Report, now: MonotonicTime, is_trusted: Bool) -> Sensor {
  Sensor {
    name: report.sensor,
    rank: report.rank,
    value: report.value,
    standing: if is_trusted { :trusted } else { :probation },
    heard_at: now,
    interval: report.interval,
    sequence: report.sequence,
    probation_began: now,
  }
}

pub fn Sensor.is_silent(self, now: MonotonicTime) -> Bool {
  now - @heard_at > @interval * intervals_until_silent
}

// UDP can repeat a datagram, or deliver it after a later one. But a sensor that has restarted
// counts from the beginning again, so any number will do after a silence.
pub fn Sensor.has_passed(self, report: Report, now: MonotonicTime) -> Bool {
  report.sequence <= @sequence and not @is_silent(now)
}

pub fn Sensor.hear(edit self, report: Report, now: MonotonicTime) {
  @rank = report.rank
  @value = report.value
  @heard_at = now
  @interval = report.interval
  @sequence = report.sequence
}

pub fn Sensor.update_standing(edit self, now: MonotonicTime, probation: Duration) {
  if @is_silent(now) {
    @standing = :silent
    return
  }

  match @standing {
    :trusted => {}
    :silent => {
      @standing = :probation
      @probation_began = now
    }
    // It takes a report to end a probation, or a slow sensor could serve one by saying nothing.
    :probation => if @heard_at - @probation_began >= probation { @standing = :trusted }
  }
}
