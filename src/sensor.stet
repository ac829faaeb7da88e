// What the broker knows about one sensor, and the rules for setting it aside and taking it back.
import ./heard { Heard }
import ./measurement { Measurement }
import ./name { Name }
import ./report { Report }
import ./value { Distance }
import ./vote { Verdict }

pub type Standing = trusted | probation | silent | frozen | stray | excluded

pub type Status = (Standing, Verdict)

pub type Sensor {
  pub readonly name: Name,
  pub readonly heard: Heard?,  // none while it's known only from a saved exclusion
  pub readonly standing: Standing,
  pub readonly verdict: Verdict = :unchecked,
  pub readonly verdict_since: MonotonicTime,
  pub readonly shown_verdict: Verdict = :unchecked,  // only for displays, since it may be a warning

  // Since when most of its witnesses have been moving, which times a freeze.
  pub readonly witnesses_moving_since: MonotonicTime? = none,
  pub readonly probation_served: Duration = 0s,  // as of `judged_at`
  pub readonly judged_at: MonotonicTime,
  pub readonly announced: Status? = none,  // what displays were last told
  pub readonly doubt: Duration = 0s,       // grows while it's outvoted, and shrinks while it isn't

  // These outlast a silence, which would otherwise be a way to be forgiven.
  pub readonly is_frozen: Bool = false,
  pub readonly is_stray: Bool = false,
  pub readonly is_excluded: Bool = false,
  pub readonly was_stray: ProofOnly<Bool> = proof_only(false),  // as it went into the latest vote
}
  claim @heard is not none or @standing is :excluded | :silent
  claim @verdict_since <= @judged_at
  claim every method except [hear, restore] { @heard == old @heard }
  claim every method except [time_witnesses] {
    @witnesses_moving_since == old @witnesses_moving_since
  }
  claim every method except [exclude, restore] { @is_excluded == old @is_excluded }
  claim every method except [judge] {
    @standing == old @standing and @probation_served == old @probation_served
  }

pub fn Sensor.new(report: Report, now: MonotonicTime, is_trusted: Bool) -> Sensor {
  claim not result.is_frozen and not result.is_stray and result.heard == Heard(report, now)

  Sensor {
    name: report.sensor,
    heard: Heard(report, now),
    standing: if is_trusted { :trusted } else { :probation },
    verdict_since: now,
    judged_at: now,
  }
}

pub fn Sensor.excluded_from_start(name: Name) -> Sensor {
  start = MonotonicTime.distant_past()
  Sensor {
    name,
    heard: none,
    standing: :excluded,
    verdict_since: start,
    judged_at: start,
    is_excluded: true,
  }
}

pub fn Sensor.is_silent(self, now: MonotonicTime) -> Bool {
  heard = @heard else return true
  heard.is_silent(now)
}

// Whether it's reporting, and in service.
pub fn Sensor.is_present(self, now: MonotonicTime) -> Bool {
  not @is_silent(now) and not @is_excluded
}

pub fn Sensor.may_be_forgotten(self, now: MonotonicTime) -> Bool {
  @is_silent(now) and not @is_excluded
}

// UDP can repeat a datagram, or deliver it after a later one. But a sensor that has restarted
// counts from the beginning again, so any number will do after a silence.
pub fn Sensor.is_stale(self, report: Report, now: MonotonicTime) -> Bool {
  @heard is some(heard) and report.sequence <= heard.sequence and not heard.is_silent(now)
}

pub fn Sensor.hear(edit self, measurement: Measurement, report: Report, now: MonotonicTime) {
  claim @follows(old self, measurement, report, now)

  edit heard = @heard else {
    @heard = Heard(report, now)
    return
  }

  if measurement.scale.distance(report.value, heard.value) > 0 { @is_frozen = false }
  heard.add(measurement, report, is_witness: not (@is_frozen or @is_stray or @is_excluded), now)
}

// A sensor that's stray or on probation still votes. If it didn't, a wrong source could never be
// outvoted once the good sensors had each had a fault.
pub fn Sensor.votes(self, now: MonotonicTime) -> Bool { @is_present(now) and not @is_frozen }

// Only such a sensor takes part in a recount, or is a witness to a freeze.
pub fn Sensor.has_no_fault(self, now: MonotonicTime) -> Bool { @votes(now) and not @is_stray }

pub fn Sensor.mark_frozen(edit self) { @is_frozen = true }

pub fn Sensor.time_witnesses(edit self, are_most_moving: Bool, now: MonotonicTime) {
  @witnesses_moving_since = if are_most_moving { @witnesses_moving_since else now } else { none }
}

pub fn Sensor.exclude(edit self) { @is_excluded = true }

// Its standing is left for the next review, which starts the probation as it does after any fault.
pub fn Sensor.restore(edit self, now: MonotonicTime) {
  claim @has_same_report(old self)
  claim if (old self).can_be_restored() { @has_clean_slate(now) } else { identical(self, old self) }

  if not (@is_excluded or @is_frozen or @is_stray) { return }
  @is_excluded = false
  @is_frozen = false
  @is_stray = false
  if edit @heard is some(heard) { heard.restart_motion(now) }
  @verdict = :unchecked
  @doubt = 0s
}

pub spec fn Sensor.can_be_restored(self) -> Bool { @is_excluded or @is_frozen or @is_stray }

// Whether no earlier fault, stillness, movement or time outvoted is held against it.
pub spec fn Sensor.has_clean_slate(self, now: MonotonicTime) -> Bool {
  not @can_be_restored()
    and @doubt == 0s
    and if @heard is some(heard) {
      heard.motion.is_restarted(if @is_overdue(now) { none } else { heard.value }, now)
    }
}

pub spec fn Sensor.is_overdue(self, now: MonotonicTime) -> Bool {
  heard = @heard else return true
  now - heard.at > heard.interval * 3
}

pub spec fn Sensor.is_live(self, now: MonotonicTime) -> Bool {
  not @is_overdue(now) and not @is_frozen and not @is_excluded
}

pub spec fn Sensor.has_heard(self, report: Report, now: MonotonicTime) -> Bool {
  @name == report.sensor and @heard is some(heard) and heard.is_of(report, now)
}

// Whether both have a value, and those are further apart than `limit`.
pub spec fn Sensor.is_further_than(
  self,
  limit: Distance,
  other: Sensor,
  measurement: Measurement,
) -> Bool {
  @heard is some(own)
    and other.heard is some(its)
    and measurement.scale.distance(own.value, its.value) > limit
}

// Whether this is `before` with one more report. Only a new value ends a freeze, and a report
// that's made while it's stray, frozen or excluded never helps to freeze another sensor.
pub spec fn Sensor.follows(
  self,
  before: Sensor,
  measurement: Measurement,
  report: Report,
  now: MonotonicTime,
) -> Bool {
  heard = @heard else return false
  is_witness = not before.is_stray and not before.is_excluded and not @is_frozen
  has_due_motion = if before.heard is some(earlier) {
    heard.motion.follows(earlier.motion, measurement, earlier.value, heard.value, is_witness, now)
  } else {
    heard.motion.is_new(heard.value, now)
  }

  heard.is_of(report, now)
    and has_due_motion
    and @is_frozen == (before.is_frozen and not @is_further_than(0, before, measurement))
    and (@probation_served, @verdict_since, @judged_at)
      == (before.probation_served, before.verdict_since, before.judged_at)
    and (@standing, @verdict, @doubt, @is_stray, @is_excluded)
      == (before.standing, before.verdict, before.doubt, before.is_stray, before.is_excluded)
}

pub spec fn Sensor.has_same_report(self, other: Sensor) -> Bool {
  @name == other.name
    and if @heard is some(heard) {
      other.heard is some(its) and heard.differs_only_in_motion(its)
    } else {
      other.heard is none
    }
}

// Whether they're alike in all that reports and orders set, apart from faults.
pub spec fn Sensor.has_same_input(self, other: Sensor) -> Bool {
  @name == other.name and @heard == other.heard and @is_excluded == other.is_excluded
}

// Whether they differ only in what displays are told.
pub spec fn Sensor.is_judged_like(self, other: Sensor) -> Bool {
  identical(self, Sensor { ..other, shown_verdict: @shown_verdict, announced: @announced })
}

pub spec fn Sensor.differs_only_in_freeze(self, other: Sensor) -> Bool {
  identical(self, Sensor { ..other, is_frozen: @is_frozen })
}

pub spec fn Sensor.differs_only_in_witness_time(self, other: Sensor) -> Bool {
  identical(self, Sensor { ..other, witnesses_moving_since: @witnesses_moving_since })
}

pub spec fn Sensor.is_faultless(self, now: MonotonicTime) -> Bool {
  @is_live(now) and not @is_stray
}

// Whether its doubt has followed the verdict that it had since `before` was judged. It's found
// stray when that has reached `stray_after_ms` and it's still outvoted, once it and the majority
// have each reported since that verdict began. It stays so until it agrees with a majority.
pub spec fn Sensor.is_weighed(
  self,
  before: Sensor,
  measurement: Measurement,
  has_majority_reported: Bool,
  now: MonotonicTime,
) -> Bool {
  elapsed = now - before.judged_at
  due_doubt = if before.is_stray and @verdict is :agreed {
    0s
  } else if before.verdict is :outvoted {
    before.doubt + elapsed
  } else {
    max(before.doubt - elapsed, 0s)
  }

  @judged_at == now
    and @was_stray == before.is_stray
    and @verdict_since == (if @verdict == before.verdict { before.verdict_since } else { now })
    and @doubt == due_doubt
    and @is_stray
      == if before.is_stray {
        @verdict is not :agreed
      } else {
        @doubt >= Duration.from_ms(measurement.stray_after_ms)
          and @verdict is :outvoted
          and @heard is some(heard)
          and heard.at >= @verdict_since
          and has_majority_reported
      }
}

pub spec fn Sensor.serves_probation(
  self,
  before: Sensor,
  measurement: Measurement,
  has_trusted: Bool,
  now: MonotonicTime,
) -> Bool {
  if not @is_faultless(now) { return true }
  if before.standing is :trusted { return @standing is :trusted }
  if before.standing is not :probation
      or (has_trusted and (before.verdict is :outvoted or @verdict is :outvoted | :disputed)) {
    return @standing is :probation and @probation_served == 0s
  }

  newly_served = if before.verdict is :outvoted { 0s } else { now - before.judged_at }
  is_over = @probation_served >= Duration.from_ms(measurement.probation_ms)
    and @heard?.at == now
    and @verdict is not :outvoted
  @probation_served == before.probation_served + newly_served
    and @standing == if is_over { :trusted } else { :probation }
}

// Whether its standing names its exclusion or else its gravest fault, if it has one.
pub spec fn Sensor.shows_its_fault(self, now: MonotonicTime) -> Bool {
  (@standing is :excluded) == @is_excluded
    and (@standing is :silent) == (not @is_excluded and @is_overdue(now))
    and (@standing is :frozen) == (not @is_excluded and not @is_overdue(now) and @is_frozen)
    and (@standing is :stray) == (@is_live(now) and @is_stray)
}

// `has_trusted` says whether any sensor that votes is trusted, and `majority_heard_at` is the time
// of the latest report from one that's agreed.
pub fn Sensor.judge(
  edit self,
  measurement: Measurement,
  verdict: Verdict,
  has_trusted: Bool,
  majority_heard_at: MonotonicTime?,
  now: MonotonicTime,
) {
  proved require now >= @judged_at

  claim @name == old @name and @verdict == verdict

  // A sensor with a fault is set aside at once, and one without keeps its trust.
  claim @shows_its_fault(now)
  claim @is_faultless(now) == (@standing is :trusted | :probation)
  claim if old @standing is :trusted and @is_faultless(now) { @standing is :trusted }

  claim @is_weighed(
    old self,
    measurement,
    majority_heard_at is some(at) and at > @verdict_since,
    now,
  )
  claim @serves_probation(old self, measurement, has_trusted, now)

  // The only way back is through a probation, which any fault starts again, and so does an outvoted
  // value once a sensor is trusted.
  claim if old @standing is not :trusted and @standing is :trusted {
    old @standing is :probation
      and verdict is not :outvoted
      and @heard?.at == now
      and @probation_served >= Duration.from_ms(measurement.probation_ms)
  }

  claim if @standing is :probation
      and (old @standing is not :probation or (verdict is :outvoted and has_trusted)) {
    @probation_served == 0s
  }

  claim @probation_served <= old @probation_served + (now - old @judged_at)
    or @probation_served == 0s

  // Rule 4: time spent outvoted never counts.
  claim if old @standing is :probation and old @verdict is :outvoted and @is_faultless(now) {
    @probation_served == 0s or @probation_served == old @probation_served
  }

  // One that has served it does come back, at a report that the majority agrees with.
  claim if old @standing is :probation
      and old @verdict is not :outvoted
      and @is_faultless(now)
      and verdict is :agreed
      and @heard?.at == now
      and old @probation_served + (now - old @judged_at)
        >= Duration.from_ms(measurement.probation_ms) {
    @standing is :trusted
  }

  was_outvoted = @verdict is :outvoted
  elapsed = now - @judged_at
  @weigh(verdict, measurement.stray_after(), majority_heard_at, now)

  // A dispute doesn't say who's wrong, but it's no time to take over from a trusted sensor. With
  // none trusted, good sensors that see each change at different times still have to get back.
  is_contradicted = has_trusted and (was_outvoted or verdict is :outvoted | :disputed)
  if @fault(now) is some(fault) {
    @standing = fault
  } else if @standing is :trusted {
    return
  } else if @standing is not :probation or is_contradicted {
    @standing = :probation
    @probation_served = 0s
  } else {
    if not was_outvoted { @probation_served += elapsed }

    // It takes a report to end a probation, or a slow sensor could serve one by saying nothing.
    has_served = @heard?.at == now and @probation_served >= measurement.probation()
    if has_served and verdict is not :outvoted { @standing = :trusted }
  }
}

// Sensors report at different times, so the first to see a sudden change is outvoted for a moment.
// Doubt has to build up before a sensor is stray, and one good reading doesn't wipe it out.
fn Sensor.weigh(
  edit self,
  verdict: Verdict,
  stray_after: Duration,
  majority_heard_at: MonotonicTime?,
  now: MonotonicTime,
) {
  proved require now >= @judged_at

  elapsed = now - @judged_at
  @doubt = if @verdict is :outvoted { @doubt + elapsed } else { max(@doubt - elapsed, 0s) }
  if verdict != @verdict { @verdict_since = now }
  @verdict = verdict
  @judged_at = now
  @was_stray = proof_only(@is_stray)
  if @is_stray and verdict is :agreed {
    @is_stray = false
    @doubt = 0s
  } else if @doubt >= stray_after and @is_outvoted_afresh(majority_heard_at) {
    @is_stray = true
  }
}

// The last value of a sensor that's slow or has died says nothing of a change that came after it.
// So both sides have to have reported since they began to differ.
fn Sensor.is_outvoted_afresh(self, majority_heard_at: MonotonicTime?) -> Bool {
  @verdict is :outvoted
    and @heard is some(heard)
    and heard.at >= @verdict_since
    and majority_heard_at is some(at)
    and at > @verdict_since
}

fn Sensor.fault(self, now: MonotonicTime) -> Standing? {
  if @is_excluded { return :excluded }
  if @is_silent(now) { return :silent }
  if @is_frozen { return :frozen }
  if @is_stray { :stray } else { none }
}

// Returns whether what displays should show for it has changed since the last call.
pub fn Sensor.take_news(edit self, has_warning: Bool) -> Bool {
  @shown_verdict = if has_warning { :disputed } else { @verdict }
  before = replace(edit @announced, (@standing, @shown_verdict))
  before != @announced
}
