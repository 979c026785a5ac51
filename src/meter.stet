// Follows one table through a changing level.
//
// A meter only changes when the level moves to a step with another duration. It then settles the
// usage so far, and works out when it will trip. So samples in between can't move that time.

import ./curve { Curve }
import ./usage { Usage }

// No sample can be earlier than this.
pub const beginning = Duration.from_seconds(Int.min_value())

pub type Meter {
  // How long the present level is permitted, or none while the table is recovering.
  pub readonly permitted: Duration?,
  // When that last changed, and the usage at that time.
  pub readonly since: Duration,
  pub readonly usage: Usage,
  // When the table tripped, or else when it will if the level holds.
  pub readonly trip_time: Duration?,
}
  claim if @permitted is some(permitted) { permitted >= 0s }
  claim if @permitted is some(permitted) { is_by(@trip_time, @since.micros() + permitted.micros()) }

// Whether a trip comes by a deadline in microseconds, unless that's later than any Duration.
pub spec fn is_by(trip_time: Duration?, deadline: Int) -> Bool {
  deadline > 1 << 60 or trip_time is some(time) and time.micros() <= deadline
}

pub fn Meter.fresh() -> Meter {
  Meter { permitted: none, since: beginning, usage: Usage.fresh(), trip_time: none }
}

pub fn Meter.has_tripped(self, now: Duration) -> Bool { @trip_time is some(time) and time <= now }

pub fn Meter.usage_at(self, curve: Curve, now: Duration) -> Usage {
  // A difference of Durations would be clamped, and one of Ints is exact.
  elapsed = now.micros() - @since.micros()
  match @permitted {
    none => @usage.changed(-curve.recovery.percent, curve.recovery.per.micros(), elapsed)
    some(permitted) if permitted == 0s => Usage.spent()
    some(permitted) => @usage.changed(100, permitted.micros(), elapsed)
  }
}

// Returns the meter once it has been told that the level is `level` from `now` on.
pub fn Meter.observed(take self, curve: Curve, now: Duration, level: Int) -> Meter {
  permitted = curve.permitted(level)
  if permitted == @permitted { return self }

  usage = @usage_at(curve, now)
  trip_time = if @has_tripped(now) { @trip_time } else { forecast(usage, permitted, now) }
  Meter { permitted, since: now, usage, trip_time }
}

// Returns the meter with its trip forgotten and its usage kept.
pub fn Meter.rearmed(self, curve: Curve, now: Duration) -> Meter {
  usage = @usage_at(curve, now)
  Meter { permitted: @permitted, since: now, usage, trip_time: forecast(usage, @permitted, now) }
}

// Returns none if the level is safe, or if the trip is later than any Duration, where no sample can
// reach it.
fn forecast(usage: Usage, permitted: Duration?, now: Duration) -> Duration? {
  require if permitted is some(duration) { duration >= 0s }

  Duration.checked_from_micros(now.micros() + usage.time_left((try permitted).micros()))
}
