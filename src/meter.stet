// Follows one table through a changing level.
//
// A meter only changes when the level moves to a step with another duration, or a new table counts
// it differently. It then settles the usage so far, and works out when it will trip. So samples in
// between can't move that time.

part proofs/meter

import ./curve { Curve }
import ./ends { beginning, max_micros }
import ./share { Share, after_in_parts, same_after, same_are_whole_together, same_is_transitive }
import ./usage { Usage }

pub type Meter {
  // How long the present level is permitted, or none while the table is recovering.
  pub readonly permitted: Duration?,
  // When that last changed, and the usage at that time.
  pub readonly since: Duration,
  pub readonly usage: Usage,
  // When the table tripped, or else when it will if the level holds.
  pub readonly trip_time: Duration?,
}
  claim if @permitted is some(permitted) { permitted >= 0s }
  claim if @permitted is some(permitted) { is_by(@trip_time, @since.micros() + permitted.micros()) }
  // Unless it had tripped already, it trips at the first microsecond that leaves no tolerance.
  claim @has_tripped(@since) or every time: Duration {
    @has_tripped(time) == is_exhausted(@usage, @permitted, @since, time)
  }

// Whether a trip comes by a deadline in microseconds, unless that's later than any Duration.
pub spec fn is_by(trip_time: Duration?, deadline: Int) -> Bool {
  deadline > max_micros or trip_time is some(time) and time.micros() <= deadline
}

pub fn Meter.fresh() -> Meter {
  Meter { permitted: none, since: beginning, usage: Usage.fresh(), trip_time: none }
}

pub fn Meter.has_tripped(self, now: Duration) -> Bool { @trip_time is some(time) and time <= now }

// What `used` comes to, by the spec, if the present level holds from `start` to `end`.
pub spec fn Meter.carried(
  self,
  curve: Curve,
  used: Share,
  start: Duration,
  end: Duration,
) -> Share {
  used.after(end.micros() - start.micros(), @permitted, curve.recovery)
}

// What's used at `time`, if the level holds.
pub spec fn Meter.share_at(self, curve: Curve, time: Duration) -> Share {
  @carried(curve, @usage.share(), @since, time)
}

// From `now` on, the meter counts as one would that had used `used` by then.
pub spec fn Meter.counts_from(self, curve: Curve, now: Duration, used: Share) -> Bool {
  @since <= now and every time: Duration {
    if now <= time {
      @share_at(curve, time).is_same(@carried(curve, used, now, time))
    }
  }
}

pub spec fn Meter.is_exhausted_at(self, time: Duration) -> Bool {
  is_exhausted(@usage, @permitted, @since, time)
}

// What had happened to `before` by `now` stands, and this meter's own stay decides the rest.
pub spec fn Meter.trips_on_from(self, before: Meter, now: Duration) -> Bool {
  every time: Duration {
    @has_tripped(time)
      == (before.has_tripped(min(time, now)) or now <= time and @is_exhausted_at(time))
  }
}

pub fn Meter.usage_at(self, curve: Curve, now: Duration) -> Usage {
  claim result.share().is_same(@share_at(curve, now))

  // A difference of Durations would be clamped, and one of Ints is exact.
  elapsed = now.micros() - @since.micros()
  match @permitted {
    none => @usage.after(-curve.recovery.percent, curve.recovery.per.micros(), elapsed)
    some(permitted) if permitted == 0s => Usage.spent()
    some(permitted) => @usage.after(100, permitted.micros(), elapsed)
  }
}

// Returns the meter once it has been told that the level is `level` from `now` on.
pub fn Meter.observed(take self, curve: Curve, now: Duration, level: Int) -> Meter {
  claim result.permitted == curve.permitted(level)
  claim if @since <= now { result.counts_from(curve, now, @share_at(curve, now)) }
  claim if @since <= now { result.trips_on_from(self, now) }

  @rerated(curve, curve, now, level)
}

// The same, but `next` also takes the place of `curve` from `now` on. It's inline because a second
// call would make a steady sample a third slower.
pub inline fn Meter.rerated(
  take self,
  curve: Curve,
  next: Curve,
  now: Duration,
  level: Int,
) -> Meter {
  claim result.permitted == next.permitted(level)
  claim if @since <= now { result.counts_from(next, now, @share_at(curve, now)) }
  claim if @since <= now { result.trips_on_from(self, now) }

  permitted = next.permitted(level)
  if permitted == @permitted and next.recovery == curve.recovery {
    proof if @since <= now { counts_on(self, next, now) }
    return self
  }

  tripped_at = if @has_tripped(now) { @trip_time } else { none }
  meter = @new_stay(curve, now, permitted, tripped_at)
  proof counts_anew(meter, next, @share_at(curve, now))
  meter
}

// Returns the meter with its trip forgotten and its usage kept.
pub fn Meter.rearmed(self, curve: Curve, now: Duration) -> Meter {
  claim result.permitted == @permitted and result.since == now
  claim if @since <= now {
    every time: Duration {
      if now <= time { result.share_at(curve, time).is_same(@share_at(curve, time)) }
    }
  }

  claim every time: Duration {
    result.has_tripped(time) == (now <= time and result.is_exhausted_at(time))
  }

  meter = @new_stay(curve, now, @permitted, tripped_at: none)
  proof if @since <= now { counts_alike(self, meter, curve) }
  meter
}

// Counts the time up to `now` by `curve`, and starts a stay that's permitted for `permitted`. The
// trip time is worked out again, unless there's a trip that stands.
inline fn Meter.new_stay(
  self,
  curve: Curve,
  now: Duration,
  permitted: Duration?,
  tripped_at: Duration?,
) -> Meter {
  require if permitted is some(duration) { duration >= 0s }
  proved require if tripped_at is some(time) { time <= now }

  usage = @usage_at(curve, now)
  Meter { permitted, since: now, usage, trip_time: tripped_at else forecast(usage, permitted, now) }
}

// Returns none if the level is safe, or if the trip is later than any Duration, where no sample can
// reach it.
fn forecast(usage: Usage, permitted: Duration?, now: Duration) -> Duration? {
  require if permitted is some(duration) { duration >= 0s }
  claim every time: Duration {
    (result is some(trip) and trip <= time) == is_exhausted(usage, permitted, now, time)
  }

  Duration.checked_from_micros(now.micros() + usage.time_left((try permitted).micros()))
}

// Whether a level that has held from `since` is an overload that has left no tolerance by `time`.
spec fn is_exhausted(usage: Usage, permitted: Duration?, since: Duration, time: Duration) -> Bool {
  since <= time
    and permitted is some(limit)
    and usage.share().after_overload(time.micros() - since.micros(), limit).is_whole()
}
