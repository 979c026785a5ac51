// Why a meter goes on counting rightly, whether or not it settles its usage.

part of meter

pub proof fn counts_on(meter: Meter, curve: Curve, now: Duration) {
  require meter.since <= now
  claim meter.counts_from(curve, now, meter.share_at(curve, now))

  used = meter.share_at(curve, now)
  prove every time: Duration {
    if now <= time {
      meter.share_at(curve, time).is_same(meter.carried(curve, used, now, time))
    }
  } by {
    (first, second) = (now.micros() - meter.since.micros(), time.micros() - now.micros())
    after_in_parts(meter.usage.share(), first, second, meter.permitted, curve.recovery)
  }
}

proof fn counts_anew(meter: Meter, curve: Curve, used: Share) {
  require meter.usage.share().is_same(used)
  claim meter.counts_from(curve, meter.since, used)

  prove every time: Duration {
    meter.share_at(curve, time).is_same(meter.carried(curve, used, meter.since, time))
  } by {
    elapsed = time.micros() - meter.since.micros()
    same_after(meter.usage.share(), used, elapsed, meter.permitted, curve.recovery)
  }
}

// A meter that counts on from the right usage has the right usage later, and runs out on time.
pub proof fn stays_right(
  meter: Meter,
  curve: Curve,
  now: Duration,
  used: Share,
  right: Share,
  time: Duration,
) {
  require meter.counts_from(curve, now, used), used.is_same(right), now <= time

  spec expected = meter.carried(curve, right, now, time)
  claim meter.share_at(curve, time).is_same(expected)
  claim meter.is_exhausted_at(time) == (meter.permitted is not none and expected.is_whole())

  same_after(used, right, time.micros() - now.micros(), meter.permitted, curve.recovery)
  same_is_transitive(meter.share_at(curve, time), meter.carried(curve, used, now, time), expected)
  same_are_whole_together(meter.share_at(curve, time), expected)
}

// No time has passed yet at `now`, so only a step of 0s has used any more by then.
pub proof fn starts_from(meter: Meter, curve: Curve, now: Duration, used: Share) {
  require meter.counts_from(curve, now, used), 0 <= used.top <= used.bottom

  spec share = meter.share_at(curve, now)
  claim if meter.permitted == 0s { share.is_whole() } else { share.is_same(used) }
  claim share.is_at_least(used)

  carried = meter.carried(curve, used, now, now)
  if meter.permitted != 0s { same_is_transitive(share, carried, used) }
}

// Settling the usage partway through a stay changes nothing that comes after.
proof fn counts_alike(before: Meter, after: Meter, curve: Curve) {
  require before.since <= after.since, before.permitted == after.permitted
  require after.usage.share().is_same(before.share_at(curve, after.since))
  claim every time: Duration {
    if after.since <= time {
      after.share_at(curve, time).is_same(before.share_at(curve, time))
    }
  } by {
    used = before.share_at(curve, after.since)
    counts_on(before, curve, after.since)
    counts_anew(after, curve, used)
    carried = before.carried(curve, used, after.since, time)
    same_is_transitive(after.share_at(curve, time), carried, before.share_at(curve, time))
  }
}
