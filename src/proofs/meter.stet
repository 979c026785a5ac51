// Why a meter goes on counting rightly, whether or not it settles its usage.

part of meter

proof fn counts_on(meter: Meter, curve: Curve, now: Duration) {
  require meter.since <= now
  claim meter.counts_from(curve, now, meter.share_at(curve, now))

  used = meter.share_at(curve, now)
  prove every time: Duration {
    if now <= time {
      meter.share_at(curve, time).is_same(meter.carried(curve, used, now, time))
    }
  } by {
    (first, second) = (now.micros() - meter.since.micros(), time.micros() - now.micros())
    after_in_parts(meter.usage.share(), first, second, meter.permitted, curve.recovery)
  }
}

proof fn counts_anew(meter: Meter, curve: Curve, used: Share) {
  require meter.usage.share().is_same(used)
  claim meter.counts_from(curve, meter.since, used)

  prove every time: Duration {
    meter.share_at(curve, time).is_same(meter.carried(curve, used, meter.since, time))
  } by {
    elapsed = time.micros() - meter.since.micros()
    same_after(meter.usage.share(), used, elapsed, meter.permitted, curve.recovery)
  }
}
