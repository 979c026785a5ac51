// A meter that follows a run of samples still does after one more, or after it's rearmed.

part of history

// A meter that counts on from the right usage is right at every later time.
proof fn stays_right(
  meter: Meter,
  curve: Curve,
  now: Duration,
  used: Share,
  right: Share,
  time: Duration,
) {
  require meter.counts_from(curve, now, used), used.is_same(right), now <= time
  claim meter.share_at(curve, time).is_same(meter.carried(curve, right, now, time))

  same_after(used, right, time.micros() - now.micros(), meter.permitted, curve.recovery)
  same_is_transitive(
    meter.share_at(curve, time),
    meter.carried(curve, used, now, time),
    meter.carried(curve, right, now, time),
  )
}

pub proof fn follows_sample(
  before: Meter,
  after: Meter,
  curve: Curve,
  samples: [Sample],
  armed: Int,
  next: Sample,
) {
  require follows(before, curve, samples, armed), armed <= samples.size
  require if samples.last() is some(last) { last.at <= next.at }
  require before.observed(curve, next.at, next.level) returns _
  require identical(after, before.observed(curve, next.at, next.level))
  claim follows(after, curve, samples + [next], armed)

  longer = samples + [next]
  unfold follows(before, curve, samples, armed)
  used = before.share_at(curve, next.at)
  prove used.is_same(used_at(curve, samples, next.at))
  prove every time: Duration {
    if next.at <= time {
      after.share_at(curve, time).is_same(used_at(curve, longer, time))
    }
  } by {
    stays_right(after, curve, next.at, used, used_at(curve, samples, next.at), time)
  }

  prove every time: Duration {
    after.has_tripped(time) == has_run_out(curve, longer, armed, time)
  } by {
    if next.at <= time {
      same_are_whole_together(after.share_at(curve, time), used_at(curve, longer, time))
    }
  }
}

pub proof fn follows_rearm(
  before: Meter,
  after: Meter,
  curve: Curve,
  samples: [Sample],
  armed: Int,
  now: Duration,
) {
  require follows(before, curve, samples, armed), samples.last() is some(last) and last.at == now
  require before.rearmed(curve, now) returns _
  require identical(after, before.rearmed(curve, now))
  claim follows(after, curve, samples, samples.size - 1)

  prove every time: Duration {
    if now <= time {
      after.share_at(curve, time).is_same(used_at(curve, samples, time))
    }
  } by {
    same_is_transitive(
      after.share_at(curve, time),
      before.share_at(curve, time),
      used_at(curve, samples, time),
    )
  }

  prove every time: Duration {
    after.has_tripped(time) == has_run_out(curve, samples, samples.size - 1, time)
  } by {
    if now <= time {
      same_are_whole_together(after.share_at(curve, time), used_at(curve, samples, time))
    }
  }
}
