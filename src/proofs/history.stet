// A meter that follows a run of spells still does after a sample, a change or a rearm.

part of history

// The meter takes up the next spell, whether a sample or a change began it.
proof fn follows_spell(
  before: Meter,
  after: Meter,
  curve: Curve,
  spells: [Spell],
  armed: Int,
  next: Spell,
) {
  require follows(before, curve, spells, armed), armed <= spells.size
  require if spells.last() is some(last) { last.at <= next.at }
  require after.permitted == next.permitted()
  require after.counts_from(next.curve, next.at, before.share_at(curve, next.at))
  require after.trips_on_from(before, next.at)
  claim follows(after, next.curve, spells + [next], armed)

  longer = spells + [next]
  unfold follows(before, curve, spells, armed)
  used = before.share_at(curve, next.at)
  prove every time: Duration {
    if next.at <= time {
      after.share_at(next.curve, time).is_same(used_at(longer, time))
    }
  } by {
    stays_right(after, next.curve, next.at, used, used_at(spells, next.at), time)
  }

  prove every time: Duration { after.has_tripped(time) == has_run_out(longer, armed, time) }
}

pub proof fn follows_sample(before: Meter, after: Meter, spells: [Spell], armed: Int, next: Spell) {
  require follows(before, next.curve, spells, armed), armed <= spells.size
  require if spells.last() is some(last) { last.at <= next.at }
  require before.observed(next.curve, next.at, next.level) returns _
  require identical(after, before.observed(next.curve, next.at, next.level))
  claim follows(after, next.curve, spells + [next], armed)

  follows_spell(before, after, next.curve, spells, armed, next)
}

pub proof fn follows_change(
  before: Meter,
  after: Meter,
  curve: Curve,
  spells: [Spell],
  armed: Int,
  next: Spell,
) {
  require follows(before, curve, spells, armed), armed <= spells.size
  require spells.last() is some(last) and last.at <= next.at
  require before.rerated(curve, next.curve, next.at, next.level) returns _
  require identical(after, before.rerated(curve, next.curve, next.at, next.level))
  claim follows(after, next.curve, spells + [next], armed)

  follows_spell(before, after, curve, spells, armed, next)
}

pub proof fn follows_rearm(
  before: Meter,
  after: Meter,
  curve: Curve,
  spells: [Spell],
  armed: Int,
  now: Duration,
) {
  require follows(before, curve, spells, armed), spells.last() is some(last) and last.at == now
  require before.rearmed(curve, now) returns _
  require identical(after, before.rearmed(curve, now))
  claim follows(after, curve, spells, spells.size - 1)

  prove every time: Duration {
    if now <= time { after.share_at(curve, time).is_same(used_at(spells, time)) }
  } by {
    same_is_transitive(
      after.share_at(curve, time),
      before.share_at(curve, time),
      used_at(spells, time),
    )
  }

  prove every time: Duration {
    after.has_tripped(time) == has_run_out(spells, spells.size - 1, time)
  } by {
    if now <= time {
      same_are_whole_together(after.share_at(curve, time), used_at(spells, time))
    }
  }
}
