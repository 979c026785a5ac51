// What the spec says of one table after a whole run of samples and changes, and why a meter agrees
// with it. Only claims use this.

part proofs/history

import ./curve { Curve }
import ./meter { Meter, stays_right }
import ./share { Share, same_are_whole_together, same_is_transitive }

// From `at` until the next spell, the level is `level` and counts by `curve`. Each sample begins a
// spell, and so does each change of table, with the level of the one before.
pub data Spell { at: Duration, level: Int, curve: Curve }

pub spec fn Spell.permitted(self) -> Duration? { @curve.permitted(@level) }

// What's used at `time`, if the last spell holds until then.
pub spec fn used_at(spells: [Spell], time: Duration) -> Share {
  last = spells.last() else return Share.nothing()
  used_at(spells[..spells.size - 1], last.at)
    .after(time.micros() - last.at.micros(), last.permitted(), last.curve.recovery)
}

// Whether there has been an instant, up to `time`, when the table was overloaded and had used all
// of its tolerance. Only the spells from position `armed` on count, since a rearm forgets the
// others.
pub spec fn has_run_out(spells: [Spell], armed: Int, time: Duration) -> Bool {
  last = spells.last() else return false
  armed < spells.size
    and (has_run_out(spells[..spells.size - 1], armed, min(time, last.at))
      or last.at <= time and last.permitted() is not none and used_at(spells, time).is_whole())
}

// The meter, which now counts by `curve`, has the usage and trip time that these spells call for.
pub spec fn follows(meter: Meter, curve: Curve, spells: [Spell], armed: Int) -> Bool {
  opaque

  last = spells.last() else return identical(meter, Meter.fresh())
  meter.since <= last.at
    and identical(last.curve, curve)
    and meter.permitted == last.permitted()
    and (every time: Duration {
      if last.at <= time { meter.share_at(curve, time).is_same(used_at(spells, time)) }
    })
    and every time: Duration { meter.has_tripped(time) == has_run_out(spells, armed, time) }
}
