// Finds the steady levels at which a backup would act before its primary.

import ./curve { Curve }

// A range of steady levels at which a backup would act too soon, if both tables start fresh.
pub data Conflict {
  // The positions of the two tables in the list that you gave.
  primary: Size,
  backup: Size,
  // The range includes both ends. If `highest` is none, it has no upper end.
  lowest: Int,
  highest: Int?,
  // How long each table takes throughout the range. The primary's is none if it never acts there.
  primary_after: Duration?,
  backup_after: Duration,
}

pub Conflict is Shown {
  fn text(self) -> Text {
    upper = if @highest is some(level) { "to {level}" } else { "and above" }
    other = if @primary_after is some(time) { "acts after {time}" } else { "never acts" }
    "at {@lowest} {upper}, backup {@backup} acts after {@backup_after} and primary {@primary} {other}"
  }
}

pub fn Conflict.covers(self, level: Int) -> Bool {
  @lowest <= level and (@highest is not some(highest) or level <= highest)
}

// The backup trips at this level, and the primary doesn't trip at least `margin` sooner.
pub spec fn is_out_of_order(primary: Duration?, backup: Duration?, margin: Duration) -> Bool {
  backup is some(late)
    and not (primary is some(early) and late.micros() - early.micros() >= margin.micros())
}

// The range includes both of its ends, and both durations hold at every level in it.
pub spec fn is_true_conflict(conflict: Conflict, primary: Curve, backup: Curve) -> Bool {
  conflict.covers(conflict.lowest)
    and conflict.covers(conflict.highest else Int.max_value())
    and every level in Int.min_value()..=Int.max_value() {
      if conflict.covers(level) {
        primary.permitted(level) == conflict.primary_after
          and backup.permitted(level) == conflict.backup_after
      }
    }
}

// Returns the conflicts of one pair, from the lowest level up. Neither curve changes between one
// step and the next of either, so the first level of each such range decides all of it.
pub fn conflicts_between(
  primary: Curve,
  backup: Curve,
  positions: (Size, Size),
  margin: Duration,
) -> List<Conflict> {
  claim every conflict in result { (conflict.primary, conflict.backup) == positions }
  claim every conflict in result { is_true_conflict(conflict, primary, backup) }
  claim every level in Int.min_value()..=Int.max_value() {
    (any conflict in result { conflict.covers(level) })
      == is_out_of_order(primary.permitted(level), backup.permitted(level), margin)
  }

  var found = List<Conflict>(), lowest = Int.min_value()
  loop {
    decreases Int.max_value() - lowest
    invariant every conflict in found { conflict.highest is some(highest) and highest < lowest }
    invariant every level in Int.min_value()..lowest {
      (any conflict in found { conflict.covers(level) })
        == is_out_of_order(primary.permitted(level), backup.permitted(level), margin)
    }

    next = lower_of(primary.next_level(lowest), backup.next_level(lowest))
    primary_after = primary.permitted(lowest)
    if backup.permitted(lowest) is some(backup_after)
        and is_too_soon(backup_after, primary_after, margin) {
      found.push(Conflict {
        primary: positions.0,
        backup: positions.1,
        lowest,
        highest: next.map(level => level - 1),
        primary_after,
        backup_after,
      })
    }

    lowest = next else return found
  }
}

fn is_too_soon(backup: Duration, primary: Duration?, margin: Duration) -> Bool {
  first = primary else return true
  backup.micros() < first.micros() + margin.micros()
}

fn lower_of(a: Int?, b: Int?) -> Int? {
  if a is some(x) and b is some(y) { min(x, y) } else { a else b }
}
