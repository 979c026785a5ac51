// How tolerance is used and comes back, as the spec tells it, in fractions of any size. Only claims
// use this, so it's never run, and it shares no arithmetic with the code that it judges.

import ./curve { Recovery }

// The fraction `top / bottom` of a table's whole tolerance. It needn't be in its lowest terms.
pub spec data Share { top: Int, bottom: Int } where bottom > 0

pub spec fn Share.nothing() -> Share { Share { top: 0, bottom: 1 } }
pub spec fn Share.whole() -> Share { Share { top: 1, bottom: 1 } }

pub spec fn Share.is_whole(self) -> Bool { @top == @bottom }

pub spec fn Share.is_same(self, other: Share) -> Bool { @top * other.bottom == other.top * @bottom }

pub spec fn Share.is_at_least(self, other: Share) -> Bool {
  @top * other.bottom >= other.top * @bottom
}

// Adds `top / bottom`, and stops at nothing and at the whole.
pub spec fn Share.plus(self, top: Int, bottom: Int) -> Share {
  require bottom > 0

  sum = Share { top: @top * bottom + top * @bottom, bottom: @bottom * bottom }
  if sum.top <= 0 { Share.nothing() } else if sum.top >= sum.bottom { Share.whole() } else { sum }
}

// Returns what's used after `elapsed` more microseconds at a level that's permitted for `limit`.
pub spec fn Share.after_overload(self, elapsed: Int, limit: Duration) -> Share {
  if limit > 0s { @plus(elapsed, limit.micros()) } else { Share.whole() }
}

// The same at any level. It's a safe one if `permitted` is none, and then tolerance comes back.
pub spec fn Share.after(self, elapsed: Int, permitted: Duration?, recovery: Recovery) -> Share {
  match permitted {
    some(limit) => @after_overload(elapsed, limit)
    none => @plus(-recovery.percent * elapsed, 100 * max(recovery.per.micros(), 1))
  }
}

pub proof fn same_is_transitive(a: Share, b: Share, c: Share) {
  require a.is_same(b), b.is_same(c)
  claim a.is_same(c)
}

pub proof fn same_are_whole_together(a: Share, b: Share) {
  require a.is_same(b)
  claim a.is_whole() == b.is_whole()
}

// How a share is written makes no difference to what comes of it.
pub proof fn same_after(
  a: Share,
  b: Share,
  elapsed: Int,
  permitted: Duration?,
  recovery: Recovery,
) {
  require a.is_same(b)
  claim a.after(elapsed, permitted, recovery).is_same(b.after(elapsed, permitted, recovery))
}

proof fn plus_twice(start: Share, first: Int, second: Int, bottom: Int) {
  require 0 <= start.top <= start.bottom, bottom > 0
  require first >= 0 and second >= 0 or first <= 0 and second <= 0
  claim start.plus(first + second, bottom).is_same(start.plus(first, bottom).plus(second, bottom))
}

// A stay at one level comes to the same if it's taken in two parts.
pub proof fn after_in_parts(
  start: Share,
  first: Int,
  second: Int,
  permitted: Duration?,
  recovery: Recovery,
) {
  require 0 <= start.top <= start.bottom, first >= 0, second >= 0, recovery.percent >= 0
  claim start.after(first + second, permitted, recovery)
    .is_same(start.after(first, permitted, recovery).after(second, permitted, recovery))

  if permitted is some(limit) {
    if limit > 0s { plus_twice(start, first, second, limit.micros()) }
  } else {
    (rate, per) = (-recovery.percent, max(recovery.per.micros(), 1))
    plus_twice(start, rate * first, rate * second, 100 * per)
  }
}
