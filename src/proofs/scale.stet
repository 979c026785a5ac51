// Why counting in parts comes to the same as counting in fractions.

part of scale

proof fn still_divides(permitted: Duration?, number: Int, multiple: Int) {
  require divides(permitted, number), number > 0, multiple % number == 0
  claim divides(permitted, multiple)

  if permitted is some(limit) and limit > 0s {
    prove multiple == multiple / number * number
    prove number == number / limit.micros() * limit.micros()
    prove multiple == (multiple / number * (number / limit.micros())) * limit.micros()
  }
}

spec fn keeps_divisors(number: Int, multiple: Int) -> Bool {
  every permitted: Duration? {
    if divides(permitted, number) { divides(permitted, multiple) }
  }
}

proof fn all_still_divide(number: Int, multiple: Int) {
  require number > 0, multiple % number == 0
  claim keeps_divisors(number, multiple)

  prove every permitted: Duration? {
    if divides(permitted, number) { divides(permitted, multiple) }
  } by {
    if divides(permitted, number) { still_divides(permitted, number, multiple) }
  }
}

proof fn plus_in_parts(used: Int, whole: Int, change: Int, top: Int, bottom: Int) {
  require whole > 0, bottom > 0, change * bottom == top * whole
  claim Share { top: used, bottom: whole }.plus(top, bottom)
    .is_same(Share { top: min(max(used + change, 0), whole), bottom: whole })

  prove used * bottom + top * whole == (used + change) * bottom
}

pub proof fn stay_in_parts(
  scale: Scale,
  recovery: Recovery,
  used: Int,
  share: Share,
  permitted: Duration?,
  micros: Int,
) {
  require scale.stands_for(used, share), scale.recovers_at(recovery), scale.suits(permitted)
  require micros >= 0

  spec next = used + scale.parts(permitted, micros)
  spec whole = scale.whole.value()
  claim scale.stands_for(min(max(next, 0), whole), share.after(micros, permitted, recovery))
  claim stay_trips(share, permitted, micros) == (permitted is not none and next >= whole)

  exact = Share { top: used, bottom: whole }
  expected = Share { top: min(max(next, 0), whole), bottom: whole }
  change = scale.parts(permitted, micros)
  unfold scale.parts(permitted, micros)
  if permitted is some(limit) {
    if limit > 0s {
      prove whole / limit.micros() * limit.micros() == whole
      plus_in_parts(used, whole, change, micros, limit.micros())
    }
  } else {
    plus_in_parts(used, whole, change, -recovery.percent * micros, 100 * recovery.per.micros())
  }

  prove exact.after(micros, permitted, recovery).is_same(expected)
  same_after(share, exact, micros, permitted, recovery)
  same_is_transitive(
    share.after(micros, permitted, recovery),
    exact.after(micros, permitted, recovery),
    expected,
  )
  same_are_whole_together(share.after(micros, permitted, recovery), expected)
}

pub proof fn stands_for_same(scale: Scale, parts: Int, share: Share, other: Share) {
  require scale.stands_for(parts, share), other.is_same(share)
  claim scale.stands_for(parts, other)

  same_is_transitive(other, share, Share { top: parts, bottom: scale.whole.value() })
}
