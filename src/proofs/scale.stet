// Why counting in parts comes to the same as counting in fractions.

part of scale

proof fn all_still_divide(number: Int, multiple: Int) {
  require number > 0, multiple % number == 0
  claim keeps_divisors(number, multiple)
}

proof fn plus_in_parts(used: Int, whole: Int, change: Int, top: Int, bottom: Int) {
  require whole > 0, bottom > 0, change * bottom == top * whole
  claim Share { top: used, bottom: whole }.plus(top, bottom)
    .is_same(Share { top: min(max(used + change, 0), whole), bottom: whole })
}

pub proof fn stay_in_parts(
  scale: Scale,
  recovery: Recovery,
  used: Int,
  share: Share,
  permitted: Duration?,
  micros: Int,
) {
  require scale.stands_for(used, share), scale.recovers_at(recovery), scale.suits(permitted)
  require micros >= 0

  spec next = used + scale.parts(permitted, micros)
  spec whole = scale.whole.value()
  claim scale.stands_for(min(max(next, 0), whole), share.after(micros, permitted, recovery))
  claim stay_trips(share, permitted, micros) == (permitted is not none and next >= whole)

  exact = Share { top: used, bottom: whole }
  change = scale.parts(permitted, micros)
  if permitted is some(limit) {
    if limit > 0s { plus_in_parts(used, whole, change, micros, limit.micros()) }
  } else {
    plus_in_parts(used, whole, change, -recovery.percent * micros, 100 * recovery.per.micros())
  }

  same_after(share, exact, micros, permitted, recovery)
}
