// Why a meter that's given a plan's levels does what src/course.stet says. Only proofs use this.

import ../course { stay_trips }
import ../curve { Curve }
import ../meter { Meter, counts_on, stays_right }
import ../share { Share }

// A meter that hasn't tripped is left at its present level from `start` to `end`.
pub proof fn waited(meter: Meter, curve: Curve, used: Share, start: Duration, end: Duration) {
  require meter.since <= start <= end, not meter.has_tripped(start)
  require meter.share_at(curve, start).is_same(used)

  spec length = end.micros() - start.micros()
  claim meter.share_at(curve, end).is_same(used.after(length, meter.permitted, curve.recovery))
  claim meter.has_tripped(end) == stay_trips(used, meter.permitted, length)

  counts_on(meter, curve, start)
  stays_right(meter, curve, start, meter.share_at(curve, start), used, end)
}

// A meter is given a level at `start`, which holds until `end`.
pub proof fn held(
  before: Meter,
  after: Meter,
  curve: Curve,
  used: Share,
  level: Int,
  start: Duration,
  end: Duration,
) {
  require before.since <= start <= end, before.share_at(curve, start).is_same(used)
  require before.observed(curve, start, level) returns _
  require identical(after, before.observed(curve, start, level))

  spec length = end.micros() - start.micros()
  spec permitted = curve.permitted(level)
  claim after.share_at(curve, end).is_same(used.after(length, permitted, curve.recovery))
  claim every time: Duration {
    after.has_tripped(min(time, end))
      == (before.has_tripped(min(time, start))
        or stay_trips(used, permitted, min(time.micros() - start.micros(), length)))
  } by {
    if start <= time {
      stays_right(after, curve, start, before.share_at(curve, start), used, min(time, end))
    }
  }

  stays_right(after, curve, start, before.share_at(curve, start), used, end)
}
