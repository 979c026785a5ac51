// What the rules of counting say of one table in the course of a job, stage by stage and run by
// run. Only claims use this, and it takes none of the short cuts that the plans do. Times and
// lengths are in microseconds, and have no upper limit.

import ./curve { Curve }
import ./job { Stage }
import ./share { Share }

// Whether a stay at one level has tripped a table once it has lasted for `elapsed`.
pub spec fn stay_trips(used: Share, permitted: Duration?, elapsed: Int) -> Bool {
  elapsed >= 0 and permitted is some(limit) and used.after_overload(elapsed, limit).is_whole()
}

pub spec fn used_after(curve: Curve, start: Share, stages: [Stage]) -> Share {
  last = stages.last() else return start
  used_after(curve, start, stages[..stages.size - 1])
    .after(last.length.micros(), curve.permitted(last.level), curve.recovery)
}

// Whether a table trips in these stages, even at the instant when the last one ends.
pub spec fn trips_in(curve: Curve, start: Share, stages: [Stage]) -> Bool {
  last = stages.last() else return false
  before = stages[..stages.size - 1]
  trips_in(curve, start, before)
    or stay_trips(
      used_after(curve, start, before),
      curve.permitted(last.level),
      last.length.micros(),
    )
}

// Whether a table gets through a wait, at a level that's permitted for `present`, and then a job.
pub spec fn gets_through(
  curve: Curve,
  start: Share,
  present: Duration?,
  wait: Int,
  stages: [Stage],
) -> Bool {
  not stay_trips(start, present, wait)
    and not trips_in(curve, start.after(wait, present, curve.recovery), stages)
}

// What's used after some runs of a job, each of which is followed by a rest.
pub spec fn used_after_runs(
  curve: Curve,
  start: Share,
  stages: [Stage],
  rest: Int,
  runs: Int,
) -> Share {
  if runs <= 0 { return start }
  used_after(curve, used_after_runs(curve, start, stages, rest, runs - 1), stages)
    .after(rest, none, curve.recovery)
}

// Any number of runs. An `every` over Int would stop at 64 bits, and a trip may be further off.
pub spec data Runs { count: Int } where count >= 0

// Whether a job can repeat for ever from fresh, with this rest after each run, and never trip.
pub spec fn repeats_safely(curve: Curve, stages: [Stage], rest: Int) -> Bool {
  every runs: Runs {
    not trips_in(curve, used_after_runs(curve, Share.nothing(), stages, rest, runs.count), stages)
  }
}
