// What the rules of counting say of one table in the course of a job, stage by stage and run by
// run. Only claims use this, and it takes none of the short cuts that the plans do. Times and
// lengths are in microseconds, and have no upper limit.

part proofs/course

import ./curve { Curve }
import ./job { Stage, micros_in }
import ./share { Share, same_after }

// Whether a stay at one level has tripped a table once it has lasted for `elapsed`.
pub spec fn stay_trips(used: Share, permitted: Duration?, elapsed: Int) -> Bool {
  elapsed >= 0 and permitted is some(limit) and used.after_overload(elapsed, limit).is_whole()
}

pub spec fn used_after(curve: Curve, start: Share, stages: [Stage]) -> Share {
  last = stages.last() else return start
  used_after(curve, start, stages[..stages.size - 1])
    .after(last.length.micros(), curve.permitted(last.level), curve.recovery)
}

// Whether a table trips in these stages, even at the instant when the last one ends.
pub spec fn trips_in(curve: Curve, start: Share, stages: [Stage]) -> Bool {
  last = stages.last() else return false
  before = stages[..stages.size - 1]
  trips_in(curve, start, before)
    or stay_trips(
      used_after(curve, start, before),
      curve.permitted(last.level),
      last.length.micros(),
    )
}

// Whether it has done so by `time`, which counts from the start of the first stage.
pub spec fn trips_by(curve: Curve, start: Share, stages: [Stage], time: Int) -> Bool {
  last = stages.last() else return false
  before = stages[..stages.size - 1]
  elapsed = min(time - micros_in(before), last.length.micros())
  trips_by(curve, start, before, time)
    or stay_trips(used_after(curve, start, before), curve.permitted(last.level), elapsed)
}

// Whether a table gets through a wait, at a level that's permitted for `present`, and then a job.
pub spec fn gets_through(
  curve: Curve,
  start: Share,
  present: Duration?,
  wait: Int,
  stages: [Stage],
) -> Bool {
  not stay_trips(start, present, wait)
    and not trips_in(curve, start.after(wait, present, curve.recovery), stages)
}

// What's used after some runs with no gap. A rest between runs is just one more of the stages.
pub spec fn used_after_runs(curve: Curve, start: Share, stages: [Stage], runs: Int) -> Share {
  if runs <= 0 { return start }
  used_after(curve, used_after_runs(curve, start, stages, runs - 1), stages)
}

// Whether none of those runs trips a table.
pub spec fn are_safe(curve: Curve, start: Share, stages: [Stage], runs: Int) -> Bool {
  every done in 0..runs {
    not trips_in(curve, used_after_runs(curve, start, stages, done), stages)
  }
}

// Whether one of those runs has tripped a table by `time`.
pub spec fn runs_trip_by(
  curve: Curve,
  start: Share,
  stages: [Stage],
  runs: Int,
  time: Int,
) -> Bool {
  if runs <= 0 { return false }
  used = used_after_runs(curve, start, stages, runs - 1)
  runs_trip_by(curve, start, stages, runs - 1, time)
    or trips_by(curve, used, stages, time - (runs - 1) * micros_in(stages))
}

// The same, for a table that may be too overloaded at the start to be rearmed.
pub spec fn repeats_trip_by(
  curve: Curve,
  start: Share,
  present: Duration?,
  stages: [Stage],
  runs: Int,
  time: Int,
) -> Bool {
  time >= 0 and (stay_trips(start, present, 0) or runs_trip_by(curve, start, stages, runs, time))
}

// Any number of runs. An `every` over Int would stop at 64 bits, and a trip may be further off.
pub spec data Runs { count: Int } where count >= 0

// Whether these stages can repeat for ever from fresh, and never trip.
pub spec fn repeats_safely(curve: Curve, stages: [Stage]) -> Bool {
  every runs: Runs {
    not trips_in(curve, used_after_runs(curve, Share.nothing(), stages, runs.count), stages)
  }
}
