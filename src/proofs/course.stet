// When a table first trips, given the first stage or the first run that trips it.

part of course

// How a share is written makes no difference to what a job does.
pub proof fn same_course(curve: Curve, a: Share, b: Share, stages: [Stage], time: Int) {
  require a.is_same(b)
  claim used_after(curve, a, stages).is_same(used_after(curve, b, stages))
  claim trips_by(curve, a, stages, time) == trips_by(curve, b, stages, time)

  if stages.last() is some(last) {
    before = stages[..stages.size - 1]
    same_course(curve, a, b, before, time)
    (x, y) = (used_after(curve, a, before), used_after(curve, b, before))
    permitted = curve.permitted(last.level)
    same_after(x, y, last.length.micros(), permitted, curve.recovery)
  }
}

// A trip in some stages comes between their start and their end.
pub proof fn trips_within(curve: Curve, start: Share, stages: [Stage], time: Int) {
  require every stage in stages { stage.length >= 0s }
  claim if trips_by(curve, start, stages, time) { time >= 0 and trips_in(curve, start, stages) }
  claim if time >= micros_in(stages) {
    trips_by(curve, start, stages, time) == trips_in(curve, start, stages)
  }

  if stages.last() is some(last) {
    before = stages[..stages.size - 1]
    trips_within(curve, start, before, time)
  }
}

// The stage at `first` is the first to trip, and does so after `offset`.
pub proof fn first_stage_decides(
  curve: Curve,
  start: Share,
  stages: [Stage],
  first: Int,
  offset: Duration,
  time: Int,
) {
  require every stage in stages { stage.length >= 0s }
  require 0 <= first < stages.size, 0s <= offset <= stages[first].length
  require not trips_in(curve, start, stages[..first])
  require every elapsed: Duration {
    stay_trips(
      used_after(curve, start, stages[..first]),
      curve.permitted(stages[first].level),
      elapsed.micros(),
    ) == (offset <= elapsed)
  }

  claim micros_in(stages[..first]) + offset.micros() <= micros_in(stages)
  claim trips_by(curve, start, stages, time)
    == (micros_in(stages[..first]) + offset.micros() <= time)

  before = stages[..stages.size - 1]
  if first < before.size {
    first_stage_decides(curve, start, before, first, offset, time)
  } else {
    trips_within(curve, start, before, time)
  }
}

pub proof fn safe_runs_never_trip(
  curve: Curve,
  start: Share,
  stages: [Stage],
  runs: Int,
  time: Int,
) {
  require every stage in stages { stage.length >= 0s }
  require are_safe(curve, start, stages, runs)
  claim not runs_trip_by(curve, start, stages, runs, time)

  if runs > 0 {
    safe_runs_never_trip(curve, start, stages, runs - 1, time)
    used = used_after_runs(curve, start, stages, runs - 1)
    trips_within(curve, used, stages, time - (runs - 1) * micros_in(stages))
  }
}

// Once some runs are over, any trip in them has come.
pub proof fn runs_trip_within(curve: Curve, start: Share, stages: [Stage], runs: Int, time: Int) {
  require every stage in stages { stage.length >= 0s }
  require time >= runs * micros_in(stages)
  claim runs_trip_by(curve, start, stages, runs, time) == not are_safe(curve, start, stages, runs)

  if runs > 0 {
    runs_trip_within(curve, start, stages, runs - 1, time)
    used = used_after_runs(curve, start, stages, runs - 1)
    trips_within(curve, used, stages, time - (runs - 1) * micros_in(stages))
  }
}

// After `safe` runs with no trip, the next one trips at `offset`.
pub proof fn first_run_decides(
  curve: Curve,
  start: Share,
  stages: [Stage],
  safe: Int,
  offset: Duration,
  runs: Int,
  time: Duration,
) {
  require every stage in stages { stage.length >= 0s }
  require safe >= 0, are_safe(curve, start, stages, safe), 0 <= offset.micros() <= micros_in(stages)
  require every elapsed: Duration {
    trips_by(curve, used_after_runs(curve, start, stages, safe), stages, elapsed.micros())
      == (offset <= elapsed)
  }

  claim runs_trip_by(curve, start, stages, runs, time.micros())
    == (runs > safe and safe * micros_in(stages) + offset.micros() <= time.micros())

  if runs <= safe {
    safe_runs_never_trip(curve, start, stages, runs, time.micros())
  } else {
    first_run_decides(curve, start, stages, safe, offset, runs - 1, time)
    used = used_after_runs(curve, start, stages, runs - 1)
    elapsed = time.micros() - (runs - 1) * micros_in(stages)
    trips_within(curve, used, stages, elapsed)
  }
}
