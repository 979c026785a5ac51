// Why each answer for one table is the one that the rules of counting give.

part of plan

proof fn waits_in_parts(
  scale: Scale,
  curve: Curve,
  stages: [Stage],
  used: Share,
  present: Duration?,
) {
  spec (start, whole) = (scale.start.value(), scale.whole.value())

  require scale.is_for(curve, stages), scale.suits(present), scale.stands_for(start, used)

  claim every wait: Duration {
    if wait >= 0s {
      next = start + scale.parts(present, wait.micros())
      gets_through(curve, used, present, wait.micros(), stages)
        == ((present is none or next < whole)
          and max(next, 0) < summary_of(scale, curve, stages).threshold)
    }
  } by {
    if wait >= 0s {
      stay_in_parts(scale, curve.recovery, start, used, present, wait.micros())
      parts = min(max(start + scale.parts(present, wait.micros()), 0), whole)
      one_run(scale, curve, stages, parts, used.after(wait.micros(), present, curve.recovery))
    }
  }
}

proof fn trips_at_once(scale: Scale, curve: Curve, meter: Meter, now: Duration) {
  spec (used, whole) = (scale.start.value(), scale.whole.value())

  require scale.stands_for(used, meter.share_at(curve, now))

  claim stay_trips(meter.share_at(curve, now), meter.permitted, 0)
    == (meter.permitted is not none and used >= whole)
}

proof fn runs_are_safe(scale: Scale, curve: Curve, stages: [Stage], start: Share, runs: Int) {
  spec (run, used) = (summary_of(scale, curve, stages), scale.start.value())

  require scale.is_for(curve, stages), scale.stands_for(used, start), runs >= 0
  require every earlier in 0..runs { run.leaves_after(used, 0, earlier) < run.threshold }

  claim are_safe(curve, start, stages, 0, runs)
  claim scale.stands_for(
    run.leaves_after(used, 0, runs),
    used_after_runs(curve, start, stages, 0, runs),
  )

  many_runs(scale, curve, stages, used, start, 0, runs)
  prove every done in 0..runs {
    not trips_in(curve, used_after_runs(curve, start, stages, 0, done), stages)
  } by {
    many_runs(scale, curve, stages, used, start, 0, done)
  }
}

proof fn no_run_trips(scale: Scale, curve: Curve, stages: [Stage], start: Share) {
  spec (run, used) = (summary_of(scale, curve, stages), scale.start.value())

  require scale.is_for(curve, stages), scale.stands_for(used, start)
  require every runs: Runs { run.leaves_after(used, 0, runs.count) < run.threshold }

  claim every runs in 1..=Int.max_value() {
    every time: Duration {
      not runs_trip_by(curve, start, stages, 0, runs, time.micros())
    }
  } by {
    runs_are_safe(scale, curve, stages, start, runs)
    safe_runs_never_trip(curve, start, stages, 0, runs, time.micros())
  }
}

proof fn next_run_trips(
  scale: Scale,
  curve: Curve,
  stages: [Stage],
  start: Share,
  safe: Int,
  used: Int,
  offset: Duration,
) {
  spec share = Share { top: used, bottom: scale.whole.value() }
  spec actual = used_after_runs(curve, start, stages, 0, safe)

  require scale.is_for(curve, stages), safe >= 0, are_safe(curve, start, stages, 0, safe)
  require actual.is_same(share), 0 <= offset.micros() <= micros_in(stages)
  require every time: Duration {
    trips_by(curve, share, stages, time.micros()) == (offset <= time)
  }

  claim every runs in 1..=Int.max_value() {
    every time: Duration {
      runs_trip_by(curve, start, stages, 0, runs, time.micros())
        == (runs > safe and safe * micros_in(stages) + offset.micros() <= time.micros())
    }
  } by {
    first_run_decides(curve, start, stages, safe, offset, runs, time)
  }

  prove every time: Duration {
    trips_by(curve, actual, stages, time.micros()) == (offset <= time)
  } by {
    same_course(curve, actual, share, stages, time.micros())
  }
}

proof fn this_stage_trips(
  scale: Scale,
  curve: Curve,
  stages: [Stage],
  start: Share,
  first: Int,
  used: Int,
  offset: Duration,
) {
  require scale.is_for(curve, stages), 0 <= first < stages.size

  spec (share, permitted) =
    (used_after(curve, start, stages[..first]), curve.permitted(stages[first].level))

  require scale.stands_for(used, share),
    permitted is not none,
    not trips_in(curve, start, stages[..first])
  require 0s <= offset <= stages[first].length
  require every time: Duration {
    if time >= 0s {
      (offset <= time) == (used + scale.parts(permitted, time.micros()) >= scale.whole.value())
    }
  }

  claim micros_in(stages[..first]) + offset.micros() <= micros_in(stages)
  claim every time: Duration {
    trips_by(curve, start, stages, time.micros())
      == (micros_in(stages[..first]) + offset.micros() <= time.micros())
  } by {
    first_stage_decides(curve, start, stages, first, offset, time.micros())
  }

  prove every time: Duration {
    stay_trips(share, permitted, time.micros()) == (offset <= time)
  } by {
    if time >= 0s {
      stay_in_parts(scale, curve.recovery, used, share, permitted, time.micros())
    }
  }
}

// If a job repeats safely, no run starts at its threshold.
proof fn stays_below(scale: Scale, curve: Curve, stages: [Stage], rest: Int, runs: Int) {
  spec run = summary_of(scale, curve, stages)

  require scale.is_for(curve, stages), rest >= 0, runs >= 0, repeats_safely(curve, stages, rest)

  claim every done in 0..=runs {
    run.leaves_after(0, scale.regained.value() * rest, done) < run.threshold
  }

  if runs > 0 { stays_below(scale, curve, stages, rest, runs - 1) }
  many_runs(scale, curve, stages, 0, Share.nothing(), rest, runs)
}

spec fn is_enough(run: Summary, rested: Int) -> Bool {
  run.threshold > 0 and rested >= run.net and run.from_fresh - rested < run.threshold
}

proof fn rest_is_enough(scale: Scale, curve: Curve, stages: [Stage], rest: Int) {
  spec run = summary_of(scale, curve, stages)
  spec rested = scale.regained.value() * rest

  require scale.is_for(curve, stages), rest >= 0

  claim repeats_safely(curve, stages, rest) == is_enough(run, rested)

  if is_enough(run, rested) {
    prove every runs: Runs {
      not trips_in(curve, used_after_runs(curve, Share.nothing(), stages, rest, runs.count), stages)
    } by {
      many_runs(scale, curve, stages, 0, Share.nothing(), rest, runs.count)
    }
  } else if repeats_safely(curve, stages, rest) {
    // A usage that crept up by even one part in each run would have reached the threshold by then.
    late = run.threshold + 1
    stays_below(scale, curve, stages, rest, late)

    // This gives the start of that run in closed form, which shows the contradiction.
    moves_evenly(run, 0, rested, late)
  }
}
