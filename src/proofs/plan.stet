// Why each answer for one table is the one that the rules of counting give.

part of plan

proof fn waits_in_parts(
  scale: Scale,
  curve: Curve,
  stages: [Stage],
  used: Share,
  present: Duration?,
) {
  spec (start, whole) = (scale.start.value(), scale.whole.value())

  require scale.is_for(curve, stages), scale.suits(present), scale.stands_for(start, used)

  claim every wait: Duration {
    if wait >= 0s {
      next = start + scale.parts(present, wait.micros())
      gets_through(curve, used, present, wait.micros(), stages)
        == ((present is none or next < whole)
          and max(next, 0) < summary_of(scale, curve, stages).threshold)
    }
  } by {
    if wait >= 0s {
      stay_in_parts(scale, curve.recovery, start, used, present, wait.micros())
      parts = min(max(start + scale.parts(present, wait.micros()), 0), whole)
      one_run(scale, curve, stages, parts, used.after(wait.micros(), present, curve.recovery))
    }
  }
}

proof fn trips_at_once(scale: Scale, curve: Curve, meter: Meter, now: Duration) {
  spec (used, whole) = (scale.start.value(), scale.whole.value())

  require scale.stands_for(used, meter.share_at(curve, now))

  claim stay_trips(meter.share_at(curve, now), meter.permitted, 0)
    == (meter.permitted is not none and used >= whole)
}

proof fn runs_are_safe(scale: Scale, curve: Curve, stages: [Stage], start: Share, runs: Int) {
  spec (run, used) = (summary_of(scale, curve, stages), scale.start.value())

  require scale.is_for(curve, stages), scale.stands_for(used, start), runs >= 0
  require every earlier in 0..runs { run.leaves_after(used, earlier) < run.threshold }

  claim are_safe(curve, start, stages, runs)
  claim scale.stands_for(run.leaves_after(used, runs), used_after_runs(curve, start, stages, runs))

  many_runs(scale, curve, stages, used, start, runs)
  prove every done in 0..runs {
    not trips_in(curve, used_after_runs(curve, start, stages, done), stages)
  } by {
    many_runs(scale, curve, stages, used, start, done)
  }
}

proof fn no_run_trips(scale: Scale, curve: Curve, stages: [Stage], start: Share) {
  spec (run, used) = (summary_of(scale, curve, stages), scale.start.value())

  require scale.is_for(curve, stages), scale.stands_for(used, start)
  require every runs: Runs { run.leaves_after(used, runs.count) < run.threshold }

  claim every runs in 1..=Int.max_value() {
    every time: Duration { not runs_trip_by(curve, start, stages, runs, time.micros()) }
  } by {
    runs_are_safe(scale, curve, stages, start, runs)
    safe_runs_never_trip(curve, start, stages, runs, time.micros())
  }
}

proof fn next_run_trips(
  scale: Scale,
  curve: Curve,
  stages: [Stage],
  start: Share,
  safe: Int,
  used: Int,
  offset: Duration,
) {
  spec share = Share { top: used, bottom: scale.whole.value() }
  spec actual = used_after_runs(curve, start, stages, safe)

  require scale.is_for(curve, stages), safe >= 0, are_safe(curve, start, stages, safe)
  require actual.is_same(share), 0 <= offset.micros() <= micros_in(stages)
  require every time: Duration {
    trips_by(curve, share, stages, time.micros()) == (offset <= time)
  }

  claim every runs in 1..=Int.max_value() {
    every time: Duration {
      runs_trip_by(curve, start, stages, runs, time.micros())
        == (runs > safe and safe * micros_in(stages) + offset.micros() <= time.micros())
    }
  } by {
    first_run_decides(curve, start, stages, safe, offset, runs, time)
  }

  prove every time: Duration {
    trips_by(curve, actual, stages, time.micros()) == (offset <= time)
  } by {
    same_course(curve, actual, share, stages, time.micros())
  }
}

proof fn this_stage_trips(
  scale: Scale,
  curve: Curve,
  stages: [Stage],
  start: Share,
  first: Int,
  used: Int,
  offset: Duration,
) {
  require scale.is_for(curve, stages), 0 <= first < stages.size

  spec (share, permitted) =
    (used_after(curve, start, stages[..first]), curve.permitted(stages[first].level))

  require scale.stands_for(used, share),
    permitted is not none,
    not trips_in(curve, start, stages[..first])
  require 0s <= offset <= stages[first].length
  require every time: Duration {
    if time >= 0s {
      (offset <= time) == (used + scale.parts(permitted, time.micros()) >= scale.whole.value())
    }
  }

  claim micros_in(stages[..first]) + offset.micros() <= micros_in(stages)
  claim every time: Duration {
    trips_by(curve, start, stages, time.micros())
      == (micros_in(stages[..first]) + offset.micros() <= time.micros())
  } by {
    first_stage_decides(curve, start, stages, first, offset, time.micros())
  }

  prove every time: Duration {
    stay_trips(share, permitted, time.micros()) == (offset <= time)
  } by {
    if time >= 0s {
      stay_in_parts(scale, curve.recovery, used, share, permitted, time.micros())
    }
  }
}

// If a job repeats safely, no run starts at its threshold.
proof fn stays_below(scale: Scale, curve: Curve, stages: [Stage], runs: Int) {
  spec run = summary_of(scale, curve, stages)

  require scale.is_for(curve, stages), runs >= 0, repeats_safely(curve, stages)

  claim every done in 0..=runs { run.leaves_after(0, done) < run.threshold }

  if runs > 0 { stays_below(scale, curve, stages, runs - 1) }
  many_runs(scale, curve, stages, 0, Share.nothing(), runs)
}

spec fn is_sustainable(run: Summary) -> Bool { run.net <= 0 and run.from_fresh < run.threshold }

proof fn repeats_in_parts(scale: Scale, curve: Curve, stages: [Stage]) {
  spec run = summary_of(scale, curve, stages)

  require scale.is_for(curve, stages)

  claim repeats_safely(curve, stages) == is_sustainable(run)

  if is_sustainable(run) {
    prove every runs: Runs {
      not trips_in(curve, used_after_runs(curve, Share.nothing(), stages, runs.count), stages)
    } by {
      many_runs(scale, curve, stages, 0, Share.nothing(), runs.count)
    }
  } else if repeats_safely(curve, stages) {
    // A usage that crept up by even one part in each run would have reached the threshold by then.
    late = run.threshold + 1
    stays_below(scale, curve, stages, late)

    // This gives the start of that run in closed form, which shows the contradiction.
    moves_evenly(run, 0, late)
  }
}

proof fn rests_in_parts(scale: Scale, curve: Curve, stages: [Stage], level: Int) {
  spec (run, permitted) = (summary_of(scale, curve, stages), curve.permitted(level))

  require scale.is_for(curve, stages), scale.suits(permitted)

  claim every length: Duration {
    if length >= 0s {
      change = scale.parts(permitted, length.micros())
      repeats_safely(curve, stages + [Stage { level, length }])
        == (run.net + change <= 0
          and max(run.from_fresh + change, 0) < run.threshold
          and (permitted is none or run.from_fresh + change < scale.whole.value()))
    }
  } by {
    if length >= 0s {
      repeats_in_parts(scale, curve, stages + [Stage { level, length }])
    }
  }
}
