// Why each answer for one table is the one that the rules of counting give.

part of plan

proof fn waits_in_parts(
  scale: Scale,
  curve: Curve,
  stages: [Stage],
  used: Share,
  present: Duration?,
) {
  spec (start, whole) = (scale.start.value(), scale.whole.value())

  require scale.is_for(curve, stages), scale.suits(present), scale.stands_for(start, used)

  claim every wait: Duration {
    if wait >= 0s {
      next = start + scale.parts(present, wait.micros())
      gets_through(curve, used, present, wait.micros(), stages)
        == ((present is none or next < whole)
          and max(next, 0) < summary_of(scale, curve, stages).threshold)
    }
  } by {
    if wait >= 0s {
      stay_in_parts(scale, curve.recovery, start, used, present, wait.micros())
      parts = min(max(start + scale.parts(present, wait.micros()), 0), whole)
      one_run(scale, curve, stages, parts, used.after(wait.micros(), present, curve.recovery))
    }
  }
}

// If a job repeats safely, no run starts at its threshold.
proof fn stays_below(scale: Scale, curve: Curve, stages: [Stage], rest: Int, runs: Int) {
  spec run = summary_of(scale, curve, stages)

  require scale.is_for(curve, stages), rest >= 0, runs >= 0, repeats_safely(curve, stages, rest)

  claim every done in 0..=runs {
    run.leaves_after(0, scale.regained.value() * rest, done) < run.threshold
  }

  if runs > 0 { stays_below(scale, curve, stages, rest, runs - 1) }
  many_runs(scale, curve, stages, 0, Share.nothing(), rest, runs)
  prove not trips_in(
    curve,
    used_after_runs(curve, Share.nothing(), stages, rest, Runs { count: runs }.count),
    stages,
  )
}

spec fn is_enough(run: Summary, rested: Int) -> Bool {
  run.threshold > 0 and rested >= run.net and run.from_fresh - rested < run.threshold
}

proof fn rest_is_enough(scale: Scale, curve: Curve, stages: [Stage], rest: Int) {
  spec run = summary_of(scale, curve, stages)
  spec rested = scale.regained.value() * rest

  require scale.is_for(curve, stages), rest >= 0

  claim repeats_safely(curve, stages, rest) == is_enough(run, rested)

  if is_enough(run, rested) {
    prove every runs: Runs {
      not trips_in(curve, used_after_runs(curve, Share.nothing(), stages, rest, runs.count), stages)
    } by {
      prove every done in 0..=runs.count { run.leaves_after(0, rested, done) < run.threshold } by {
        if done > 0 { moves_evenly(run, 0, rested, done) }
      }

      many_runs(scale, curve, stages, 0, Share.nothing(), rest, runs.count)
    }
  } else if repeats_safely(curve, stages, rest) {
    // A usage that crept up by even one part in each run would have reached the threshold by then.
    late = run.threshold + 1
    stays_below(scale, curve, stages, rest, late)
    moves_evenly(run, 0, rested, late)
    prove run.leaves_after(0, rested, 0) < run.threshold
    prove run.leaves_after(0, rested, late) < run.threshold
  }
}
