// Why three numbers say all that a run does to a table, and what they say of many runs.

part of effect

pub proof fn one_run(scale: Scale, curve: Curve, stages: [Stage], used: Int, share: Share) {
  require scale.is_for(curve, stages), scale.stands_for(used, share)

  spec run = summary_of(scale, curve, stages)
  claim trips_in(curve, share, stages) == (used >= run.threshold)
  claim if used < run.threshold {
    scale.stands_for(run.leaves(used), used_after(curve, share, stages))
  }

  if stages.last() is some(last) {
    before = stages[..stages.size - 1]
    so_far = summary_of(scale, curve, before)
    one_run(scale, curve, before, used, share)
    if used < so_far.threshold {
      stay_in_parts(
        scale,
        curve.recovery,
        so_far.leaves(used),
        used_after(curve, share, before),
        curve.permitted(last.level),
        last.length.micros(),
      )
    }
  }
}

// Up to the first run that trips, the summary says what each run starts with.
pub proof fn many_runs(
  scale: Scale,
  curve: Curve,
  stages: [Stage],
  used: Int,
  share: Share,
  runs: Int,
) {
  spec run = summary_of(scale, curve, stages)
  spec left = run.leaves_after(used, runs)

  require scale.is_for(curve, stages), scale.stands_for(used, share), runs >= 0
  require every earlier in 0..runs { run.leaves_after(used, earlier) < run.threshold }

  claim scale.stands_for(left, used_after_runs(curve, share, stages, runs))
  claim trips_in(curve, used_after_runs(curve, share, stages, runs), stages)
    == (left >= run.threshold)

  if runs > 0 {
    many_runs(scale, curve, stages, used, share, runs - 1)
    parts = run.leaves_after(used, runs - 1)
    before = used_after_runs(curve, share, stages, runs - 1)
    one_run(scale, curve, stages, parts, before)
  }

  one_run(scale, curve, stages, left, used_after_runs(curve, share, stages, runs))
}

// After the first run, the usage moves in equal steps, down to a floor.
pub proof fn moves_evenly(run: Summary, used: Int, runs: Int) {
  require runs >= 1

  about run.leaves_after(used, runs)
  claim run.leaves_after(used, runs) == max(run.leaves(used) + (runs - 1) * run.net, run.from_fresh)

  if runs > 1 { moves_evenly(run, used, runs - 1) }
}
