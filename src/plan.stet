// Answers the questions about a job for one table.

part proofs/plan

import big { Integer }
import ./course {
  Runs, are_safe, first_run_decides, first_stage_decides, gets_through, repeats_trip_by,
  runs_trip_by, safe_runs_never_trip, same_course, stay_trips, trips_by, used_after, repeats_safely,
  trips_in, used_after_runs,
}
import ./curve { Curve }
import ./effect { Effect, Summary, many_runs, moves_evenly, one_run, summary_of }
import ./job { Job, Stage, micros_in }
import ./meter { Meter }
import ./pause { Lengths, Pause, includes }
import ./scale { Scale, greater, lesser, stay_in_parts }
import ./share { Share }
import ./usage { Usage }

// Returns the waits from `now` that get a table through the job with no trip, if there are any.
pub fn safe_waits(curve: Curve, meter: Meter, now: Duration, job: Job) -> Lengths? {
  spec used = meter.share_at(curve, now)
  claim every wait: Duration {
    if wait >= 0s {
      includes(result, wait)
        == gets_through(curve, used, meter.permitted, wait.micros(), job.stages)
    }
  }

  pause = try Pause.new(curve, meter.usage_at(curve, now), job, meter.permitted)
  proof waits_in_parts(pause.scale, curve, job.stages, used, meter.permitted)

  // A wait only has to leave room for one run.
  pause.safe_lengths(used: pause.scale.start, ceiling: pause.effect.threshold)
}

// Returns how long a table lasts from `now` if the job repeats with no gap, and the number of the
// run that trips it.
pub fn first_trip(curve: Curve, meter: Meter, now: Duration, job: Job) -> (Duration, Int)? {
  spec start = meter.share_at(curve, now)
  claim if result is some((after, run)) { after >= 0s and run >= 1 }
  claim every runs in 1..=Int.max_value() {
    every time: Duration {
      repeats_trip_by(curve, start, meter.permitted, job.stages, runs, time.micros())
        == (result is some((after, run)) and run <= runs and after <= time)
    }
  }

  usage = meter.usage_at(curve, now)
  scale = Scale.new(curve, usage, job, pause: none)
  proof trips_at_once(scale, curve, meter, now)
  if meter.permitted is not none and scale.start.compare(scale.whole) >= 0 { return (0s, 1) }

  (safe_runs, used) = Effect.new(scale, curve, job).safe_runs(scale.start) else {
    proof no_run_trips(scale, curve, job.stages, start)
    return none
  }

  proof runs_are_safe(scale, curve, job.stages, start, safe_runs.value())
  offset = time_to_trip(scale, curve, job, used)
  proof next_run_trips(scale, curve, job.stages, start, safe_runs.value(), used.value(), offset)
  micros = safe_runs.mul_int(job.length.micros()).add_int(offset.micros())
  after = try Duration.checked_from_micros(try micros.to_int())
  (after, safe_runs.add_int(1).to_int() else panic("each run takes a microsecond or more"))
}

// Returns how far into a run a table trips, given that it starts with enough used to do so.
fn time_to_trip(scale: Scale, curve: Curve, job: Job, start: Integer) -> Duration {
  spec share = Share { top: start.value(), bottom: scale.whole.value() }
  proved require scale.is_for(curve, job.stages) and 0 <= start.value() <= scale.whole.value()
  proved require start.value() >= summary_of(scale, curve, job.stages).threshold
  claim 0s <= result <= job.length
  claim every time: Duration {
    trips_by(curve, share, job.stages, time.micros()) == (result <= time)
  }

  var used = copy start, elapsed = 0s
  for done, stage in job.stages {
    invariant elapsed.micros() == micros_in(job.stages[..done])
    invariant scale.stands_for(used.value(), used_after(curve, share, job.stages[..done]))
    invariant not trips_in(curve, share, job.stages[..done])

    permitted = curve.permitted(stage.level)
    next = used.add(scale.change(permitted, stage.length))
    spec so_far = used_after(curve, share, job.stages[..done])
    proof stay_in_parts(
      scale,
      curve.recovery,
      used.value(),
      so_far,
      permitted,
      stage.length.micros(),
    )
    if permitted is some(limit) and next.compare(scale.whole) >= 0 {
      offset = scale.time_to_use(scale.whole.sub(used), limit)
      proof this_stage_trips(scale, curve, job.stages, share, done, used.value(), offset)
      return elapsed + offset
    }

    used = greater(next, Integer.from_int(0))
    elapsed += stage.length
  }

  proof one_run(scale, curve, job.stages, start.value(), share)
  panic("a run that starts at its threshold trips")
}

// Returns the rests at `level` after each run that let the job repeat for ever from fresh, if there
// are any.
pub fn safe_rests(curve: Curve, job: Job, level: Int) -> Lengths? {
  claim every length: Duration {
    if length >= 0s {
      includes(result, length) == repeats_safely(curve, job.stages + [Stage { level, length }])
    }
  }

  pause = try Pause.new(curve, Usage.fresh(), job, curve.permitted(level))
  proof rests_in_parts(pause.scale, curve, job.stages, level)

  // A rest has to leave room for the second run. It also has to give back what a run adds, or the
  // usage would creep up. Every later run then starts as the second does. Giving back just that
  // much will do, so the ceiling for it is one part higher.
  run = pause.effect
  creeps_at = run.from_fresh.sub(run.net).add_int(1)
  pause.safe_lengths(used: run.from_fresh, ceiling: lesser(run.threshold, creeps_at))
}
