// Answers the questions about a job for one table.

part proofs/plan

import big { Integer }
import ./course {
  Runs, are_safe, first_run_decides, first_stage_decides, gets_through, repeats_trip_by,
  runs_trip_by, safe_runs_never_trip, same_course, stay_trips, trips_by, used_after, repeats_safely,
  trips_in, used_after_runs,
}
import ./curve { Curve }
import ./effect { Effect, Summary, many_runs, moves_evenly, one_run, summary_of }
import ./job { Job, Stage, longest, micros_in }
import ./meter { Meter }
import ./scale { Scale, greater, lesser, stay_in_parts }
import ./share { Share }
import ./usage { Usage }

// A range of waits before a job or between its runs, which includes both ends.
pub data Waits { earliest: Duration, latest: Duration }

pub spec fn includes(waits: Waits?, wait: Duration) -> Bool {
  waits is some(range) and range.earliest <= wait <= range.latest
}

// Returns the waits from `now` that get a table through the job with no trip, if there are any.
pub fn safe_waits(curve: Curve, meter: Meter, now: Duration, job: Job) -> Waits? {
  spec used = meter.share_at(curve, now)
  claim every wait: Duration {
    if wait >= 0s {
      includes(result, wait)
        == gets_through(curve, used, meter.permitted, wait.micros(), job.stages)
    }
  }

  if meter.permitted == 0s { return none }

  // The parts have to suit the present level too.
  usage = meter.usage_at(curve, now)
  fine = usage.refined(meter.permitted?.micros() else 1)
  scale = Scale.new(curve, fine, job)
  effect = Effect.new(scale, curve, job)
  proof waits_in_parts(scale, curve, job.stages, used, meter.permitted)
  if effect.threshold.is_zero() { return none }

  if meter.permitted is some(limit) {
    // Waiting only uses more, so it has to end before the table trips or has too little for the
    // job.
    room = lesser(scale.whole, effect.threshold).sub(scale.start)
    if room.sign() <= 0 { return none }
    Waits { earliest: 0s, latest: scale.time_to_use(room, limit) - 1us }
  } else {
    Waits { earliest: try scale.time_to_regain(effect.excess(scale.start)), latest: longest }
  }
}

// Returns how long a table lasts from `now` if the job repeats with no gap, and the number of the
// run that trips it.
pub fn first_trip(curve: Curve, meter: Meter, now: Duration, job: Job) -> (Duration, Int)? {
  spec start = meter.share_at(curve, now)
  claim if result is some((after, run)) { after >= 0s and run >= 1 }
  claim every runs in 1..=Int.max_value() {
    every time: Duration {
      repeats_trip_by(curve, start, meter.permitted, job.stages, runs, time.micros())
        == (result is some((after, run)) and run <= runs and after <= time)
    }
  }

  usage = meter.usage_at(curve, now)
  scale = Scale.new(curve, usage, job)
  proof trips_at_once(scale, curve, meter, now)
  if meter.permitted is not none and scale.start.compare(scale.whole) >= 0 { return (0s, 1) }

  (safe_runs, used) = Effect.new(scale, curve, job).safe_runs(scale.start) else {
    proof no_run_trips(scale, curve, job.stages, start)
    return none
  }

  proof runs_are_safe(scale, curve, job.stages, start, safe_runs.value())
  offset = time_to_trip(scale, curve, job, used)
  proof next_run_trips(scale, curve, job.stages, start, safe_runs.value(), used.value(), offset)
  micros = safe_runs.mul_int(job.length.micros()).add_int(offset.micros())
  after = try Duration.checked_from_micros(try micros.to_int())
  (after, safe_runs.add_int(1).to_int() else panic("each run takes a microsecond or more"))
}

// Returns how far into a run a table trips, given that it starts with enough used to do so.
fn time_to_trip(scale: Scale, curve: Curve, job: Job, start: Integer) -> Duration {
  spec share = Share { top: start.value(), bottom: scale.whole.value() }
  proved require scale.is_for(curve, job.stages) and 0 <= start.value() <= scale.whole.value()
  proved require start.value() >= summary_of(scale, curve, job.stages).threshold
  claim 0s <= result <= job.length
  claim every time: Duration {
    trips_by(curve, share, job.stages, time.micros()) == (result <= time)
  }

  var used = copy start, elapsed = 0s
  for done, stage in job.stages {
    invariant elapsed.micros() == micros_in(job.stages[..done])
    invariant scale.stands_for(used.value(), used_after(curve, share, job.stages[..done]))
    invariant not trips_in(curve, share, job.stages[..done])

    permitted = curve.permitted(stage.level)
    next = used.add(scale.change(permitted, stage.length))
    spec so_far = used_after(curve, share, job.stages[..done])
    proof stay_in_parts(
      scale,
      curve.recovery,
      used.value(),
      so_far,
      permitted,
      stage.length.micros(),
    )
    if permitted is some(limit) and next.compare(scale.whole) >= 0 {
      offset = scale.time_to_use(scale.whole.sub(used), limit)
      proof this_stage_trips(scale, curve, job.stages, share, done, used.value(), offset)
      return elapsed + offset
    }

    used = greater(next, Integer.from_int(0))
    elapsed += stage.length
  }

  proof one_run(scale, curve, job.stages, start.value(), share)
  panic("a run that starts at its threshold trips")
}

// Returns the rests at `level` after each run that let the job repeat for ever from fresh, if there
// are any.
pub fn safe_rests(curve: Curve, job: Job, level: Int) -> Waits? {
  claim every length: Duration {
    if length >= 0s {
      includes(result, length) == repeats_safely(curve, job.stages + [Stage { level, length }])
    }
  }

  permitted = curve.permitted(level)
  if permitted == 0s { return none }

  // The parts have to suit the level of the rest too.
  scale = Scale.new(curve, Usage.fresh().refined(permitted?.micros() else 1), job)
  effect = Effect.new(scale, curve, job)
  proof rests_in_parts(scale, curve, job.stages, level)
  if effect.threshold.is_zero() { return none }

  // A run and its rest mustn't let the usage creep up, and have to leave room for the second run.
  // Every later run then starts as the second does. So the rest has to give back this much, or if
  // that's negative, may use as much.
  owed = greater(effect.net, effect.excess(effect.from_fresh))
  if permitted is some(limit) {
    // The rest itself mustn't trip the table, either.
    room = lesser(Integer.from_int(1).sub(owed), scale.whole.sub(effect.from_fresh))
    if room.sign() <= 0 { return none }
    Waits { earliest: 0s, latest: scale.time_to_use(room, limit) - 1us }
  } else {
    Waits { earliest: try scale.time_to_regain(owed), latest: longest }
  }
}
