// Answers the questions about a job for one table.

part proofs/plan

import big { Integer }
import ./course { Runs, gets_through, repeats_safely, trips_in, used_after_runs }
import ./curve { Curve }
import ./effect { Effect, Summary, many_runs, moves_evenly, one_run, summary_of }
import ./job { Job, Stage, longest }
import ./meter { Meter }
import ./scale { Scale, greater, lesser, stands_for_same, stay_in_parts }
import ./share { Share, same_is_transitive }
import ./usage { Usage }

// A range of waits, which includes both ends.
pub data Waits { earliest: Duration, latest: Duration }

pub spec fn includes(waits: Waits?, wait: Duration) -> Bool {
  waits is some(range) and range.earliest <= wait <= range.latest
}

// Returns the waits from `now` that get a table through the job with no trip, if there are any.
pub fn safe_waits(curve: Curve, meter: Meter, now: Duration, job: Job) -> Waits? {
  spec used = meter.share_at(curve, now)
  claim every wait: Duration {
    if wait >= 0s {
      includes(result, wait)
        == gets_through(curve, used, meter.permitted, wait.micros(), job.stages)
    }
  }

  if meter.permitted == 0s { return none }

  // The parts have to suit the present level too.
  usage = meter.usage_at(curve, now)
  fine = usage.refined(meter.permitted?.micros() else 1)
  scale = Scale.new(curve, fine, job)
  effect = Effect.new(scale, curve, job)
  proof same_is_transitive(used, usage.share(), fine.share())
  proof stands_for_same(scale, scale.start.value(), fine.share(), used)
  proof waits_in_parts(scale, curve, job.stages, used, meter.permitted)
  if effect.threshold.is_zero() { return none }

  if meter.permitted is some(limit) {
    // Waiting only uses more, so it has to end before the table trips or has too little for the
    // job.
    room = lesser(scale.whole, effect.threshold).sub(scale.start)
    if room.sign() <= 0 { return none }
    Waits { earliest: 0s, latest: scale.time_to_use(room, limit) - 1us }
  } else {
    Waits { earliest: try scale.time_to_regain(effect.excess(scale.start)), latest: longest }
  }
}

// Returns how long a table lasts if the job repeats with no gap, and the number of the run that
// trips it. Until the job starts, it's at a level that's permitted for `present`.
pub fn first_trip(curve: Curve, usage: Usage, present: Duration?, job: Job) -> (Duration, Int)? {
  scale = Scale.new(curve, usage, job)
  if present is not none and scale.start.compare(scale.whole) >= 0 { return (0s, 1) }

  (safe_runs, used) = try Effect.new(scale, curve, job).safe_runs(scale.start)
  micros =
    safe_runs.mul_int(job.length.micros()).add_int(time_to_trip(scale, curve, job, used).micros())
  after = try Duration.checked_from_micros(try micros.to_int())
  (after, safe_runs.add_int(1).to_int() else panic("each run takes a microsecond or more"))
}

// Returns how far into a run a table trips, given that it starts with enough used to do so.
fn time_to_trip(scale: Scale, curve: Curve, job: Job, start: Integer) -> Duration {
  proved require scale.is_for(curve, job.stages) and 0 <= start.value() <= scale.whole.value()

  var used = copy start, elapsed = 0s
  for stage in job.stages {
    invariant 0 <= used.value() <= scale.whole.value()

    permitted = curve.permitted(stage.level)
    next = used.add(scale.change(permitted, stage.length))
    if permitted is some(limit) and next.compare(scale.whole) >= 0 {
      return elapsed + scale.time_to_use(scale.whole.sub(used), limit)
    }

    used = greater(next, Integer.from_int(0))
    elapsed += stage.length
  }

  panic("a run that starts at its threshold trips")
}

// Returns the shortest rest after each run that lets the job repeat for ever from fresh.
pub fn least_rest(curve: Curve, job: Job) -> Duration? {
  claim if result is some(least) { least >= 0s }
  claim every rest: Duration {
    if rest >= 0s {
      repeats_safely(curve, job.stages, rest.micros()) == (result is some(least) and least <= rest)
    }
  }

  scale = Scale.new(curve, Usage.fresh(), job)
  effect = Effect.new(scale, curve, job)
  prove every rest: Duration {
    if rest >= 0s {
      repeats_safely(curve, job.stages, rest.micros())
        == is_enough(effect.summary(), scale.regained.value() * rest.micros())
    }
  } by {
    if rest >= 0s { rest_is_enough(scale, curve, job.stages, rest.micros()) }
  }

  if effect.threshold.is_zero() { return none }

  // The rest has to stop the usage from creeping up, and to make room for the second run. Every
  // later run then starts as the second does.
  scale.time_to_regain(greater(effect.net, effect.excess(effect.from_fresh)))
}
