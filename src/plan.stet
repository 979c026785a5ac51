// Answers the questions about a job for one table.

import ./curve { Curve }
import ./effect { Effect }
import ./job { Job }
import ./scale { Scale, greater }
import ./usage { Usage }

// Returns the shortest rest after each run that lets the job repeat for ever from fresh.
pub fn least_rest(curve: Curve, job: Job) -> Duration? {
  scale = Scale.new(curve, Usage.fresh(), job)
  effect = Effect.new(scale, curve, job)
  if effect.threshold.is_zero() { return none }

  // The rest has to stop the usage from creeping up, and to make room for the second run. Every
  // later run then starts as the second does.
  scale.time_to_regain(greater(effect.net, effect.excess(effect.from_fresh)))
}
