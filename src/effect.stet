// Sums up what one run of a job does to one table, however much the table has used at the start.
// That takes three numbers, so no question about a job has to try waits or runs one by one.

import big { Integer }
import ./curve { Curve }
import ./job { Job }
import ./scale { Scale, divided_up, greater, lesser }

// All three are in the parts of a Scale.
pub type Effect {
  // A run trips if it starts with this much used, or more. It's 0 if even a fresh table trips, and
  // more than the whole if the job never overloads the table.
  pub readonly threshold: Integer,
  // Any other run adds `net` to what's used, but never leaves less than a run from fresh does.
  pub readonly net: Integer,
  pub readonly from_fresh: Integer,
}

pub fn Effect.new(scale: Scale, curve: Curve, job: Job) -> Effect {
  zero = Integer.from_int(0)
  var threshold = scale.whole.add_int(1), net = zero, from_fresh = zero
  for stage in job.stages {
    permitted = curve.permitted(stage.level)
    change = scale.change(permitted, stage.length)
    net = net.add(change)
    from_fresh = greater(from_fresh.add(change), zero)
    if permitted is not none {
      trips_fresh = from_fresh.compare(scale.whole) >= 0
      threshold = if trips_fresh { zero } else { lesser(threshold, scale.whole.sub(net)) }
    }
  }

  Effect { threshold, net, from_fresh }
}

// Returns how much of `used` has to come back before a run won't trip, which may be 0 or less.
pub fn Effect.excess(self, used: Integer) -> Integer { used.sub(@threshold).add_int(1) }

// Returns how many runs with no gap end without a trip, and what's used after them. Returns none if
// they all do.
pub fn Effect.safe_runs(self, start: Integer) -> (Integer, Integer)? {
  if start.compare(@threshold) >= 0 { return (Integer.from_int(0), start) }
  second = greater(start.add(@net), @from_fresh)
  if second.compare(@threshold) >= 0 { return (Integer.from_int(1), second) }

  // From the second run on, the usage either never rises again, or rises by `net` in each run.
  if @net.sign() <= 0 { return none }
  more = divided_up(@threshold.sub(second), @net)
  (more.add_int(1), second.add(more.mul(@net)))
}
