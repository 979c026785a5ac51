// Sums up what one run of a job does to one table, however much the table has used at the start.
// That takes three numbers, so no question about a job has to try waits or runs one by one.

part proofs/effect

import big { Integer }
import ./course { Runs, trips_in, used_after, used_after_runs }
import ./curve { Curve }
import ./job { Job, Stage }
import ./scale { Scale, divided_up, greater, lesser, stay_in_parts }
import ./share { Share }

// All three are in the parts of a Scale.
pub type Effect {
  // A run trips if it starts with this much used, or more. It's 0 if even a fresh table trips, and
  // more than the whole if the job never overloads the table.
  pub readonly threshold: Integer,
  // Any other run adds `net` to what's used, but never leaves less than a run from fresh does.
  pub readonly net: Integer,
  pub readonly from_fresh: Integer,
}

// An Effect as the proofs see it, which is in plain numbers.
pub spec data Summary { threshold: Int, net: Int, from_fresh: Int }

pub spec fn Effect.summary(self) -> Summary {
  Summary { threshold: @threshold.value(), net: @net.value(), from_fresh: @from_fresh.value() }
}

pub spec fn Summary.leaves(self, used: Int) -> Int { max(used + @net, @from_fresh) }

// What's used after some runs that don't trip.
pub spec fn Summary.leaves_after(self, used: Int, runs: Int) -> Int {
  if runs <= 0 { used } else { @leaves(@leaves_after(used, runs - 1)) }
}

pub spec fn summary_of(scale: Scale, curve: Curve, stages: [Stage]) -> Summary {
  claim result.threshold >= 0 and result.from_fresh >= max(result.net, 0)

  whole = scale.whole.value()
  last = stages.last() else return Summary { threshold: whole + 1, net: 0, from_fresh: 0 }
  before = summary_of(scale, curve, stages[..stages.size - 1])
  permitted = curve.permitted(last.level)
  change = scale.parts(permitted, last.length.micros())
  (net, from_fresh) = (before.net + change, max(before.from_fresh + change, 0))
  threshold = if permitted is none {
    before.threshold
  } else if from_fresh >= whole {
    0
  } else {
    min(before.threshold, whole - net)
  }

  Summary { threshold, net, from_fresh }
}

pub fn Effect.new(scale: Scale, curve: Curve, job: Job) -> Effect {
  claim if scale.is_for(curve, job.stages) {
    result.summary() == summary_of(scale, curve, job.stages)
  }

  zero = Integer.from_int(0)
  var threshold = scale.whole.add_int(1), net = zero, from_fresh = zero
  for done, stage in job.stages {
    invariant if scale.is_for(curve, job.stages) {
      Effect { threshold, net, from_fresh }.summary()
        == summary_of(scale, curve, job.stages[..done])
    }

    permitted = curve.permitted(stage.level)
    change = scale.change(permitted, stage.length)
    net = net.add(change)
    from_fresh = greater(from_fresh.add(change), zero)
    if permitted is not none {
      trips_fresh = from_fresh.compare(scale.whole) >= 0
      threshold = if trips_fresh { zero } else { lesser(threshold, scale.whole.sub(net)) }
    }
  }

  Effect { threshold, net, from_fresh }
}

// Returns how many runs with no gap end without a trip, and what's used after them. Returns none if
// they all do.
pub fn Effect.safe_runs(self, start: Integer) -> (Integer, Integer)? {
  spec run = @summary()
  spec first = start.value()
  claim if result is some((runs, used)) {
    runs.value() >= 0
      and used.value() == run.leaves_after(first, runs.value())
      and used.value() >= run.threshold
      and every earlier in 0..runs.value() { run.leaves_after(first, earlier) < run.threshold }
  } else {
    every runs: Runs { run.leaves_after(first, runs.count) < run.threshold }
  }

  if start.compare(@threshold) >= 0 { return (Integer.from_int(0), start) }
  second = greater(start.add(@net), @from_fresh)
  if second.compare(@threshold) >= 0 { return (Integer.from_int(1), second) }

  // From the second run on, the usage either never rises again, or rises by `net` in each run.
  if @net.sign() <= 0 { return none }
  more = divided_up(@threshold.sub(second), @net)
  (more.add_int(1), second.add(more.mul(@net)))
}
