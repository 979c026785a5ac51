// Cuts one table's tolerance into equal parts, so small that each microsecond of a plan uses or
// gives back a whole number of them. A plan is then exact, with no fractions to add or compare.

part proofs/scale

import big { Integer }
import ./course { stay_trips }
import ./curve { Curve, Recovery }
import ./job { Job, Stage }
import ./share { Share, same_after, same_is_transitive }
import ./usage { Usage }

pub type Scale {
  // How many parts there are, and how many of them are used when the plan begins.
  pub readonly whole: Integer,
  pub readonly start: Integer,
  // How many come back in each microsecond at a safe level.
  pub readonly regained: Integer,
}
  claim @whole.value() > 0 and @regained.value() >= 0

// This many parts are the same as that share of the tolerance.
pub spec fn Scale.stands_for(self, parts: Int, share: Share) -> Bool {
  0 <= parts <= @whole.value() and share.is_same(Share { top: parts, bottom: @whole.value() })
}

spec fn divides(permitted: Duration?, number: Int) -> Bool {
  if permitted is some(limit) and limit > 0s { number % limit.micros() == 0 }
}

spec fn keeps_divisors(number: Int, multiple: Int) -> Bool {
  every permitted: Duration? {
    if divides(permitted, number) { divides(permitted, multiple) }
  }
}

// Each microsecond at this level uses a whole number of parts.
pub spec fn Scale.suits(self, permitted: Duration?) -> Bool { divides(permitted, @whole.value()) }

pub spec fn Scale.recovers_at(self, recovery: Recovery) -> Bool {
  recovery.per > 0s
    and @regained.value() * 100 * recovery.per.micros() == recovery.percent * @whole.value()
}

pub spec fn Scale.is_for(self, curve: Curve, stages: [Stage]) -> Bool {
  @recovers_at(curve.recovery)
    and every stage in stages { stage.length >= 0s and @suits(curve.permitted(stage.level)) }
}

// What `change` works out.
pub spec fn Scale.parts(self, permitted: Duration?, micros: Int) -> Int {
  opaque

  claim if permitted is none { result == -(@regained.value() * micros) }
  claim if micros >= 0 {
    if permitted is none { result <= 0 } else { result >= 0 }
  }

  match permitted {
    none => -(@regained.value() * micros)
    some(limit) if limit <= 0s => @whole.value()
    some(limit) => @whole.value() / limit.micros() * micros
  }
}

// Returns a scale that starts at `usage`, and suits the recovery and each stage of the job. It also
// suits a wait or a rest at a level that's permitted for `pause`.
pub fn Scale.new(curve: Curve, usage: Usage, job: Job, pause: Duration?) -> Scale {
  claim result.is_for(curve, job.stages) and result.suits(pause)
  claim result.stands_for(result.start.value(), usage.share())

  per = curve.recovery.per.micros()
  var fine = usage.refined(per)
  fit(edit fine, pause)
  for done, stage in job.stages {
    invariant divides(curve.recovery.per, fine.denominator.value())
    invariant divides(pause, fine.denominator.value())
    invariant every earlier in job.stages[..done] {
      divides(curve.permitted(earlier.level), fine.denominator.value())
    }

    spec coarse = fine
    fit(edit fine, curve.permitted(stage.level))
    proof same_is_transitive(fine.share(), coarse.share(), usage.share())
  }

  proof all_still_divide(fine.denominator.value(), fine.denominator.value() * 100)
  Scale {
    whole: fine.denominator.mul_int(100),
    start: fine.numerator,
    regained: divided_up(fine.denominator, Integer.from_int(per)).mul_int(curve.recovery.percent),
  }
}

// Cuts a usage finer, so that each microsecond at one more level is a whole number of its parts.
inline fn fit(edit usage: Usage, permitted: Duration?) {
  spec coarse = old usage
  claim usage.share().is_same(coarse.share()) and divides(permitted, usage.denominator.value())
  claim keeps_divisors(coarse.denominator.value(), usage.denominator.value())

  if permitted is some(limit) and limit > 0s { usage = usage.refined(limit.micros()) }
}

// Returns how many parts are used in each microsecond at a level that's permitted for `limit`.
pub fn Scale.rate(self, limit: Duration) -> Integer {
  require limit > 0s
  claim if @suits(limit) { result.value() == @whole.value() / limit.micros() }

  divided_up(@whole, Integer.from_int(limit.micros()))
}

// Returns how many parts a stay at one level uses, which is negative if they come back. It doesn't
// stop at nothing or at the whole.
pub fn Scale.change(self, permitted: Duration?, length: Duration) -> Integer {
  claim if @suits(permitted) { result.value() == @parts(permitted, length.micros()) }

  match permitted {
    none => @regained.mul_int(-length.micros())
    some(limit) if limit <= 0s => @whole
    some(limit) => @rate(limit).mul_int(length.micros())
  }
}

// Returns the shortest time that uses at least `parts`, which are no more than the whole, at a
// level that's permitted for `limit`.
pub fn Scale.time_to_use(self, parts: Integer, limit: Duration) -> Duration {
  proved require 0 <= parts.value() <= @whole.value() and limit >= 0s and @suits(limit)
  claim 0s <= result <= limit
  claim every time: Duration {
    if time >= 0s {
      (result <= time) == (@parts(limit, time.micros()) >= parts.value())
    }
  }

  micros = divided_up(parts.mul_int(limit.micros()), @whole).to_int()
  (micros else panic("the whole lasts no longer than the limit")) * 1us
}

// Returns the shortest time at a safe level that gives back at least `parts`, or none if no
// Duration is long enough.
pub fn Scale.time_to_regain(self, parts: Integer) -> Duration? {
  claim if result is some(least) { least >= 0s }
  claim every time: Duration {
    if time >= 0s {
      (result is some(least) and least <= time)
        == (@regained.value() * time.micros() >= parts.value())
    }
  }

  if parts.sign() <= 0 { return 0s }
  if @regained.is_zero() { return none }
  Duration.checked_from_micros(try divided_up(parts, @regained).to_int())
}

pub fn divided_up(top: Integer, bottom: Integer) -> Integer {
  require bottom.sign() > 0
  claim (result.value() - 1) * bottom.value() < top.value() <= result.value() * bottom.value()

  top.div_rounded(bottom, :ceiling) else panic("the divisor is positive")
}

pub fn greater(a: Integer, b: Integer) -> Integer {
  if a.compare(b) >= 0 { a } else { b }
}

pub fn lesser(a: Integer, b: Integer) -> Integer {
  if a.compare(b) <= 0 { a } else { b }
}
