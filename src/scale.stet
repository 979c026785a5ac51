// Cuts one table's tolerance into equal parts, so small that each microsecond of a plan uses or
// gives back a whole number of them. A plan is then exact, with no fractions to add or compare.

import big { Integer }
import ./curve { Curve }
import ./job { Job }
import ./usage { Usage }

pub type Scale {
  // How many parts there are, and how many of them are used when the plan begins.
  pub readonly whole: Integer,
  pub readonly start: Integer,
  // How many come back in each microsecond at a safe level.
  pub readonly regained: Integer,
}

pub fn Scale.new(curve: Curve, usage: Usage, job: Job) -> Scale {
  per = curve.recovery.per.micros()
  var fine = usage.refined(per)
  for stage in job.stages {
    if curve.permitted(stage.level) is some(limit) and limit > 0s {
      fine = fine.refined(limit.micros())
    }
  }

  Scale {
    whole: fine.denominator.mul_int(100),
    start: fine.numerator,
    regained: divided_up(fine.denominator, Integer.from_int(per)).mul_int(curve.recovery.percent),
  }
}

// Returns how many parts are used in each microsecond at a level that's permitted for `limit`.
pub fn Scale.rate(self, limit: Duration) -> Integer {
  require limit > 0s

  divided_up(@whole, Integer.from_int(limit.micros()))
}

// Returns how many parts a stay at one level uses, which is negative if they come back. It doesn't
// stop at nothing or at the whole.
pub fn Scale.change(self, permitted: Duration?, length: Duration) -> Integer {
  match permitted {
    none => @regained.mul_int(-length.micros())
    some(limit) if limit <= 0s => @whole
    some(limit) => @rate(limit).mul_int(length.micros())
  }
}

// Returns the shortest time that uses at least `parts`, which are no more than the whole, at a
// level that's permitted for `limit`.
pub fn Scale.time_to_use(self, parts: Integer, limit: Duration) -> Duration {
  micros = divided_up(parts.mul_int(limit.micros()), @whole).to_int()
  (micros else panic("the whole lasts no longer than the limit")) * 1us
}

// Returns the shortest time at a safe level that gives back at least `parts`, or none if no
// Duration is long enough.
pub fn Scale.time_to_regain(self, parts: Integer) -> Duration? {
  if parts.sign() <= 0 { return 0s }
  if @regained.is_zero() { return none }
  Duration.checked_from_micros(try divided_up(parts, @regained).to_int())
}

pub fn divided_up(top: Integer, bottom: Integer) -> Integer {
  top.div_rounded(bottom, :up) else panic("the divisor is positive")
}

pub fn greater(a: Integer, b: Integer) -> Integer {
  if a.compare(b) >= 0 { a } else { b }
}

pub fn lesser(a: Integer, b: Integer) -> Integer {
  if a.compare(b) <= 0 { a } else { b }
}
