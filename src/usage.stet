// How much of a table's tolerance has been used, as an exact percentage.
//
// It's a fraction of big integers and not a float, so that a third and two thirds make exactly a
// whole, and no error builds up however long a monitor runs.

import big { Integer }
import ./share { Share }

pub type Usage { pub readonly numerator: Integer, pub readonly denominator: Integer }
  claim @denominator.value() > 0
  claim 0 <= @numerator.value() <= 100 * @denominator.value()

pub spec fn Usage.is_fresh(self) -> Bool { @numerator.value() == 0 }
pub spec fn Usage.is_spent(self) -> Bool { @numerator.value() == 100 * @denominator.value() }

pub spec fn Usage.share(self) -> Share {
  Share { top: @numerator.value(), bottom: 100 * @denominator.value() }
}

pub fn Usage.fresh() -> Usage {
  claim result.is_fresh()

  Usage { numerator: Integer.from_int(0), denominator: Integer.from_int(1) }
}

pub fn Usage.spent() -> Usage {
  claim result.is_spent()

  Usage { numerator: Integer.from_int(100), denominator: Integer.from_int(1) }
}

// Returns the usage after it has risen by `percent` in every `per` microseconds, for `elapsed`
// microseconds. A negative percent makes it fall, and it stops at 0 and at 100 percent.
pub fn Usage.after(self, percent: Int, per: Int, elapsed: Int) -> Usage {
  require per > 0
  claim result.share().is_same(@share().plus(percent * elapsed, 100 * per))

  // The new denominator is the least common multiple, so that it's bounded by the durations in the
  // table, and doesn't grow with the number of samples.
  (own_factor, per_factor) = cofactors(@denominator, per)
  denominator = @denominator.mul_int(own_factor)
  numerator = @numerator.mul_int(own_factor).add(per_factor.mul_int(percent).mul_int(elapsed))

  // That's the same as the plain sum of the two fractions.
  spec top = @numerator.value() * per + percent * elapsed * @denominator.value()
  spec bottom = @denominator.value() * per
  proof same_fraction(numerator.value(), denominator.value(), top, bottom, per, own_factor)

  if numerator.sign() <= 0 { return Usage.fresh() }
  if numerator.compare(denominator.mul_int(100)) >= 0 { return Usage.spent() }
  Usage { numerator, denominator }
}

// Returns the same usage, with a denominator that `divisor` divides too.
pub fn Usage.refined(self, divisor: Int) -> Usage {
  require divisor > 0
  claim result.share().is_same(@share())
  claim result.denominator.value() % divisor == 0
  claim result.denominator.value() % @denominator.value() == 0

  (factor, _) = cofactors(@denominator, divisor)
  Usage { numerator: @numerator.mul_int(factor), denominator: @denominator.mul_int(factor) }
}

// Multiplying above and below the line doesn't change a fraction, or which side of a limit it's on.
proof fn same_fraction(a: Int, b: Int, c: Int, d: Int, left: Int, right: Int) {
  require left > 0, right > 0, a * left == c * right, b * left == d * right
  claim a * d == c * b
  claim (a <= 0) == (c <= 0)
  claim (a >= 100 * b) == (c >= 100 * d)
}

// Returns the least factors that make the two numbers equal: the first's, and then the second's.
fn cofactors(large: Integer, small: Int) -> (Int, Integer) {
  require small > 0
  claim result.0 > 0 and large.value() * result.0 == small * result.1.value()

  division = large.div_rem_floor(Integer.from_int(small)) else panic("the divisor is positive")
  remainder = division.remainder.to_int() else panic("a remainder is less than its divisor")
  common = small.gcd(remainder)
  factor = small / common
  (factor, division.quotient.mul_int(factor).add_int(remainder / common))
}

// Returns the fewest whole microseconds that use up what's left, at a level that's permitted for
// `permitted` microseconds from fresh.
pub fn Usage.time_left(self, permitted: Int) -> Int {
  require permitted >= 0

  spec whole = 100 * @denominator.value()
  claim (result - 1) * whole < (whole - @numerator.value()) * permitted <= result * whole

  all = @denominator.mul_int(100)
  needed = all.sub(@numerator).mul_int(permitted)
  micros = needed.div_rounded(all, :up) else panic("the denominator is positive")
  micros.to_int() else panic("the time left is at most the time permitted")
}

// Returns the nearest float to the fraction that's used, from 0 to 1.
pub fn Usage.fraction(self) -> F64 {
  @numerator.divide_to_float(@denominator.mul_int(100)) else panic("a usage is from 0 to 1")
}
