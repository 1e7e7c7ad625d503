// Compares bands by the squared error of predicting each outcome by its band's rate.
//
// An error is a sum of fractions, so rounding could turn a tie into a win. An estimate says how far
// off it may be, and the cases that it can't decide are worked out in big integers.

part proofs/squared_error

import big
import ./tally { Tally }

spec fn factorial(n: Int) -> Int {
  claim result >= 1

  if n <= 0 { 1 } else { n * factorial(n - 1) }
}

// Claims have no fractions, so they count rates and errors in a unit that's small enough to make
// each a whole number. This is 1 in that unit, and every possible number of rows divides it.
pub spec fn exact_one() -> Int {
  opaque

  claim result >= 1

  factorial(Size.largest())
}

pub spec fn rate(band: Tally) -> Int {
  opaque

  claim result >= 0 and result * band.rows == band.events * exact_one()

  if band.rows == 0 { return 0 }
  proof unit_is_multiple(band.rows)
  band.events * (exact_one() / band.rows)
}

// Adds up (outcome - rate)^2 over the band's rows.
pub spec fn squared_error(band: Tally) -> Int {
  opaque

  (band.rows - band.events) * rate(band)
}

pub spec fn total_error(bands: [Tally]) -> Int { bands.sum(band => squared_error(band)) }

const fixed_point_one: i128 = 1 << 64

// Limits on an error, in fixed point.
pub data Estimate { low: i128 = 0, high: i128 = 0 }

pub spec fn Estimate.is_for_rows(self, rows: Int) -> Bool {
  0 <= @low <= @high <= (fixed_point_one + 1) * rows
}

pub spec fn Estimate.holds(self, error: Int) -> Bool {
  @low * exact_one() <= error * fixed_point_one <= @high * exact_one()
}

// Says that a number in fixed point is at most the error.
pub spec fn is_at_most(fixed: Int, error: Int) -> Bool {
  fixed * exact_one() <= error * fixed_point_one
}

// Returns the estimate for one more band.
pub fn Estimate.with_band(self, band: Tally) -> Estimate {
  proved require band.rows > 0 and @is_for_rows(Size.largest())

  claim 0 <= result.low - @low <= result.high - @high <= (fixed_point_one + 1) * band.rows
  claim (result.low - @low) * exact_one()
    <= squared_error(band) * fixed_point_one
    <= (result.high - @high) * exact_one()

  rounded = fixed_point_one * band.events / band.rows
  others = band.rows - band.events
  proof rounding_is_close(band, rounded)
  Estimate { low: @low + rounded * others, high: @high + (rounded + 1) * others }
}

// Returns true if this error is sure to be the lower of the two.
pub fn Estimate.is_below(self, other: Estimate) -> Bool { @high < other.low }

// Returns -1, 0 or 1, as the error of `a` is less than, equal to or greater than that of `b`.
pub fn compare_errors(a: [Tally], b: [Tally]) -> Int {
  proved require every band in a { band.rows > 0 } and every band in b { band.rows > 0 }

  claim (result < 0) == (total_error(a) < total_error(b))
  claim (result == 0) == (total_error(a) == total_error(b))

  if a == b { return 0 }

  (a_numerator, a_denominator) = error_fraction(a)
  (b_numerator, b_denominator) = error_fraction(b)
  proof fractions_compare(
    total_error(a),
    a_numerator.value(),
    a_denominator.value(),
    total_error(b),
    b_numerator.value(),
    b_denominator.value(),
  )
  a_numerator.mul(b_denominator).compare(b_numerator.mul(a_denominator))
}

// Returns the bands' error as a numerator and a denominator.
fn error_fraction(bands: [Tally]) -> (big.Integer, big.Integer) {
  proved require every band in bands { band.rows > 0 }

  claim is_fraction(total_error(bands), result.0.value(), result.1.value())

  var numerator = big.Integer.from_int(0), denominator = big.Integer.from_int(1)
  for at, band in bands {
    // The fraction is exactly the error of the bands so far.
    invariant is_fraction(total_error(bands[..at]), numerator.value(), denominator.value())

    proof fraction_grows(total_error(bands[..at]), numerator.value(), denominator.value(), band)
    added = denominator.mul_int(band.events).mul_int(band.rows - band.events)
    numerator = numerator.mul_int(band.rows).add(added)
    denominator = denominator.mul_int(band.rows)
  }

  (numerator, denominator)
}
