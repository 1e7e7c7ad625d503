// Compares bands by the squared error of predicting each outcome by its band's rate. A band's error
// is its rate times its rows that aren't events.
//
// An error is a sum of fractions, so rounding could turn a tie into a win. An estimate says how far
// off it may be, and the rare cases that it can't decide are worked out in big integers.

import big
import ./tally { Tally }

const fixed_point_one: i128 = 1 << 64

// Limits on an error, in fixed point.
pub data Estimate { low: i128 = 0, high: i128 = 0 }

pub spec fn Estimate.is_for_rows(self, rows: Int) -> Bool {
  0 <= @low <= @high <= (fixed_point_one + 1) * rows
}

pub fn Estimate.with_band(self, band: Tally) -> Estimate {
  proved require band.rows > 0 and @is_for_rows(Size.largest())

  claim 0 <= result.low - @low <= result.high - @high <= (fixed_point_one + 1) * band.rows

  rate = fixed_point_one * band.events / band.rows
  others = band.rows - band.events
  Estimate { low: @low + rate * others, high: @high + rate * others + others }
}

// Returns -1, 0 or 1, as the error of `a` is less than, equal to or greater than that of `b`.
pub fn compare_errors(a: [Tally], b: [Tally]) -> Int {
  if a == b { return 0 }

  (a_numerator, a_denominator) = error_fraction(a)
  (b_numerator, b_denominator) = error_fraction(b)
  a_numerator.mul(b_denominator).compare(b_numerator.mul(a_denominator))
}

// Returns the bands' error as a numerator and a denominator.
fn error_fraction(bands: [Tally]) -> (big.Integer, big.Integer) {
  var numerator = big.Integer.from_int(0), denominator = big.Integer.from_int(1)
  for band in bands {
    added = denominator.mul_int(band.events).mul_int(band.rows - band.events)
    numerator = numerator.mul_int(band.rows).add(added)
    denominator = denominator.mul_int(band.rows)
  }

  (numerator, denominator)
}
