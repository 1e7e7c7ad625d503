// Shows that rates are exact in the unit that the claims use.

part of squared_error

// Returns the product of the numbers up to `n`, leaving out `factor`.
spec fn factorial_without(n: Int, factor: Int) -> Int {
  if n <= 0 {
    1
  } else if n == factor {
    factorial(n - 1)
  } else {
    n * factorial_without(n - 1, factor)
  }
}

proof fn factorial_is_multiple(n: Int, factor: Int) {
  require 1 <= factor <= n

  claim factorial(n) == factorial_without(n, factor) * factor

  if factor < n { factorial_is_multiple(n - 1, factor) }
}

proof fn unit_is_multiple(rows: Int) {
  require 1 <= rows <= Size.largest()

  claim exact_one() / rows * rows == exact_one()

  factorial_is_multiple(Size.largest(), rows)
}

// The short formula is the real one: an event is off by 1 - rate, and any other row by the rate.
pub proof fn error_is_a_sum_of_squares(band: Tally) {
  spec miss = exact_one() - rate(band)

  claim squared_error(band) * exact_one()
    == band.events * miss * miss + (band.rows - band.events) * rate(band) * rate(band)
}

// Joining two bands that have the same rate changes neither the rate nor the error.
pub proof fn joining_keeps_error(a: Tally, b: Tally, joined: Tally) {
  require a.rows > 0, b.rows > 0, a.events * b.rows == b.events * a.rows
  require joined.rows == a.rows + b.rows, joined.events == a.events + b.events

  claim rate(joined) == rate(a) and rate(joined) == rate(b)
  claim squared_error(joined) == squared_error(a) + squared_error(b)
}

proof fn rounding_is_close(band: Tally, rounded: Int) {
  require band.rows > 0, rounded == fixed_point_one * band.events / band.rows

  spec others = band.rows - band.events

  claim rounded * others * exact_one() <= squared_error(band) * fixed_point_one
  claim squared_error(band) * fixed_point_one <= (rounded * others + others) * exact_one()

  mul_monotonic(rounded * band.rows, fixed_point_one * band.events, exact_one())
  mul_monotonic(rounded * exact_one(), rate(band) * fixed_point_one, others)
  mul_monotonic(rate(band) * fixed_point_one, (rounded + 1) * exact_one(), others)
}

spec fn is_fraction(error: Int, numerator: Int, denominator: Int) -> Bool {
  denominator > 0 and error * denominator == numerator * exact_one()
}

proof fn fraction_grows(error: Int, numerator: Int, denominator: Int, band: Tally) {
  require is_fraction(error, numerator, denominator), band.rows > 0

  claim is_fraction(
    error + squared_error(band),
    numerator * band.rows + denominator * band.events * (band.rows - band.events),
    denominator * band.rows,
  )
}

proof fn fractions_compare(a: Int, a_top: Int, a_bottom: Int, b: Int, b_top: Int, b_bottom: Int) {
  require is_fraction(a, a_top, a_bottom), is_fraction(b, b_top, b_bottom)

  claim (a < b) == (a_top * b_bottom < b_top * a_bottom)
  claim (a == b) == (a_top * b_bottom == b_top * a_bottom)
}
