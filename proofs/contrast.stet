// Bounds the products in a chi-square, and shows that a limit of zero asks nothing.

part of contrast

proof fn products_are_small(a: Tally, b: Tally) {
  require a.rows <= most_quick_rows, b.rows <= most_quick_rows

  spec apart = (a.events * b.rows - b.events * a.rows).abs()
  spec events = a.events + b.events
  spec outcomes = events * (a.rows + b.rows - events)

  claim 0 <= apart * apart <= 1 << 126
  claim 0 <= (a.rows * b.rows) * outcomes <= 1 << 126

  product_is_at_most(a.events, b.rows, 1 << 31, 1 << 31)
  product_is_at_most(b.events, a.rows, 1 << 31, 1 << 31)
  product_is_at_most(apart, apart, 1 << 62, 1 << 62)
  product_is_at_most(a.rows, b.rows, 1 << 31, 1 << 31)
}

proof fn product_is_at_most(a: Int, b: Int, most_a: Int, most_b: Int) {
  require 0 <= a <= most_a, 0 <= b <= most_b

  claim 0 <= a * b <= most_a * most_b
}

pub proof fn any_bands_reach_zero(a: Tally, b: Tally, least: Int) {
  require least <= 0

  claim gap_reaches(a.rows, a.events, b.rows, b.events, least)
  claim chi_square_reaches(a.rows, a.events, b.rows, b.events, least)

  apart = a.events * b.rows - b.events * a.rows
  (rows, events) = (a.rows + b.rows, a.events + b.events)
  mul_nonnegative(rows, apart * apart)
  mul_nonnegative(a.rows * b.rows, events)
}

// So a gap depends on the two rates alone.
pub proof fn gap_is_between_rates(a: Tally, b: Tally, least: Int) {
  require a.rows > 0, b.rows > 0

  claim gap_reaches(a.rows, a.events, b.rows, b.events, least)
    == (10_000 * (rate(a) - rate(b)).abs() >= least * exact_one())

  sizes = a.rows * b.rows
  apart = a.events * b.rows - b.events * a.rows
  signs_agree(
    10_000 * (rate(a) - rate(b)) - least * exact_one(),
    sizes,
    10_000 * apart - least * sizes,
    exact_one(),
  )
  signs_agree(
    10_000 * (rate(b) - rate(a)) - least * exact_one(),
    sizes,
    -10_000 * apart - least * sizes,
    exact_one(),
  )
}

proof fn signs_agree(a: Int, a_factor: Int, b: Int, b_factor: Int) {
  require a_factor > 0, b_factor > 0, a * a_factor == b * b_factor

  claim (a >= 0) == (b >= 0)
}
