// Says exactly whether two bands' outcome rates differ by as much as a limit asks.
//
// The specs are for bands of n1 and n2 rows, with e1 and e2 events. They multiply out the
// fractions.

part proofs/contrast

import big
import ./squared_error { exact_one, rate }
import ./tally { Tally }

// This many basis points make a rate of 1.
pub const basis_points = 10_000

pub spec fn gap_reaches(n1: Int, e1: Int, n2: Int, e2: Int, least: Int) -> Bool {
  10_000 * max(e1 * n2 - e2 * n1, e2 * n1 - e1 * n2) >= least * n1 * n2
}

pub spec fn chi_square_reaches(n1: Int, e1: Int, n2: Int, e2: Int, least: Int) -> Bool {
  if e1 * n2 == e2 * n1 { return least <= 0 }

  (n, e) = (n1 + n2, e1 + e2)
  n * (e1 * n2 - e2 * n1) * (e1 * n2 - e2 * n1) >= least * (n1 * n2 * e * (n - e))
}

// Returns true if the rates differ by at least that many basis points.
pub fn have_gap(a: Tally, b: Tally, least: Int) -> Bool {
  proved require a.rows > 0 and b.rows > 0

  claim result == gap_reaches(a.rows, a.events, b.rows, b.events, least)

  if least <= 0 { return true }
  least <= basis_points and basis_points * difference(a, b) >= i128(a.rows) * b.rows * least
}

// Returns the gap in basis points, as a numerator and a denominator.
pub fn gap_fraction(n1: Int, e1: Int, n2: Int, e2: Int) -> (big.Integer, big.Integer) {
  proved require 0 <= e1 <= n1 and 0 <= e2 <= n2

  claim every least: Int {
    (result.0.value() >= result.1.value() * least) == gap_reaches(n1, e1, n2, e2, least)
  }

  apart = big.Integer.from_i128(i128(e1) * n2 - i128(e2) * n1).abs()
  (apart.mul_int(basis_points), big.Integer.from_int(n1).mul_int(n2))
}

// Up to this many rows in each band, a chi-square is compared without big integers. The search may
// weigh every three places to cut, so it can't afford those for a column of any usual size.
const most_quick_rows = 1 << 31

// Returns true if the two bands have at least that chi-square.
pub fn have_chi_square(a: Tally, b: Tally, least: Int) -> Bool {
  proved require a.rows > 0 and b.rows > 0

  claim result == chi_square_reaches(a.rows, a.events, b.rows, b.events, least)

  if least <= 0 {
    proof any_bands_reach_zero(a, b, least)
    return true
  }

  if a.rows > most_quick_rows or b.rows > most_quick_rows {
    (top, bottom) = chi_square_fraction(a.rows, a.events, b.rows, b.events)
    return top.compare(bottom.mul_int(least)) >= 0
  }

  proof products_are_small(a, b)
  apart = difference(a, b)
  (rows, events) = (a.rows + b.rows, a.events + b.events)
  sizes = i128(a.rows) * b.rows
  outcomes = i128(events) * (rows - events)
  apart > 0 and is_product_at_least(rows, apart * apart, least, sizes * outcomes)
}

// Returns the chi-square as a numerator and a denominator.
pub fn chi_square_fraction(n1: Int, e1: Int, n2: Int, e2: Int) -> (big.Integer, big.Integer) {
  proved require 0 <= e1 <= n1 and 0 <= e2 <= n2

  claim result.1.value() > 0
  claim every least: Int {
    (result.0.value() >= result.1.value() * least) == chi_square_reaches(n1, e1, n2, e2, least)
  }

  apart = big.Integer.from_i128(i128(e1) * n2 - i128(e2) * n1)
  if apart.is_zero() { return (apart, big.Integer.from_int(1)) }

  rows = big.Integer.from_int(n1).add_int(n2)
  events = big.Integer.from_int(e1).add_int(e2)
  (rows.mul(apart).mul(apart), events.mul(rows.sub(events)).mul_int(n1).mul_int(n2))
}

const half_width: i128 = 1 << 63

// Compares products that are too wide for an i128, by working out their high and low parts.
fn is_product_at_least(a: Int, wide_a: i128, b: Int, wide_b: i128) -> Bool {
  proved require a >= 0 and b >= 0
  proved require 0 <= wide_a <= half_width * half_width and 0 <= wide_b <= half_width * half_width

  claim result == (a * wide_a >= b * wide_b)

  high = (wide_a / half_width) * a - (wide_b / half_width) * b
  low = (wide_a % half_width) * a - (wide_b % half_width) * b
  high + (low >> 63) >= 0
}

// Returns the difference between the rates, times both bands' rows.
fn difference(a: Tally, b: Tally) -> i128 {
  (i128(a.events) * b.rows - i128(b.events) * a.rows).abs()
}
