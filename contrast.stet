// Says exactly whether two bands' outcome rates differ by as much as a limit asks.
//
// The specs are for bands of n1 and n2 rows, with e1 and e2 events. They multiply out the
// fractions.

import ./tally { Tally }

// This many basis points make a rate of 1.
pub const basis_points = 10_000

pub spec fn gap_reaches(n1: Int, e1: Int, n2: Int, e2: Int, least: Int) -> Bool {
  10_000 * max(e1 * n2 - e2 * n1, e2 * n1 - e1 * n2) >= least * n1 * n2
}

// Returns true if the rates differ by at least that many basis points.
pub fn have_gap(a: Tally, b: Tally, least: Int) -> Bool {
  proved require a.rows > 0 and b.rows > 0

  claim result == gap_reaches(a.rows, a.events, b.rows, b.events, least)

  if least <= 0 { return true }
  least <= basis_points and basis_points * difference(a, b) >= i128(a.rows) * b.rows * least
}

// Returns the difference between the rates, times both bands' rows.
fn difference(a: Tally, b: Tally) -> i128 {
  (i128(a.events) * b.rows - i128(b.events) * a.rows).abs()
}
