// Reports how much the bands on each side of a cut point differ.

import big
import ./contrast { chi_square_fraction, gap_fraction }

// A band's counts as the caller stored them. They may be unsound, or too large for a Tally.
pub data Counts { rows: Int, events: Int }

// Each figure is rounded, but is never below a whole number that its exact value reaches.
pub data Evidence {
  // The difference between the two rates in basis points, which is never negative.
  gap: F64,
  chi_square: F64,
}

pub fn evidence_between(a: Counts, b: Counts) -> Evidence {
  proved require 0 <= a.events <= a.rows and 0 <= b.events <= b.rows and a.rows > 0 and b.rows > 0

  Evidence {
    gap: figure_for(gap_fraction(a.rows, a.events, b.rows, b.events)),
    chi_square: figure_for(chi_square_fraction(a.rows, a.events, b.rows, b.events)),
  }
}

fn figure_for(fraction: (big.Integer, big.Integer)) -> F64 {
  (top, bottom) = fraction
  nearest = top.divide_to_float(bottom) else panic("a figure is at most 2^64")
  whole = big.Integer.from_float(nearest) else panic("the quotient is finite")

  // Past 2^53, floats skip whole numbers, so the nearest may be below a limit that's met.
  is_too_low = whole.add_int(1).mul(bottom).compare(top) <= 0
  if is_too_low { nearest.nextafter(F64.infinity()) } else { nearest }
}
