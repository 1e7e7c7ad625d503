import random
import ./contrast { have_chi_square, have_gap }
import ./tally { Tally }

// Compares the figure with a whole number, without rounding that number to a float.
fn reaches(figure: F64, least: Int) -> Bool { (figure.to_int() else panic("too large")) >= least }

// Returns the highest limit that's met, of those up to `most`.
fn highest_met(most: Int, is_met: fn(Int) -> Bool) -> Int {
  var low = 0, high = most
  while low < high {
    middle = (low + high + 1) / 2
    if is_met(middle) { low = middle } else { high = middle - 1 }
  }

  low
}

test "the figures are close, and never below a limit that the fit would accept" (seed: u64) {
  var rng = random.new(seed)
  for _ in 0..10 {
    most_rows = Size.largest() >> [0, 1, rng.below(56), 53][rng.below(4)]
    bands = List.filled_by(2, _ => {
      rows = 1 + rng.below(most_rows)
      Tally { rows, events: rng.below(rows + 1) }
    })

    (a, b) = (bands[0], bands[1])
    found = evidence_between(
      Counts { rows: a.rows, events: a.events },
      Counts { rows: b.rows, events: b.events },
    )
    gap = highest_met(10_000, least => have_gap(a, b, least))
    expect reaches(found.gap, gap) and found.gap <= F64(gap + 1)
    chi_square = highest_met(a.rows + b.rows, least => have_chi_square(a, b, least))
    expect reaches(found.chi_square, chi_square)
    expect found.chi_square <= F64(chi_square + 1) * (1.0 + 1e-15)
  }
}

test "a chi-square that no float can hold is rounded up" {
  rows = (1 << 53) + each(0..8)
  found = evidence_between(Counts { rows, events: 0 }, Counts { rows: 1, events: 1 })
  expect reaches(found.chi_square, rows + 1) and not reaches(found.chi_square, rows + 3)
}

test "the largest counts don't overflow" {
  rows = Int.max_value()
  expect evidence_between(Counts { rows, events: rows }, Counts { rows, events: 0 })
    == Evidence { gap: 10_000.0, chi_square: 2.0 * F64(rows) }
}
