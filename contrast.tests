import random

test "one event decides a gap, however many rows there are" {
  scale = each(1, 1_000_003, 1 << 42)
  upper = Tally { rows: 10_000 * scale, events: 3_250 * scale }
  lower = Tally { rows: 10 * scale, events: 3 * scale }
  expect have_gap(lower, upper, 250) and have_gap(upper, lower, 250)
  expect not have_gap(lower, upper, 251)
  expect not have_gap(lower, Tally { ..upper, events: upper.events - 1 }, 250)
}

test "the widest gap is 10,000" {
  rows = each(1, Size.largest())
  expect have_gap(Tally { rows }, Tally { rows, events: rows }, 10_000)
  expect not have_gap(Tally { rows }, Tally { rows, events: rows }, each(10_001, Int.max_value()))
}

test "one event decides a chi-square, however many rows there are" {
  // These are on both sides of the size at which big integers take over.
  scale = each(1, 1_000_003, most_quick_rows / 50, most_quick_rows / 50 + 1, 1 << 50)
  lower = Tally { rows: 50 * scale, events: 20 * scale }
  upper = Tally { rows: 50 * scale, events: 30 * scale }
  expect have_chi_square(lower, upper, 4 * scale) and have_chi_square(upper, lower, 4 * scale)
  expect not have_chi_square(lower, upper, each(4 * scale + 1, Int.max_value()))
  expect not have_chi_square(lower, Tally { ..upper, events: upper.events - 1 }, 4 * scale)
}

test "equal rates have a chi-square of zero, even with only one outcome" {
  rows = each(2, most_quick_rows, Size.largest())
  band = Tally { rows, events: each(0, rows / 2, rows) }
  expect have_chi_square(band, band, 0) and not have_chi_square(band, band, 1)
}

test "the largest chi-square is the number of rows" {
  rows = each(1, most_quick_rows, Size.largest())
  expect have_chi_square(Tally { rows }, Tally { rows, events: rows }, 2 * rows)
  expect not have_chi_square(Tally { rows }, Tally { rows, events: rows }, 2 * rows + 1)
}

test "the quick comparison turns just where the exact fraction does" (seed: u64) {
  var rng = random.new(seed)
  bands = List.filled_by(2, _ => {
    rows = 1 + rng.below(most_quick_rows >> rng.below(31))
    Tally { rows, events: rng.below(rows + 1) }
  })

  (a, b) = (bands[0], bands[1])
  (top, bottom) = chi_square_fraction(a.rows, a.events, b.rows, b.events)
  whole = top.div_rem_floor(bottom)?.quotient.to_int() else panic("it's at most the rows")
  expect have_chi_square(a, b, whole) and not have_chi_square(a, b, whole + 1)
}
