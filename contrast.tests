test "one event decides a gap, however many rows there are" {
  scale = each(1, 1_000_003, 1 << 42)
  upper = Tally { rows: 10_000 * scale, events: 3_250 * scale }
  lower = Tally { rows: 10 * scale, events: 3 * scale }
  expect have_gap(lower, upper, 250) and have_gap(upper, lower, 250)
  expect not have_gap(lower, upper, 251)
  expect not have_gap(lower, Tally { ..upper, events: upper.events - 1 }, 250)
}

test "the widest gap is 10,000" {
  rows = each(1, Size.largest())
  expect have_gap(Tally { rows }, Tally { rows, events: rows }, 10_000)
  expect not have_gap(Tally { rows }, Tally { rows, events: rows }, each(10_001, Int.max_value()))
}
