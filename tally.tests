test "each row is counted in its band, and missing values come first" {
  column = [1.0, F64.nan(), 5.0, 2.0, 9.0]
  outcomes = [true, true, false, false, true]
  expect tally_by_band(column, outcomes, [2.0, 3.0]) == [
    Tally { rows: 1, events: 1 },
    Tally { rows: 2, events: 1 },
    Tally {},
    Tally { rows: 2, events: 1 },
  ]
}

test "rates that a float can't tell apart are still in order" {
  lower = Tally { rows: 3_000_000_001, events: 3_000_000_000 }
  higher = Tally { rows: 3_000_000_002, events: 3_000_000_001 }
  expect F64(lower.events) / F64(lower.rows) == F64(higher.events) / F64(higher.rows)
  expect lower.has_rate_at_most(higher) and not higher.has_rate_at_most(lower)
}

expect Tally { rows: 4, events: 2 }.has_rate_at_most(Tally { rows: 2, events: 1 })
