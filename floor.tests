import ./search { best_plan }

// A floor that's too low gives the same answers, only slowly, so the proofs don't rule that out.
test "the floor stops the search at the best plan's last band, and not before" {
  groups = [1, 1, 4, 4, 4, 3, 9, 9].map(events => Tally { rows: 10, events })
  limits = Limits { min_rows: 1, max_bands: 1_000, min_chi_square: each(0, 1) }
  best = best_plan(groups, limits)
  expect best?.spans.size == 3

  rising = Floor(groups, limits, :rising)
  expect rising.rules_out(4, best) and not rising.rules_out(3, best)

  falling = Floor(groups, limits, :falling)
  expect rising.is_below(falling) and falling.rules_out(1, best)
}

test "the floor rules out everything if no merging meets the limits" {
  groups = [Tally { rows: 10, events: 1 }, Tally { rows: 10, events: 9 }]
  limits = Limits { min_rows: 1, max_rows: 10, max_bands: 1_000 }
  expect Floor(groups, limits, :falling).rules_out(1, none)
  expect not Floor(groups, limits, :rising).rules_out(1, none)
}
