const nan = F64.nan()
const infinity = F64.infinity()

fn recoded(values: [F64], cuts: [F64]) -> List<F64> {
  var column = copy values
  recode(edit column, cuts)
  column
}

test "a band includes its cut point, and missing values become 0" {
  expect recoded([5.0, 10.0, 10.5, nan, 30.0, 31.0], [10.0, 30.0]) == [1.0, 1.0, 2.0, 0.0, 2.0, 3.0]
}

test "infinities are ordinary values, and the two zeros are equal" {
  expect recoded([-infinity, -0.0, 0.0, infinity], [each(0.0, -0.0)]) == [1.0, 1.0, 1.0, 2.0]
}

test "with no cut points there's one ordinary band" {
  expect recoded([7.0, nan], []) == [1.0, 0.0]
  expect recoded([], []).is_empty()
}

test "bad cut points are refused before the column is touched" {
  bad: List<List<F64>> = [[2.0, 1.0], [1.0, 1.0], [-0.0, 0.0], [nan], [1.0, nan, 2.0]]
  var column = [5.0, 6.0]
  expect recode(edit column, bad[each(0..5)]) fails :invalid_cuts
  expect column == [5.0, 6.0]
}

// Makes ten rows for each value, of which the given number have the outcome yes.
fn sample(values: [(F64, Int)]) -> (List<F64>, List<Bool>) {
  column = values.flat_map(((value, _)) => List.filled(10, value))
  outcomes = values.flat_map(((_, events)) => List.filled_by(10, row => row < events))
  (column, outcomes)
}

test "a fit reports its cut points, counts and trend" {
  (column, outcomes) = sample([(60.0, 3), (5.0, 1), (nan, 9), (120.0, 8), (30.0, 4)])
  expect fit(column, outcomes, Limits { min_rows: 10 }) == Banding {
    cuts: [5.0, 60.0],
    bands: [
      Tally { rows: 10, events: 9 },
      Tally { rows: 10, events: 1 },
      Tally { rows: 20, events: 7 },
      Tally { rows: 10, events: 8 },
    ],
    trend: :rising,
  }
}

test "the limits don't apply to missing values" {
  (column, outcomes) = sample([(1.0, 9), (2.0, 2)])
  missing = each(0, 1, 50)
  found = fit(column + List.filled(missing, nan), outcomes + List.filled(missing, true), Limits {
    min_rows: 10,
    max_rows: 10,
  })

  expect found.bands.map(band => band.rows) == [missing, 10, 10]
  expect found.trend == :falling
}

test "one value, or one outcome, gives a single band and no trend" {
  events = each(0, 10)
  (column, outcomes) = sample(each([(7.0, 1), (7.0, 9)], [(1.0, events), (2.0, events)]))
  found = fit(column, outcomes, Limits { min_rows: 1 })
  expect found.cuts.is_empty() and found.bands[1].rows == 20 and found.trend is none
}

test "infinities can have bands of their own" {
  (column, outcomes) = sample([(-infinity, 1), (0.0, 5), (infinity, 9)])
  expect fit(column, outcomes, Limits { min_rows: 1 }).cuts == [-infinity, 0.0]
}

test "huge limits cost nothing" {
  (column, outcomes) = sample([(1.0, 1), (2.0, 5)])
  most = Int.max_value()
  limits = Limits { min_rows: 1, max_rows: most, max_bands: most, fine_groups: most }
  expect fit(column, outcomes, limits).cuts == [1.0]
}

test "a fit says why it's refused" {
  (column, outcomes) = sample([(1.0, 1), (2.0, 5), (nan, 5)])
  expect fit(column, outcomes[1..], Limits { min_rows: 1 }) fails :lengths_differ
  expect fit(column, outcomes, Limits { min_rows: 21 }) fails :too_few_rows
  expect fit([], [], Limits { min_rows: 1 }) fails :too_few_rows
  expect fit([nan], [true], Limits { min_rows: 1 }) fails :too_few_rows

  // Ten equal values can't be split to meet the maximum.
  expect fit(column, outcomes, Limits { min_rows: 1, max_rows: 9 }) fails :no_bands_fit

  invalid = each(
    Limits { min_rows: 0 },
    Limits { min_rows: 5, max_rows: 4 },
    Limits { min_rows: 1, max_bands: 0 },
    Limits { min_rows: 1, fine_groups: 0 },
  )
  expect fit(column, outcomes, invalid) fails :invalid_limits
}

test "a tight maximum size is refused until the caller asks for finer groups" {
  waits = List.filled_by(3_000, at => F64(at + 1))
  outcomes = waits.map(wait => wait > 2_000.0)
  limits = Limits { min_rows: 990, max_rows: 1_010, max_bands: 3 }
  expect fit(waits, outcomes, limits) fails :no_bands_fit

  found = fit(waits, outcomes, Limits { ..limits, fine_groups: 300 })
  expect found.cuts.size == 2 and found.bands[3] == Tally { rows: 1_000, events: 1_000 }
}

test "the order of the rows makes no difference" (rows: List<(F64, Bool)>, spare: u8) {
  limits = Limits { min_rows: 1, fine_groups: 1 + Int(spare % 8) }
  forward = rows + [(0.0, true)]
  backward = forward.reversed()
  expect fit(forward.map(row => row.0), forward.map(row => row.1), limits)
    == fit(backward.map(row => row.0), backward.map(row => row.1), limits)
}

test "a refused fit leaves the column as it was" {
  var column = [4.0, 8.0]
  expect fit_and_recode(edit column, [true, false], Limits { min_rows: 3 }) fails :too_few_rows
  expect column == [4.0, 8.0]
}

// Few values, so that many rows tie.
const odd_values = [nan, -infinity, -1.5, -0.0, 0.0, 5e-324, 1.0, 2.0, 3.0, 1e308, infinity]

test "the recoded column bears out the report" (rows: List<(u8, Bool)>, spare: u8, trend: Trend?) {
  before = rows.map(row => odd_values[Int(row.0) % odd_values.size])
  outcomes = rows.map(row => row.1)
  limits = Limits { min_rows: 1 + Int(spare % 3), fine_groups: 1 + Int(spare % 13), trend }
  var column = copy before
  if before.count(value => not value.is_nan()) < limits.min_rows {
    expect fit_and_recode(edit column, outcomes, limits) fails :too_few_rows
    return
  }

  found = fit_and_recode(edit column, outcomes, limits)
  var recount = List.filled(found.bands.size, Tally {})
  for row, value in before {
    number = if value.is_nan() { 0 } else { 1 + found.cuts.count(cut => cut < value) }
    expect column[row] == F64(number)
    recount[number].rows += 1
    recount[number].events += Int(outcomes[row])
  }

  expect found.bands == recount
  expect recount[1..].all(band => band.rows >= limits.min_rows)
  rates = recount[1..].map(band => F64(band.events) / F64(band.rows))
  match found.trend {
    some(:rising) => expect every at in 1..rates.size { rates[at - 1] < rates[at] }
    some(:falling) => expect every at in 1..rates.size { rates[at - 1] > rates[at] }
    none => expect rates.size == 1
  }
}

test "drift is the population stability index, with missing values as a band" {
  // The shares go from 0.1, 0.5 and 0.4 to 0.25, 0.25 and 0.5.
  found = drift([nan, 10.0, 11.0, infinity], [10.0], [10, 50, 40])
  expect found.bands.map(band => band.rows) == [1, 1, 2]
  expect found.bands[0].contribution.is_near(0.137443609781, 1e-11)
  expect found.index.is_near(0.333044760053, 1e-11)
}

test "a band that fills or empties gives a large but finite drift" {
  // Each of the two adds (1 - 0.0001) * ln(1 / 0.0001).
  expect drift([nan], [], [0, 7]).index.is_near(18.418838675878, 1e-11)
}

test "drift is zero for the same spread, and never negative" (column: List<F64>, other: List<F64>) {
  fitted = column + [1.0]
  found = fit(fitted, fitted.map(value => value > 0.0), Limits { min_rows: 1 })
  rows = found.bands.map(band => Int(band.rows))
  expect drift(fitted + fitted.reversed() + fitted, found.cuts, rows).index == 0.0

  moved = drift(other + [2.0], found.cuts, rows)
  expect moved.index.is_finite() and moved.bands.all(band => band.contribution >= 0.0)
}

test "drift is zero for the same spread, even with counts that a float can't hold" {
  scale = (1 << 53) + each(0..8)
  expect drift([1.0, 2.0, 2.0], [1.0], [0, scale, 2 * scale]).index == 0.0
  expect drift([1.0, 1.0, 2.0, 2.0, 2.0], [1.0], [0, 2 * scale, 3 * scale]).index == 0.0
}

test "any other spread has a positive drift, which is what the formula gives" {
  earlier = [each(0..4), each(0..4), each(1..4)]
  later = [each(0..4), each(1..4), each(0..4)]
  column = List.filled(later[0], nan) + List.filled(later[1], 1.0) + List.filled(later[2], 2.0)
  found = drift(column, [1.0], earlier)
  for number, band in found.bands {
    before = max(F64(earlier[number]) / F64(earlier.sum()), 0.0001)
    after = max(F64(later[number]) / F64(later.sum()), 0.0001)
    expect band.contribution.is_near((after - before) * (after.ln() - before.ln()), 1e-12)
  }

  is_same = every at in 0..3 { earlier[at] * later.sum() == later[at] * earlier.sum() }
  expect (found.index > 0.0) == not is_same
}

test "a change among shares that are all under 0.0001 is counted, but isn't in the index" {
  found = drift([nan] + List.filled(19_999, 1.0), [1.0], [0, 19_999, 1])
  expect found.bands.map(band => band.rows) == [1, 19_999, 0]
  expect found.index == 0.0
}

test "drift says why it's refused" {
  expect drift([], [1.0], [0, 5, 5]) fails :no_later_rows
  expect drift([1.0], [nan], [0, 5, 5]) fails :invalid_cuts
  bad: List<List<Int>> = [[], [5, 5], [0, 0, 0], [-1, 5, 5], [0, 1, Int.max_value()]]
  expect drift([1.0], [1.0], bad[each(0..5)]) fails :invalid_counts
}
