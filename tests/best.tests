// Compares `fit` with a model that tries every set of cut points on the rows themselves. The model
// shares no code with the search, and its arithmetic is exact.

import big
import random
import ../groups { fine_cuts }
import ../riskbands { Banding, Limits, Tally, Trend, fit }
import ../rounding { Step }

data Row { value: F64, is_event: Bool }

// Makes rows with the values 1, 2, 3 and so on, from each value's numbers of rows and events.
fn rows_for(counts: [(Int, Int)]) -> List<Row> {
  var rows = List<Row>()
  for at, (size, events) in counts {
    for row in 0..size {
      rows.push(Row { value: F64(at + 1), is_event: row < events })
    }
  }

  rows
}

fn fit_rows(rows: [Row], limits: Limits) -> Banding {
  fit(rows.map(row => row.value), rows.map(row => row.is_event), limits)
}

fn banding_by(rows: [Row], cuts: [F64]) -> Banding {
  var bands = List.filled(cuts.size + 2, Tally {})
  for row in rows {
    number = if row.value.is_nan() { 0 } else { 1 + cuts.count(cut => cut < row.value) }
    bands[number].rows += 1
    bands[number].events += Int(row.is_event)
  }

  Banding { cuts, bands, trend: none }
}

fn lacks_events(band: Tally, limits: Limits) -> Bool {
  band.events < limits.min_events or band.rows - band.events < limits.min_events
}

fn are_too_alike(a: Tally, b: Tally, limits: Limits) -> Bool {
  apart = (a.events * b.rows - b.events * a.rows).abs()
  (rows, events) = (a.rows + b.rows, a.events + b.events)
  gap = apart * 10_000 / (a.rows * b.rows)
  chi_square = if apart == 0 {
    0
  } else {
    rows * apart.pow(2) / (a.rows * b.rows * events * (rows - events))
  }

  gap < limits.min_gap or chi_square < limits.min_chi_square
}

// Returns the banding with its trend filled in, or none if it breaks a limit.
fn within(limits: Limits, banding: Banding) -> Banding? {
  bands = banding.bands[1..]
  if bands.size > limits.max_bands { return none }
  if not bands.all(band => limits.min_rows <= band.rows <= (limits.max_rows else band.rows)) {
    return none
  }

  if bands.any(band => lacks_events(band, limits)) { return none }

  if any at in 1..bands.size { are_too_alike(bands[at - 1], bands[at], limits) } { return none }

  // These counts are small enough for floats to put their rates in order.
  rates = bands.map(band => F64(band.events) / F64(band.rows))
  if rates.min() == rates.max() { return banding }
  if rates.is_sorted() and limits.trend != :falling { return Banding { ..banding, trend: :rising } }
  if rates.reversed().is_sorted() and limits.trend != :rising {
    return Banding { ..banding, trend: :falling }
  }

  none
}

data Fraction { top: big.Integer, bottom: big.Integer }

// Adds up (outcome - rate)^2 over the rows in ordinary bands.
fn squared_error(banding: Banding) -> Fraction {
  var sum = Fraction { top: big.Integer.from_int(0), bottom: big.Integer.from_int(1) }
  for band in banding.bands[1..] {
    others = band.rows - band.events
    top = band.events * others.pow(2) + others * band.events.pow(2)
    bottom = band.rows.pow(2)
    sum = Fraction {
      top: sum.top.mul_int(bottom).add(sum.bottom.mul_int(top)),
      bottom: sum.bottom.mul_int(bottom),
    }
  }

  sum
}

// The lower error is better, then the fewer bands, and then the trend that isn't falling.
fn is_better(a: Banding, b: Banding) -> Bool {
  (x, y) = (squared_error(a), squared_error(b))
  order = x.top.mul(y.bottom).compare(y.top.mul(x.bottom))
  (order, a.bands.size, a.trend == :falling) < (0, b.bands.size, b.trend == :falling)
}

// Returns where a band ends if this is its highest value, or none if no band may end there.
fn cut_after(value: F64, step: Int) -> F64? {
  if step == 0 { return value }
  if value.abs() > 2e15 { return none }

  var cut = (value / F64(step)).floor() * F64(step) - F64(step)
  while cut < value { cut += F64(step) }
  if cut.abs() <= 1e15 { cut } else { none }
}

// Returns the points at which a band may end.
fn possible_cuts(rows: [Row], limits: Limits) -> List<F64> {
  column = rows.map(row => row.value)
  var cuts = column
    .filter_map(value => cut_after(value, limits.cut_step))
    .filter(cut => column.any(value => value > cut))
    .sorted()
  cuts.dedup()
  if cuts.size < limits.fine_groups { return cuts }
  fine_cuts(column, limits.fine_groups, Step.of(limits.cut_step))
}

fn expect_the_best(rows: [Row], limits: Limits) {
  if lacks_events(banding_by(rows, []).bands[1], limits) {
    expect fit_rows(rows, limits) fails :too_few_events
    return
  }

  var choices: List<List<F64>> = [[]]
  for cut in possible_cuts(rows, limits) { choices += choices.map(cuts => cuts + [cut]) }
  allowed = choices.filter_map(cuts => within(limits, banding_by(rows, cuts)))
  if allowed.is_empty() {
    expect fit_rows(rows, limits) fails :no_bands_fit
    return
  }

  found = fit_rows(rows, limits)
  expect allowed.has(found)
  expect allowed.filter(other => is_better(other, found)) == []
}

test "two rising bands win a tie with three falling ones" {
  rows = rows_for([(3, 2), (3, 0), (5, 4), (1, 0)])
  found = fit_rows(rows, Limits { min_rows: 1 })
  expect found.cuts == [2.0] and found.trend == :rising
  expect fit_rows(rows, Limits { min_rows: 1, trend: :falling }).cuts == [1.0, 3.0]
}

test "a rising cut wins a tie with a falling one, whichever end it's at" {
  counts: List<(Int, Int)> = [(10, 10), (20, 0), (60, 40)]
  found = fit_rows(rows_for(counts), Limits { min_rows: 1 })
  expect found.cuts == [2.0] and found.trend == :rising

  mirrored = fit_rows(rows_for(counts.reversed()), Limits { min_rows: 1 })
  expect mirrored.cuts == [2.0] and mirrored.trend == :rising
}

// Random columns seldom tie, but many of these do.
test "the fit is the best for every column of three values with up to six rows each" {
  var counts = List<(Int, Int)>()
  for size in 1..=6 {
    for events in 0..=size { counts.push((size, events)) }
  }

  for first in counts {
    for second in counts {
      for third in counts {
        expect_the_best(rows_for([first, second, third]), Limits { min_rows: 1 })
      }
    }
  }
}

test "the fit is the best for columns of up to 1,000 rows, in any order" (
  seed: u64,
  trend: Trend?,
) {
  var rng = random.new(seed)
  value_count = 1 + rng.below(12)
  most_each = [3, 12, 80][rng.below(3)]
  var rows = rows_for(List.filled_by(value_count, _ => {
    size = 1 + rng.below(most_each)
    (size, rng.below(size + 1))
  }))

  present = rows.size
  for _ in 0..rng.below(40) {
    rows.push(Row { value: F64.nan(), is_event: rng.below(2) == 0 })
  }

  rng.shuffle(edit rows)

  min_rows = 1 + rng.below(1 + present / 4)
  limits = Limits {
    min_rows,
    max_rows: if rng.below(2) == 0 { none } else { min_rows + rng.below(present) },
    max_bands: 1 + rng.below(8),
    fine_groups: 4 + rng.below(6),
    trend,
  }

  expect_the_best(rows, limits)
  expect_the_best(rows, Limits { ..limits, min_events: rng.below(1 + present / 8) })
  expect_the_best(rows, Limits { ..limits, min_events: rng.below(3), min_gap: rng.below(3_000) })

  // Where several bandings are the best, the order of the rows doesn't choose among them.
  found = fit_rows(rows, limits) catch _ { return }
  rng.shuffle(edit rows)
  expect fit_rows(rows, limits) == found
}

// Rates that mostly follow a trend give many bands, so the choice of each cut depends on the
// others.
test "the fit is the best for a noisy slope, under any mix of the limits on noise" (
  seed: u64,
  trend: Trend?,
) {
  var rng = random.new(seed)
  value_count = 2 + rng.below(7)
  counts = List.filled_by(value_count, at => {
    size = 1 + rng.below([10, 120][rng.below(2)])
    (size, size * (at + rng.below(4)) / (value_count + 2))
  })

  rows = rows_for(if rng.below(2) == 0 { counts } else { counts.reversed() })
  expect_the_best(rows, Limits {
    min_rows: 1,
    max_rows: if rng.below(3) > 0 { none } else { 1 + rows.size / 2 },
    max_bands: 2 + rng.below(6),
    trend,
    min_events: rng.below(2) * rng.below(8),
    min_gap: rng.below(2) * rng.below(2_500),
    min_chi_square: rng.below(10),
  })
}

// Equal sizes make many ties, which the proofs leave open.
test "limits on noise that the answer already meets don't change it" (seed: u64) {
  var rng = random.new(seed)
  for _ in 0..20 {
    size = 2 + rng.below(6)
    rows = rows_for(List.filled_by(2 + rng.below(8), _ => (size, rng.below(size + 1))))
    plain = Limits { min_rows: 1, max_bands: 2 + rng.below(3) }
    strict = Limits {
      ..plain,
      min_events: rng.below(2),
      min_gap: rng.below(2),
      min_chi_square: rng.below(2),
    }

    found = fit_rows(rows, plain)
    if within(strict, found) is not none { expect fit_rows(rows, strict) == found }
  }
}

test "the fit is the best among round cut points, even with values far out" (
  seed: u64,
  trend: Trend?,
) {
  var rng = random.new(seed)
  step = [1, 7, 15, 999_999_937, 1_000_000_000][rng.below(5)]
  centers = [0.0, 0.0, 0.0, 0.0, 0.0, -1e15, 1e15, -F64.infinity(), F64.infinity(), F64.nan()]
  var rows = [Row { value: 1.0, is_event: true }] + List<Row>()
  for _ in 0..rng.below(9) {
    value = centers[rng.below(centers.size)] + F64(step * (rng.below(25) - 12)) / 4.0
    size = 1 + rng.below(30)
    events = rng.below(size + 1)
    rows += List.filled_by(size, row => Row { value, is_event: row < events })
  }

  rng.shuffle(edit rows)
  limits = Limits {
    min_rows: 1 + rng.below(1 + rows.count(row => not row.value.is_nan()) / 4),
    max_bands: 1 + rng.below(6),
    fine_groups: 2 + rng.below(8),
    trend,
    cut_step: step,
  }

  expect_the_best(rows, limits)
  expect_the_best(rows, Limits { ..limits, max_rows: limits.min_rows + rng.below(rows.size) })
  expect_the_best(rows, Limits {
    ..limits,
    min_events: rng.below(4),
    min_gap: rng.below(2_000),
    min_chi_square: rng.below(5),
  })
}

test "a step gives the bands of the rounded column, however many values it has" (seed: u64) {
  var rng = random.new(seed)
  step = 1 + rng.below(20)
  rows = List.filled_by(1 + rng.below(600), _ => {
    value = 400.0 * rng.float().powi(4) - 20.0
    Row { value, is_event: 400.0 * rng.float() < value + 60.0 }
  })

  rounded = rows.map(row => Row { ..row, value: cut_after(row.value, step) else panic("in range") })
  plain = Limits { min_rows: 1 + rows.size / 50, fine_groups: 1 + rng.below(30) }
  expect fit_rows(rows, Limits { ..plain, cut_step: step }) == fit_rows(rounded, plain)
}
