import random

// Makes groups of ten rows each.
fn tens(events: [Size]) -> List<Tally> { events.map(count => Tally { rows: 10, events: count }) }

// Makes a group for each pair of rows and events, with both multiplied by `scale`.
fn tallies(counts: [(Int, Int)], scale: Int) -> List<Tally> {
  counts.map(((rows, events)) => Tally { rows: rows * scale, events: events * scale })
}

fn ends(groups: [Tally], limits: Limits) -> List<Size>? {
  best_plan(groups, limits).map(plan => plan.spans.map(span => span.end))
}

const any_size = Limits { min_rows: 1 }

test "a dip is merged away, in whichever direction the rates go" {
  expect ends(tens([1, 4, 3, 8]), any_size) == [1, 3, 4]
  expect best_plan(tens([1, 4, 3, 8]), any_size)?.trend == :rising
  expect ends(tens([8, 3, 4, 1]), any_size) == [1, 3, 4]
  expect best_plan(tens([8, 3, 4, 1]), any_size)?.trend == :falling
}

test "a required trend that the data goes against leaves one band" {
  expect ends(tens([1, 4, 8]), Limits { min_rows: 1, trend: :falling }) == [3]
}

test "the limits on size and number are met exactly" {
  groups = tens([0, 5, 6, 7])
  expect ends(groups, Limits { min_rows: 10, max_bands: 2 }) == [1, 4]
  expect ends(groups, Limits { min_rows: 11 }) == [2, 4]
  expect ends(groups, Limits { min_rows: 1, max_rows: 20, max_bands: 2 }) == [2, 4]
  expect ends(groups, Limits { min_rows: 1, max_rows: 19, max_bands: 3 }) is none
  expect ends(groups, Limits { min_rows: 41 }) is none
}

test "equal rates are only split to meet the maximum size" {
  expect ends(tens([3, 3, 3, 3]), any_size) == [4]
  expect ends(tens([3, 3, 3, 3]), Limits { min_rows: 1, max_rows: 20 }) == [2, 4]
}

test "a rising trend wins a tie" {
  expect best_plan(tens([1, 9, 1]), any_size)?.trend == :rising
}

test "a tie between errors that fixed point can't hold goes to fewer bands, and then to rising" {
  scale = each(1, 7, 1_000_003, 1 << 49)

  // Three falling bands and two rising ones both have an error of 8/3, times the scale.
  expect ends(tallies([(3, 2), (3, 0), (5, 4), (1, 0)], scale), any_size) == [2, 4]

  // A falling cut after the first group and a rising cut after the second both have one of 20.
  expect ends(tallies([(10, 10), (20, 0), (60, 40)], scale), any_size) == [2, 3]
}

test "a gain that's too small for fixed point still earns a band" {
  rows = 1 << 50
  expect ends(tallies([(rows, rows - 1), (rows + 1, rows)], 1), any_size) == [1, 2]
  expect ends(tallies([(rows + 1, 1), (rows, 1)], 1), any_size) == [1, 2]
}

test "the floor hides neither a tiny gain nor a tie between the trends" {
  limits = Limits { min_rows: 1, max_bands: 1_000 }
  rows = 1 << 50
  expect ends(tallies([(rows, rows - 1), (rows + 1, rows)], 1), limits) == [1, 2]

  scale = each(1, 7, 1 << 49)
  expect ends(tallies([(3, 2), (3, 0), (5, 4), (1, 0)], scale), limits) == [2, 4]
  expect ends(tallies([(10, 10), (20, 0), (60, 40)], scale), limits) == [2, 3]
}

test "a worse start is kept if it leaves room for the next band" {
  // The best two bands for the first three groups end on a rate of 0.9, which 0.7 can't follow.
  expect ends(tens([0, 3, 9]), Limits { min_rows: 1, max_bands: 2 }) == [2, 3]
  groups = tens([0, 3, 9]) + [Tally { rows: 20, events: 14 }]
  expect ends(groups, Limits { min_rows: 1, max_rows: 20, max_bands: 3, trend: :rising })
    == [1, 3, 4]
}

// The model below tries every way to cut the groups. It shares no code with the search.

// A band has at most 16 rows here, and every size up to that divides this number.
const common_multiple = 720_720

// Returns the squared error of predicting each outcome by its band's rate, times common_multiple.
fn scaled_error(bands: [Tally]) -> Int {
  bands.sum(band => band.events * (band.rows - band.events) * (common_multiple / band.rows))
}

// Ends a band after each group whose bit is set, and after the last.
fn cut_by(groups: [Tally], bits: Int) -> List<Tally> {
  var bands = List<Tally>(), rows = 0, events = 0
  for at, group in groups {
    rows += group.rows
    events += group.events
    if ((bits >> at) & 1) == 1 or at == groups.size - 1 {
      bands.push(Tally { rows, events })
      (rows, events) = (0, 0)
    }
  }

  bands
}

fn rates_of(bands: [Tally]) -> List<Int> {
  bands.map(band => band.events * (common_multiple / band.rows))
}

// A chi-square is the rows times the share of their squared error that the split takes away.
fn whole_chi_square(a: Tally, b: Tally) -> Int {
  both = Tally { rows: a.rows + b.rows, events: a.events + b.events }
  error = scaled_error([both])
  if error == 0 { 0 } else { both.rows * (error - scaled_error([a, b])) / error }
}

fn is_acceptable(bands: [Tally], limits: Limits) -> Bool {
  rates = rates_of(bands)
  rises = rates.is_sorted() and limits.trend != :falling
  falls = rates.reversed().is_sorted() and limits.trend != :rising
  (rises or falls)
    and every at in 1..bands.size {
      whole_chi_square(bands[at - 1], bands[at]) >= limits.min_chi_square
    }
    and every at in 1..rates.size {
      (rates[at] - rates[at - 1]).abs() * 10_000 >= limits.min_gap * common_multiple
    }
    and bands.size <= limits.max_bands
    and bands.all(band => limits.min_rows <= band.rows <= (limits.max_rows else band.rows))
    and bands.all(band => limits.min_events <= band.events <= band.rows - limits.min_events)
}

// The lowest rank is the best: the least error, then the fewest bands, and then no fall in rate.
fn rank(bands: [Tally]) -> (Int, Int, Bool) {
  (scaled_error(bands), bands.size, not rates_of(bands).is_sorted())
}

fn expect_the_best(groups: [Tally], limits: Limits) {
  acceptable = List
    .filled_by(1 << (groups.size - 1), bits => cut_by(groups, bits))
    .filter(bands => is_acceptable(bands, limits))
  found = best_plan(groups, limits).map(plan => plan.spans.map(span => span.tally))
  expect (found is none) == acceptable.is_empty()

  bands = found else return
  expect acceptable.has(bands)
  expect rank(bands) == acceptable.map(other => rank(other)).min()
}

test "no other way to cut the groups is better" (seed: u64, trend: Trend?) {
  var rng = random.new(seed)
  for _ in 0..10 {
    var groups = List<Tally>(), rows_left = 16
    while rows_left > 0 and groups.size < 8 {
      rows = 1 + rng.below(min(rows_left, 4))
      groups.push(Tally { rows, events: rng.below(rows + 1) })
      rows_left -= rows
    }

    min_rows = 1 + rng.below(4)
    max_rows: Int? = if rng.below(2) == 0 { none } else { min_rows + rng.below(10) }
    limits = Limits { min_rows, max_rows, max_bands: 1 + rng.below(6), trend }
    expect_the_best(groups, limits)
    expect_the_best(groups, Limits { ..limits, max_bands: 1_000 })
    expect_the_best(groups, Limits {
      ..limits,
      max_bands: 1_000,
      min_gap: 500 * rng.below(4),
      min_chi_square: rng.below(3),
    })

    expect_the_best(groups, Limits { ..limits, min_events: rng.below(3) })
    expect_the_best(groups, Limits {
      ..limits,
      min_events: rng.below(2),
      min_gap: 500 * rng.below(12),
      min_chi_square: rng.below(4),
    })
  }
}
