import random

fn counting(from: Int, to: Int) -> List<F64> { List.filled_by(to - from + 1, i => F64(from + i)) }

test "distinct values are split evenly, whatever their order" {
  expect fine_cuts(counting(1, 100), 4) == [25.0, 50.0, 75.0]
  expect fine_cuts(counting(1, 100).reversed(), 4) == [25.0, 50.0, 75.0]
}

test "a rare value gets its own group if there's room" {
  expect fine_cuts([1.0] + List.filled(100, 2.0) + [3.0, 4.0], each(4, Int.max_value()))
    == [1.0, 2.0, 3.0]
}

test "a very common value is cut off on both sides" {
  expect fine_cuts(counting(1, 40) + List.filled(60, 13.0), 4) == [12.0, 13.0, 20.0]
}

test "missing values take no part" {
  expect fine_cuts(counting(1, 4) + List.filled(50, F64.nan()), 2) == [2.0]
  expect fine_cuts([F64.nan()], 5).is_empty()
  expect fine_cuts([], 5).is_empty()
}

test "the two zeros are one value, which is shown as 0" {
  expect fine_cuts([0.0, -0.0, 1.0], 5).map(cut => cut.bits()) == [0]
}

test "no group is empty, and only a single value makes one large" (draws: List<u8>, spare: u8) {
  column = draws.map(draw => F64(draw % 32))
  max_groups = Int(spare % 12) + 1
  if column.is_empty() { return }

  bounds = [-1.0] + fine_cuts(column, max_groups) + [32.0]
  expect bounds.size - 1 <= max_groups
  for at in 1..bounds.size {
    group = column.filter(value => bounds[at - 1] < value <= bounds[at])
    expect not group.is_empty()
    expect group.min() == group.max() or group.size <= 2 * column.size.ceil_div(max_groups)
  }
}

// Draws a column in which any number of values, anywhere, are far more frequent than the rest.
fn lumpy_column(edit rng: random.Rng) -> List<F64> {
  lump_odds = 2 + rng.below(60)
  var column = List.filled(rng.below(500), F64.nan())
  for value in counting(1, 1 + rng.below(120)) {
    most = if rng.below(lump_odds) == 0 { 600 } else { 4 }
    column.grow_by(1 + rng.below(most), value)
  }

  rng.shuffle(edit column)
  column
}

test "common values stand alone, and the others share the groups that are left" (seed: u64) {
  var rng = random.new(seed)
  column = lumpy_column(edit rng)
  max_groups = 1 + rng.below(60)

  var rows_by_value = Map<Int, Int>()
  for value in column.filter_map(value => value.to_int()) { rows_by_value.increment(value) }
  sizes = rows_by_value.values()
  most = 2 * sizes.sum().ceil_div(max_groups)
  others = sizes.filter(size => size <= most)
  share = others.sum().ceil_div(max_groups - 2 * (sizes.size - others.size))

  bounds = [0.0] + fine_cuts(column, max_groups) + [F64.infinity()]
  expect bounds.size - 1 <= max_groups
  for at in 1..bounds.size {
    group = rows_by_value.filter_map((value, size) => {
      if bounds[at - 1] < F64(value) <= bounds[at] { size } else { none }
    })

    expect not group.is_empty()
    if group.size > 1 {
      expect sizes.size > max_groups
      expect group.all(size => size <= most) and group.sum() <= 2 * share
    }
  }
}

test "a common value that grows more common changes no group" (seed: u64) {
  var rng = random.new(seed)
  others = List.filled_by(300, _ => F64(rng.below(200)))
  common = F64(rng.below(220) - 10)
  max_groups = 3 + rng.below(40)
  expect fine_cuts(others + List.filled(1_000, common), max_groups)
    == fine_cuts(others + List.filled(10_000, common), max_groups)
}

test "with no common value, each cut is the nearest to an even split of all the rows" (seed: u64) {
  var rng = random.new(seed)
  max_groups = 1 + rng.below(20)
  sizes = List.filled_by(max_groups + 1 + rng.below(20), _ => 1 + rng.below(9))
  rows = sizes.sum()
  if sizes.any(size => size > 2 * rows.ceil_div(max_groups)) { return }

  // The values are 1, 2, 3 and so on, so a cut point is also the number of values up to it.
  var column = List<F64>(), expected = List<F64>()
  for at, size in sizes { column.grow_by(size, F64(at + 1)) }
  rows_up_to = List.filled_by(sizes.size + 1, cut => sizes[..cut].sum())
  for group in 1..max_groups {
    ideal = rows * group / max_groups
    cut = rows_up_to.find_min_by(below => (below - ideal).abs()) else panic("it isn't empty")
    if 0 < cut < sizes.size { expected.push_unique(F64(cut)) }
  }

  expect fine_cuts(column, max_groups) == expected
}

test "a value is only common once it has more than twice an even share" {
  // The even share is 10 in both.
  expect fine_cuts(List.filled(20, 0.0) + counting(1, 26), 5) == [0.0, 7.0, 16.0]
  expect fine_cuts(List.filled(21, 0.0) + counting(1, 25), 5) == [0.0, 8.0, 16.0]
}

test "the smaller share doesn't make more values common" {
  // If 3 were common too, the rest would share two groups, and the last cut would be at 15.
  column = List.filled(1_000, 0.0) + counting(1, 30) + List.filled(70, 3.0)
  expect fine_cuts(column, 6) == [0.0, 2.0, 3.0, 5.0]
}
