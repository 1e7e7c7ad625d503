// Shows that the fine groups are about even. Positions are in the sorted values that are present.

part of groups

spec fn is_in_order(sorted: [F64]) -> Bool {
  (every value in sorted { not value.is_nan() }) and every j in 0..sorted.size {
    every i in 0..j { sorted[i] <= sorted[j] }
  }
}

spec fn is_sorted_copy(sorted: [F64], column: [F64]) -> Bool {
  is_in_order(sorted)
    and is_permutation(sorted, column.filter(value => not value.is_nan()))
    and sorted.size == column.count(value => not value.is_nan())
    and (every value in sorted { column.has(value) })
    and every value in column { value.is_nan() or sorted.has(value) }
}

// Says that the position isn't inside a run of equal values.
spec fn is_edge(sorted: [F64], position: Int) -> Bool {
  0 <= position <= sorted.size
    and (position == 0 or position == sorted.size or sorted[position - 1] < sorted[position])
}

spec fn are_edges_in_order(sorted: [F64], positions: [Size]) -> Bool {
  (every position in positions { is_edge(sorted, position) }) and every j in 0..positions.size {
    every i in 0..j { positions[i] <= positions[j] }
  }
}

spec fn is_nearest_edge(sorted: [F64], ideal: Int, position: Int) -> Bool {
  is_edge(sorted, position) and every other in 0..sorted.size + 1 {
    if is_edge(sorted, other) {
      max(position - ideal, ideal - position) <= max(other - ideal, ideal - other)
    }
  }
}

spec fn ideal_position(size: Int, group: Int, group_count: Int) -> Int {
  require group_count >= 1

  size * group / group_count
}

spec fn are_nearest_to_even(sorted: [F64], positions: [Size], group_count: Int) -> Bool {
  positions.size < group_count and every at, position in positions {
    is_nearest_edge(sorted, ideal_position(sorted.size, at + 1, group_count), position)
  }
}

spec fn has_every_edge(sorted: [F64], positions: [Size]) -> Bool {
  every at in 1..sorted.size {
    if sorted[at - 1] < sorted[at] {
      any position in positions { position == at }
    }
  }
}

spec fn has_cuts_at(cuts: [F64], sorted: [F64], positions: [Size]) -> Bool {
  every position in positions {
    if 0 < position < sorted.size { cuts.has(sorted[position - 1]) }
  }
}

proof fn ideals_are_close(size: Int, group: Int, group_count: Int) {
  require 1 <= group_count <= size, 0 <= group

  spec step =
    ideal_position(size, group + 1, group_count) - ideal_position(size, group, group_count)

  claim 1 <= step <= size.ceil_div(group_count)
}

proof fn nearest_edges_are_in_order(sorted: [F64], positions: [Size], group_count: Int) {
  require 1 <= group_count <= sorted.size, are_nearest_to_even(sorted, positions, group_count)

  claim are_edges_in_order(sorted, positions)
}

// If no position is between the edges `start` and `end`, then no ideal position was nearer to the
// edge `middle` than to those. So one step has to take the ideals across half of that distance.
proof fn ideals_stay_before(
  sorted: [F64],
  positions: [Size],
  group_count: Int,
  start: Int,
  middle: Int,
  end: Int,
  group: Int,
) {
  require 1 <= group_count <= sorted.size, positions.size == group_count - 1
  require are_nearest_to_even(sorted, positions, group_count)
  require 0 <= start < middle < end <= sorted.size, is_edge(sorted, middle)
  require every position in positions { position <= start or position >= end }
  require end - start > 2 * sorted.size.ceil_div(group_count), 0 <= group <= group_count

  claim 2 * ideal_position(sorted.size, group, group_count) <= start + middle

  if group > 0 {
    ideals_stay_before(sorted, positions, group_count, start, middle, end, group - 1)
    ideals_are_close(sorted.size, group - 1, group_count)
  }
}

// Returns how many of the values are below `limit`, or up to it if it's included.
spec fn position_of(sorted: [F64], limit: F64, is_included: Bool) -> Int {
  claim 0 <= result <= sorted.size
  claim if is_in_order(sorted) {
    every at, value in sorted {
      (at < result) == (value < limit or (is_included and value == limit))
    }
  }

  last = sorted.last() else return 0
  if last < limit or (is_included and last == limit) { return sorted.size }
  position_of(sorted[..sorted.size - 1], limit, is_included)
}

proof fn mixed_group_is_small(
  sorted: [F64],
  positions: [Size],
  cuts: [F64],
  group_count: Int,
  low: F64,
  high: F64,
) {
  require is_in_order(sorted), sorted.has(low), sorted.has(high), low < high
  require has_cuts_at(cuts, sorted, positions), are_edges_in_order(sorted, positions)
  require every cut in cuts { not (low <= cut < high) }
  require 1 <= group_count <= sorted.size, positions.size == group_count - 1
  require are_nearest_to_even(sorted, positions, group_count)

  claim sorted.count(value => low <= value <= high) <= 2 * sorted.size.ceil_div(group_count)

  start = position_of(sorted, low, false)
  middle = position_of(sorted, low, true)
  end = position_of(sorted, high, true)
  prove start < middle < end and is_edge(sorted, middle)
  prove sorted[..start].count(value => low <= value <= high) == 0
  prove sorted[end..].count(value => low <= value <= high) == 0
  if end - start > 2 * sorted.size.ceil_div(group_count) {
    ideals_stay_before(sorted, positions, group_count, start, middle, end, group_count)
  }
}

proof fn each_value_is_cut_off(sorted: [F64], positions: [Size], cuts: [F64], low: F64, high: F64) {
  require is_in_order(sorted), sorted.has(low), sorted.has(high), low < high
  require has_cuts_at(cuts, sorted, positions), has_every_edge(sorted, positions)

  claim cuts.has(low)
}

proof fn every_value_is_cut_off(
  column: [F64],
  sorted: [F64],
  positions: [Size],
  cuts: [F64],
  group_count: Int,
) {
  require is_sorted_copy(sorted, column), group_count >= 1
  require has_cuts_at(cuts, sorted, positions), has_every_edge(sorted, positions)

  claim separates_all(cuts, column) and are_even_beside_common(cuts, column, group_count)

  prove every low in column {
    every high in column {
      if low < high { cuts.has(low) }
    }
  } by {
    each_value_is_cut_off(sorted, positions, cuts, low, high)
  }
}

spec fn has_run_over(most: Int, sorted: [F64], value: F64) -> Bool {
  most >= 0 and any at in most..sorted.size { sorted[at - most] == value and sorted[at] == value }
}

proof fn run_has_every_row(most: Int, sorted: [F64], value: F64) {
  require is_in_order(sorted), most >= 0

  claim has_run_over(most, sorted, value) == (sorted.count(other => other == value) > most)
}

// Says that the column's values are split into the common ones, once each, and the others' rows.
spec fn is_split(sorted: [F64], common: [F64], others: [F64], group_count: Int) -> Bool {
  group_count >= 1
    and are_ascending(common)
    and (every value in common { sorted.has(value) })
    and (every value in sorted {
      common.has(value) == has_run_over(2 * sorted.size.ceil_div(group_count), sorted, value)
    })
    and identical(others, sorted.filter(value => not common.has(value)))
}

proof fn rows_add_up(sorted: [F64], values: [F64], most: Int) {
  require is_strictly_in_order(values)
  require every value in values { sorted.count(other => other == value) > most }

  claim sorted.count(value => values.has(value)) >= values.size * (most + 1)

  if not values.is_empty() { rows_add_up(sorted, values[..values.size - 1], most) }
}

// This is `are_ascending`, for a list of any size that a proof builds.
spec fn is_strictly_in_order(values: [F64]) -> Bool {
  (every value in values { not value.is_nan() }) and every j in 0..values.size {
    every i in 0..j { values[i] < values[j] }
  }
}

proof fn distinct_values_are_listed(rows: [F64], values: [F64]) {
  require is_strictly_in_order(values), every row in rows { values.has(row) }

  claim distinct_count(rows) == values.count(value => rows.has(value))

  if not rows.is_empty() { distinct_values_are_listed(rows[..rows.size - 1], values) }
}

proof fn common_values_are_found(
  column: [F64],
  sorted: [F64],
  common: [F64],
  others: [F64],
  group_count: Int,
  value: F64,
) {
  require is_sorted_copy(sorted, column), is_split(sorted, common, others, group_count)

  claim common.has(value) == is_common(value, column, group_count)
  claim common.has(value)
    == (sorted.count(other => other == value) > 2 * sorted.size.ceil_div(group_count))

  run_has_every_row(2 * sorted.size.ceil_div(group_count), sorted, value)
  prove sorted.count(other => other == value) == column.count(other => other == value)
}

// Each common value has over two shares of the rows, so at two groups each they can't use up all
// the groups. And there are more values than groups, so the others can fill those that are left.
proof fn groups_are_left(
  column: [F64],
  sorted: [F64],
  common: [F64],
  others: [F64],
  group_count: Int,
) {
  require is_sorted_copy(sorted, column), is_split(sorted, common, others, group_count)
  require group_count <= sorted.size, not has_few_values(sorted, group_count)

  spec groups_left = group_count - 2 * common.size

  claim is_in_order(others) and 1 <= groups_left <= others.size

  share = sorted.size.ceil_div(group_count)
  prove every value in common { sorted.count(other => other == value) > 2 * share } by {
    common_values_are_found(column, sorted, common, others, group_count, value)
  }

  rows_add_up(sorted, common, 2 * share)
  prove others.size + common.size * (2 * share + 1) <= sorted.size
  prove others.size + common.size <= groups_left * share
  prove groups_left >= 1
  prove every values: List<F64> {
    if are_ascending(values) and every value in values { sorted.has(value) } {
      values.size <= common.size + others.size
    }
  } by {
    prove every value in values { (common + others).has(value) }
    prove every value in values { (common + others).count(other => other == value) > 0 }
    rows_add_up(common + others, values, 0)
  }
}

spec fn are_around(sorted: [F64], positions: [Size], values: [F64]) -> Bool {
  every value in values {
    (any start in positions { start == position_of(sorted, value, false) })
      and any end in positions { end == position_of(sorted, value, true) }
  }
}

spec fn has_cuts_around(cuts: [F64], sorted: [F64], values: [F64]) -> Bool {
  every value in values {
    has_cut_at(cuts, sorted, position_of(sorted, value, false))
      and has_cut_at(cuts, sorted, position_of(sorted, value, true))
  }
}

spec fn has_cut_at(cuts: [F64], sorted: [F64], position: Int) -> Bool {
  not (0 < position < sorted.size) or cuts.has(sorted[position - 1])
}

proof fn mixed_group_has_no_common(sorted: [F64], common: [F64], cuts: [F64], low: F64, high: F64) {
  require is_in_order(sorted), sorted.has(low), sorted.has(high), low < high
  require has_cuts_around(cuts, sorted, common), every value in common { sorted.has(value) }
  require every cut in cuts { not (low <= cut < high) }

  claim every value in common { not (low <= value <= high) }
}

proof fn rows_between_are_kept(column: [F64], sorted: [F64], low: F64, high: F64) {
  require is_permutation(sorted, column.filter(value => not value.is_nan()))

  claim column.count(value => low <= value <= high) == sorted.count(value => low <= value <= high)
}

proof fn every_mixed_group_is_small(
  column: [F64],
  sorted: [F64],
  common: [F64],
  others: [F64],
  positions: [Size],
  cuts: [F64],
  group_count: Int,
) {
  spec groups_left = group_count - 2 * common.size

  require is_sorted_copy(sorted, column), is_split(sorted, common, others, group_count)
  require is_in_order(others), 1 <= groups_left <= others.size
  require has_cuts_around(cuts, sorted, common)
  require has_cuts_at(cuts, others, positions), are_edges_in_order(others, positions)
  require positions.size == groups_left - 1, are_nearest_to_even(others, positions, groups_left)

  claim are_even_beside_common(cuts, column, group_count)

  prove every value in column { common.has(value) == is_common(value, column, group_count) } by {
    common_values_are_found(column, sorted, common, others, group_count, value)
  }

  common_rows = column.filter(value => is_common(value, column, group_count))
  filter_same(column, value => is_common(value, column, group_count), value => common.has(value))
  prove common_rows.size == sorted.count(value => common.has(value))
  prove others.size == sorted.size - common_rows.size
  distinct_values_are_listed(common_rows, common)
  prove every value in common { common_rows.has(value) }
  prove distinct_count(common_rows) == common.size

  prove every low in column {
    every high in column {
      if low < high and every cut in cuts { not (low <= cut < high) } {
        not common.has(low)
          and not common.has(high)
          and column.count(value => low <= value <= high) <= 2 * others.size.ceil_div(groups_left)
      }
    }
  } by {
    mixed_group_has_no_common(sorted, common, cuts, low, high)
    prove others.has(low) and others.has(high)
    mixed_group_is_small(others, positions, cuts, groups_left, low, high)
    prove others.count(value => low <= value <= high) == sorted.count(value => low <= value <= high)
    rows_between_are_kept(column, sorted, low, high)
  }
}
