// Shows that the fine groups are about even. Positions are in the sorted values that are present.

part of groups

spec fn is_in_order(sorted: [F64]) -> Bool {
  (every value in sorted { not value.is_nan() }) and every j in 0..sorted.size {
    every i in 0..j { sorted[i] <= sorted[j] }
  }
}

spec fn is_sorted_copy(sorted: [F64], column: [F64]) -> Bool {
  is_in_order(sorted)
    and is_permutation(sorted, column.filter(value => not value.is_nan()))
    and sorted.size == column.count(value => not value.is_nan())
    and (every value in sorted { column.has(value) })
    and every value in column { value.is_nan() or sorted.has(value) }
}

// Says that the position isn't inside a run of equal values.
spec fn is_edge(sorted: [F64], position: Int) -> Bool {
  0 <= position <= sorted.size
    and (position == 0 or position == sorted.size or sorted[position - 1] < sorted[position])
}

spec fn are_edges_in_order(sorted: [F64], positions: [Size]) -> Bool {
  (every position in positions { is_edge(sorted, position) }) and every j in 0..positions.size {
    every i in 0..j { positions[i] <= positions[j] }
  }
}

spec fn is_nearest_edge(sorted: [F64], ideal: Int, position: Int) -> Bool {
  is_edge(sorted, position) and every other in 0..sorted.size + 1 {
    if is_edge(sorted, other) {
      max(position - ideal, ideal - position) <= max(other - ideal, ideal - other)
    }
  }
}

spec fn ideal_position(size: Int, group: Int, group_count: Int) -> Int {
  require group_count >= 1

  size * group / group_count
}

spec fn are_nearest_to_even(sorted: [F64], positions: [Size], group_count: Int) -> Bool {
  positions.size < group_count and every at, position in positions {
    is_nearest_edge(sorted, ideal_position(sorted.size, at + 1, group_count), position)
  }
}

spec fn has_every_edge(sorted: [F64], positions: [Size]) -> Bool {
  every at in 1..sorted.size {
    if sorted[at - 1] < sorted[at] {
      any position in positions { position == at }
    }
  }
}

spec fn has_cuts_at(cuts: [F64], sorted: [F64], positions: [Size]) -> Bool {
  every position in positions {
    if 0 < position < sorted.size { cuts.has(sorted[position - 1]) }
  }
}

proof fn ideals_are_close(size: Int, group: Int, group_count: Int) {
  require 1 <= group_count <= size, 0 <= group

  spec step =
    ideal_position(size, group + 1, group_count) - ideal_position(size, group, group_count)

  claim 1 <= step <= size.ceil_div(group_count)
}

proof fn nearest_edges_are_in_order(sorted: [F64], positions: [Size], group_count: Int) {
  require 1 <= group_count <= sorted.size, are_nearest_to_even(sorted, positions, group_count)

  claim are_edges_in_order(sorted, positions)
}

// If no position is between the edges `start` and `end`, then no ideal position was nearer to the
// edge `middle` than to those. So one step has to take the ideals across half of that distance.
proof fn ideals_stay_before(
  sorted: [F64],
  positions: [Size],
  group_count: Int,
  start: Int,
  middle: Int,
  end: Int,
  group: Int,
) {
  require 1 <= group_count <= sorted.size, positions.size == group_count - 1
  require are_nearest_to_even(sorted, positions, group_count)
  require 0 <= start < middle < end <= sorted.size, is_edge(sorted, middle)
  require every position in positions { position <= start or position >= end }
  require end - start > 2 * sorted.size.ceil_div(group_count), 0 <= group <= group_count

  claim 2 * ideal_position(sorted.size, group, group_count) <= start + middle

  if group > 0 {
    ideals_stay_before(sorted, positions, group_count, start, middle, end, group - 1)
    ideals_are_close(sorted.size, group - 1, group_count)
  }
}

// Returns how many of the values are below `limit`, or up to it if it's included.
spec fn position_of(sorted: [F64], limit: F64, is_included: Bool) -> Int {
  claim 0 <= result <= sorted.size
  claim if is_in_order(sorted) {
    every at, value in sorted {
      (at < result) == (value < limit or (is_included and value == limit))
    }
  }

  last = sorted.last() else return 0
  if last < limit or (is_included and last == limit) { return sorted.size }
  position_of(sorted[..sorted.size - 1], limit, is_included)
}

proof fn mixed_group_is_small(
  sorted: [F64],
  positions: [Size],
  cuts: [F64],
  group_count: Int,
  low: F64,
  high: F64,
) {
  require is_in_order(sorted), sorted.has(low), sorted.has(high), low < high
  require has_cuts_at(cuts, sorted, positions), are_edges_in_order(sorted, positions)
  require every cut in cuts { not (low <= cut < high) }
  require 1 <= group_count <= sorted.size, positions.size == group_count - 1
  require are_nearest_to_even(sorted, positions, group_count)

  claim sorted.count(value => low <= value <= high) <= 2 * sorted.size.ceil_div(group_count)

  start = position_of(sorted, low, false)
  middle = position_of(sorted, low, true)
  end = position_of(sorted, high, true)
  prove start < middle < end and is_edge(sorted, middle)
  prove sorted[..start].count(value => low <= value <= high) == 0
  prove sorted[end..].count(value => low <= value <= high) == 0
  if end - start > 2 * sorted.size.ceil_div(group_count) {
    ideals_stay_before(sorted, positions, group_count, start, middle, end, group_count)
  }
}

proof fn each_value_is_cut_off(sorted: [F64], positions: [Size], cuts: [F64], low: F64, high: F64) {
  require is_in_order(sorted), sorted.has(low), sorted.has(high), low < high
  require has_cuts_at(cuts, sorted, positions), has_every_edge(sorted, positions)

  claim cuts.has(low)
}

proof fn every_value_is_cut_off(
  column: [F64],
  sorted: [F64],
  positions: [Size],
  cuts: [F64],
  group_count: Int,
) {
  require is_sorted_copy(sorted, column), group_count >= 1
  require has_cuts_at(cuts, sorted, positions), has_every_edge(sorted, positions)

  claim separates_all(cuts, column) and are_even(cuts, column, group_count)

  prove every low in column {
    every high in column {
      if low < high { cuts.has(low) }
    }
  } by {
    each_value_is_cut_off(sorted, positions, cuts, low, high)
  }
}

proof fn every_mixed_group_is_small(
  column: [F64],
  sorted: [F64],
  positions: [Size],
  cuts: [F64],
  group_count: Int,
) {
  require is_sorted_copy(sorted, column)
  require has_cuts_at(cuts, sorted, positions), are_edges_in_order(sorted, positions)
  require 1 <= group_count <= sorted.size, positions.size == group_count - 1
  require are_nearest_to_even(sorted, positions, group_count)

  claim are_even(cuts, column, group_count)

  prove every low in column {
    every high in column {
      if low < high and every cut in cuts { not (low <= cut < high) } {
        column.count(value => low <= value <= high) <= 2 * sorted.size.ceil_div(group_count)
      }
    }
  } by {
    mixed_group_is_small(sorted, positions, cuts, group_count, low, high)
  }
}
