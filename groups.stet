// Splits a column into fine groups of about equal size. Bands can only end where a group does.

part proofs/groups

import ./cuts { are_ascending }

// Says that the column has no more than `most` distinct values, apart from missing ones.
pub spec fn has_few_values(column: [F64], most: Int) -> Bool {
  every values: List<F64> {
    if are_ascending(values) and every value in values { column.has(value) } { values.size <= most }
  }
}

// Says that each value but the largest is a cut point.
pub spec fn separates_all(cuts: [F64], column: [F64]) -> Bool {
  every low in column {
    every high in column {
      if low < high { cuts.has(low) }
    }
  }
}

// Says that a group that has different values in it has at most twice an even share of the rows.
spec fn are_even(cuts: [F64], column: [F64], group_count: Int) -> Bool {
  require group_count >= 1

  share = column.count(value => not value.is_nan()).ceil_div(group_count)
  every low in column {
    every high in column {
      if low < high and every cut in cuts { not (low <= cut < high) } {
        column.count(value => low <= value <= high) <= 2 * share
      }
    }
  }
}

// Says that the value has more than twice an even share of the rows.
spec fn is_common(value: F64, column: [F64], group_count: Int) -> Bool {
  require group_count >= 1

  share = column.count(other => not other.is_nan()).ceil_div(group_count)
  column.count(other => other == value) > 2 * share
}

spec fn distinct_count(values: [F64]) -> Int {
  last = values.last() else return 0
  earlier = values[..values.size - 1]
  distinct_count(earlier) + Int(not earlier.has(last))
}

// Says that a group that has different values in it has no common one, and at most twice the share
// of the other values. That's their rows over the groups that are left, at two for a common value.
spec fn are_even_beside_common(cuts: [F64], column: [F64], group_count: Int) -> Bool {
  require group_count >= 1

  common_rows = column.filter(value => is_common(value, column, group_count))
  other_rows = column.count(value => not value.is_nan()) - common_rows.size
  groups_left = group_count - 2 * distinct_count(common_rows)
  every low in column {
    every high in column {
      if low < high and every cut in cuts { not (low <= cut < high) } {
        not is_common(low, column, group_count)
          and not is_common(high, column, group_count)
          and groups_left >= 1
          and column.count(value => low <= value <= high) <= 2 * other_rows.ceil_div(groups_left)
      }
    }
  }
}

// Returns the cut points of at most `max_groups` groups, none of which is empty. Each cut point is
// a value from the column. If there's room, each distinct value has a group of its own.
pub fn fine_cuts(column: [F64], max_groups: Int) -> List<F64> {
  require max_groups >= 1

  claim are_ascending(result) and result.size < max_groups
  claim every cut in result {
    column.has(cut) and any value in column { cut < value }
  }

  claim if has_few_values(column, max_groups) { separates_all(result, column) }
  claim are_even(result, column, max_groups)
  claim are_even_beside_common(result, column, max_groups)

  var values = column.filter(value => not value.is_nan())
  values.sort()

  prove is_sorted_copy(values, column)
  each_value = positions_of_each_value(values, max_groups)
  prove if each_value is none { not has_few_values(column, max_groups) }
  spec has_each = each_value is not none
  positions = each_value else even_positions(values, max_groups)
  var cuts = List<F64>()
  for at, position in positions {
    // Skipping a repeated position loses no cut point.
    invariant are_ascending(cuts) and cuts.size <= at and has_cuts_at(cuts, values, positions[..at])
    invariant every cut in cuts {
      any done in positions[..at] { 0 < done < values.size and cut == values[done - 1] }
    }

    if position == 0 or position == values.size { continue }

    // Adding 0.0 turns -0.0 into 0.0, so that the order of the rows can't show in a cut point.
    cut = values[position - 1] + 0.0
    prove cut == values[position - 1] and every earlier in cuts { earlier <= cut }
    if cuts.last() is some(last) and last >= cut { continue }

    cuts.push(cut)
  }

  prove every cut in cuts { values.has(cut) and cut < values[values.size - 1] }
  proof if has_each {
    every_value_is_cut_off(column, values, positions, cuts, max_groups)
  } else {
    every_mixed_group_is_small(column, values, positions, cuts, max_groups)
  }

  cuts
}

// Returns each position where a new value starts, or none if that would make too many groups.
fn positions_of_each_value(sorted: [F64], max_groups: Int) -> List<Size>? {
  proved require is_in_order(sorted) and max_groups >= 1

  claim if result is some(positions) {
    positions.size < max_groups
      and are_edges_in_order(sorted, positions)
      and has_every_edge(sorted, positions)
  } else {
    max_groups <= sorted.size and not has_few_values(sorted, max_groups)
  }

  var positions = List<Size>()
  spec var seen = sorted[..min(1, sorted.size)]
  for at in 1..sorted.size {
    invariant if sorted.size > 0 {
      seen.size == positions.size + 1
        and are_ascending(seen)
        and every value in seen { sorted.has(value) and value <= sorted[at - 1] }
    }

    if sorted[at - 1] == sorted[at] { continue }
    spec seen = seen + [sorted[at]]
    prove are_ascending(seen) and every value in seen { sorted.has(value) }
    if positions.size + 1 >= max_groups { return none }
    positions.push(at)
  }

  positions
}

// Returns evenly spaced positions, each moved to the nearer end of the run of equal values that it
// falls in. So a very common value, such as no wait at all, is cut off on both sides.
fn even_positions(sorted: [F64], group_count: Int) -> List<Size> {
  proved require is_in_order(sorted) and 1 <= group_count <= sorted.size

  claim result.size == group_count - 1 and are_nearest_to_even(sorted, result, group_count)
  claim are_edges_in_order(sorted, result)

  var positions = List<Size>()
  for group in 1..group_count {
    ideal = Int(i128(sorted.size) * group / group_count)
    start = sorted.partition_point(value => value < sorted[ideal])
    end = sorted.partition_point(value => value <= sorted[ideal])
    positions.push(if ideal - start <= end - ideal { start } else { end })
  }

  proof nearest_edges_are_in_order(sorted, positions, group_count)
  positions
}
