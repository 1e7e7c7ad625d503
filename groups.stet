// Splits a column into fine groups. A very common value has its own, and the other values share
// groups of about equal size. Bands can only end where a group does.

part proofs/groups

import ./cuts { are_ascending }
import ./present { present_values }
import ./rounding { Step, rounded_values }

// Says that the column has no more than `most` distinct values, apart from missing ones.
pub spec fn has_few_values(column: [F64], most: Int) -> Bool {
  every values: List<F64> {
    if are_ascending(values) and every value in values { column.has(value) } { values.size <= most }
  }
}

// Says that each value but the largest is a cut point.
pub spec fn separates_all(cuts: [F64], column: [F64]) -> Bool {
  every low in column {
    every high in column {
      if low < high { cuts.has(low) }
    }
  }
}

// Says that the value has more than twice an even share of the rows.
spec fn is_common(value: F64, column: [F64], group_count: Int) -> Bool {
  require group_count >= 1

  share = column.count(other => not other.is_nan()).ceil_div(group_count)
  column.count(other => other == value) > 2 * share
}

spec fn distinct_count(values: [F64]) -> Int {
  last = values.last() else return 0
  earlier = values[..values.size - 1]
  distinct_count(earlier) + Int(not earlier.has(last))
}

// Says that a group that has different values in it has no common one, and at most twice the share
// of the other values. That's their rows over the groups that are left, at two for a common value.
spec fn are_even_beside_common(cuts: [F64], column: [F64], group_count: Int) -> Bool {
  require group_count >= 1

  common_rows = column.filter(value => is_common(value, column, group_count))
  other_rows = column.count(value => not value.is_nan()) - common_rows.size
  groups_left = group_count - 2 * distinct_count(common_rows)
  every low in column {
    every high in column {
      if low < high and every cut in cuts { not (low <= cut < high) } {
        not is_common(low, column, group_count)
          and not is_common(high, column, group_count)
          and groups_left >= 1
          and column.count(value => low <= value <= high) <= 2 * other_rows.ceil_div(groups_left)
      }
    }
  }
}

// The column as the groups see it.
pub spec fn as_grouped(column: [F64], step: Step?) -> [F64] {
  if step is some(size) { rounded_values(column, size) } else { column }
}

// Returns the cut points of at most `max_groups` groups, none of which is empty. Each cut point is
// a value from the column. If there's room, each distinct value has a group of its own. With a
// step, all that goes for the rounded values.
pub fn fine_cuts(column: [F64], max_groups: Int, step: Step? = none) -> List<F64> {
  require max_groups >= 1

  spec grouped = as_grouped(column, step)

  claim are_ascending(result) and result.size < max_groups
  claim every cut in result {
    grouped.has(cut) and any value in grouped { cut < value }
  }

  claim if has_few_values(grouped, max_groups) { separates_all(result, grouped) }
  claim are_even_beside_common(result, grouped, max_groups)

  var values = match step {
    some(size) => rounded_values(column, size)
    none => present_values(column)
  }

  values.sort()

  prove is_sorted_copy(values, grouped)
  if positions_of_each_value(values, max_groups) is some(positions) {
    cuts = cuts_at(values, positions)
    proof every_value_is_cut_off(grouped, values, positions, cuts, max_groups)
    return cuts
  }

  // A cut on each side of a common value adds at most two groups. The other values share the rest.
  common = values_with_more_rows_than(2 * values.size.ceil_div(max_groups), values)
  around_common = cuts_at(values, positions_around(values, common))
  prove has_cuts_around(around_common, values, common)
  spec all = values
  values.retain(value => not is_among(common, value))
  proof groups_are_left(grouped, all, common, values, max_groups)
  positions = even_positions(values, max_groups - 2 * common.size)
  cuts = union(around_common, cuts_at(values, positions))
  prove has_cuts_around(cuts, all, common)
  prove every cut in cuts { all.has(cut) and cut < all[all.size - 1] }
  proof every_mixed_group_is_small(grouped, all, common, values, positions, cuts, max_groups)
  cuts
}

// Returns the cut points that split the values at those positions.
fn cuts_at(sorted: [F64], positions: [Size]) -> List<F64> {
  proved require is_in_order(sorted) and are_edges_in_order(sorted, positions)

  claim are_ascending(result) and result.size <= positions.size
  claim has_cuts_at(result, sorted, positions)
  claim every cut in result { sorted.has(cut) and cut < sorted[sorted.size - 1] }

  var cuts = List<F64>()
  for at, position in positions {
    // Skipping a repeated position loses no cut point.
    invariant are_ascending(cuts) and cuts.size <= at and has_cuts_at(cuts, sorted, positions[..at])
    invariant every cut in cuts {
      any done in positions[..at] { 0 < done < sorted.size and cut == sorted[done - 1] }
    }

    if position == 0 or position == sorted.size { continue }

    // Adding 0.0 turns -0.0 into 0.0, so that the order of the rows can't show in a cut point.
    cut = sorted[position - 1] + 0.0
    if cuts.last() is some(last) and last >= cut { continue }

    cuts.push(cut)
  }

  cuts
}

fn union(a: [F64], b: [F64]) -> List<F64> {
  proved require are_ascending(a) and are_ascending(b)

  claim are_ascending(result) and result.size <= a.size + b.size
  claim every cut in result { a.has(cut) or b.has(cut) }
  claim (every cut in a { result.has(cut) }) and every cut in b { result.has(cut) }

  var cuts = a + b
  cuts.sort()
  prove is_in_order(cuts)
  cuts.dedup()
  cuts
}

// Returns each position where a new value starts, or none if that would make too many groups.
fn positions_of_each_value(sorted: [F64], max_groups: Int) -> List<Size>? {
  proved require is_in_order(sorted) and max_groups >= 1

  claim if result is some(positions) {
    positions.size < max_groups
      and are_edges_in_order(sorted, positions)
      and has_every_edge(sorted, positions)
  } else {
    max_groups <= sorted.size and not has_few_values(sorted, max_groups)
  }

  var positions = List<Size>()
  spec var seen = sorted[..min(1, sorted.size)]
  for at in 1..sorted.size {
    invariant if sorted.size > 0 {
      seen.size == positions.size + 1
        and are_ascending(seen)
        and every value in seen { sorted.has(value) and value <= sorted[at - 1] }
    }

    if sorted[at - 1] == sorted[at] { continue }
    spec seen = seen + [sorted[at]]
    prove are_ascending(seen) and every value in seen { sorted.has(value) }
    if positions.size + 1 >= max_groups { return none }
    positions.push(at)
  }

  positions
}

fn values_with_more_rows_than(most: Int, sorted: [F64]) -> List<F64> {
  require most >= 0
  proved require is_in_order(sorted)

  claim are_ascending(result) and every value in result { sorted.has(value) }
  claim every value in sorted { result.has(value) == has_run_over(most, sorted, value) }

  var found = List<F64>()
  for at in most..sorted.size {
    if sorted[at - most] == sorted[at] and found.last() != sorted[at] { found.push(sorted[at]) }
  }

  found
}

// Returns the positions where each value's rows start and end.
fn positions_around(sorted: [F64], values: [F64]) -> List<Size> {
  proved require is_in_order(sorted) and are_ascending(values)

  claim result.size == 2 * values.size and are_edges_in_order(sorted, result)
  claim are_around(sorted, result, values)

  var positions = List<Size>()
  for at, value in values {
    invariant every position in positions {
      at > 0 and position <= position_of(sorted, values[at - 1], true)
    }

    start = sorted.partition_point(other => other < value)
    end = sorted.partition_point(other => other <= value)
    prove start == position_of(sorted, value, false) and end == position_of(sorted, value, true)
    positions.push(start)
    positions.push(end)
  }

  positions
}

// This is `has`, by binary search.
fn is_among(ascending: [F64], value: F64) -> Bool {
  claim if are_ascending(ascending) { result == ascending.has(value) }

  ascending.get(ascending.partition_point(other => other < value)) == value
}

// Returns evenly spaced positions, each moved to the nearer end of the run of equal values that it
// falls in.
fn even_positions(sorted: [F64], group_count: Int) -> List<Size> {
  proved require is_in_order(sorted) and 1 <= group_count <= sorted.size

  claim result.size == group_count - 1 and are_nearest_to_even(sorted, result, group_count)
  claim are_edges_in_order(sorted, result)

  var positions = List<Size>()
  for group in 1..group_count {
    ideal = Int(i128(sorted.size) * group / group_count)
    start = sorted.partition_point(value => value < sorted[ideal])
    end = sorted.partition_point(value => value <= sorted[ideal])
    positions.push(if ideal - start <= end - ideal { start } else { end })
  }

  proof nearest_edges_are_in_order(sorted, positions, group_count)
  positions
}
