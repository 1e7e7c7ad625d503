// Splits a column into fine groups of about equal size. Bands can only end where a group does.

import ./cuts { are_ascending }

// Returns the cut points of at most `max_groups` groups, none of which is empty. Each cut point is
// a value from the column. If there's room, each distinct value has a group of its own.
pub fn fine_cuts(column: [F64], max_groups: Int) -> List<F64> {
  require max_groups >= 1

  claim are_ascending(result) and result.size < max_groups
  claim every cut in result { column.has(cut) }

  var values = column.filter(value => not value.is_nan())
  values.sort()

  positions = positions_of_each_value(values, max_groups) else even_positions(values, max_groups)
  var cuts = List<F64>()
  for position in positions {
    invariant are_ascending(cuts)
    invariant every cut in cuts { column.has(cut) }

    if position == 0 or position == values.size { continue }

    // Adding 0.0 turns -0.0 into 0.0, so that the order of the rows can't show in a cut point.
    cut = values[position - 1] + 0.0
    if cuts.last() is some(last) and last >= cut { continue }
    cuts.push(cut)
  }

  cuts
}

// Returns each position where a new value starts, or none if that would make too many groups.
fn positions_of_each_value(sorted: [F64], max_groups: Int) -> List<Size>? {
  var positions = List<Size>()
  for at in 1..sorted.size {
    if sorted[at - 1] == sorted[at] { continue }
    if positions.size + 1 >= max_groups { return none }
    positions.push(at)
  }

  positions
}

// Returns evenly spaced positions, each moved to the nearer end of the run of equal values that it
// falls in. So a very common value, such as no wait at all, is cut off on both sides.
fn even_positions(sorted: [F64], group_count: Int) -> List<Size> {
  require sorted.size > 0

  var positions = List<Size>()
  for group in 1..group_count {
    ideal = Int(i128(sorted.size) * group / group_count)
    start = sorted.partition_point(value => value < sorted[ideal])
    end = sorted.partition_point(value => value <= sorted[ideal])
    positions.push(if ideal - start <= end - ideal { start } else { end })
  }

  positions
}
