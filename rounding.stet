// Rounds values up to the cut points that a step allows. A band can only end at one of those, so
// values that round alike can't be told apart.

part proofs/rounding

import ./present { present_values }

// This is well inside the range in which a float holds every whole number.
const farthest_cut = 1_000_000_000_000_000

pub type Step = Int where 1 <= it <= 1_000_000_000

// Says that the cut point is in range, and is the least multiple of the step that's at least the
// value.
pub spec fn rounds_up_to(value: F64, step: Int, cut: F64) -> Bool {
  step > 0
    and cut.to_int(-1_000_000_000_000_000, 1_000_000_000_000_000) is some(whole)
    and F64(whole) == cut
    and whole % step == 0
    and F64(whole - step) < value <= cut
}

// Says that one of the column's values rounds up to the cut point.
pub spec fn is_round_cut(cut: F64, column: [F64], step: Int) -> Bool {
  any value in column { rounds_up_to(value, step, cut) }
}

// Returns the least multiple of the step that's at least the value. If that's too far from zero to
// be a cut point, it returns the infinity on that side.
fn round_up(value: F64, step: Step) -> F64 {
  proved require not value.is_nan()

  claim if result.is_finite() {
    rounds_up_to(value, step, result)
  } else {
    result == (if value < 0.0 { -F64.infinity() } else { F64.infinity() })
  }

  out_of_range = if value < 0.0 { -F64.infinity() } else { F64.infinity() }

  // Whole numbers keep this exact, where dividing a float by the step could round it to a multiple.
  whole = value.to_int(-2 * farthest_cut, 2 * farthest_cut) else return out_of_range
  multiple = (whole + Int(F64(whole) < value)).round_up(step)
  if multiple.abs() <= farthest_cut { F64(multiple) } else { out_of_range }
}

// Returns the values that are present, each rounded up. No band can end at one that's too far below
// zero, so that becomes the lowest of the others, whose band it has to share.
pub fn rounded_values(column: [F64], step: Step) -> List<F64> {
  spec present = column.filter(value => not value.is_nan())

  claim result.size == present.size and every at, rounded in result {
    if round_up(present[at], step) == -F64.infinity() {
      every other in result { rounded <= other }
    } else {
      rounded == round_up(present[at], step)
    }
  }

  claim every rounded in result {
    rounded == F64.infinity() or is_round_cut(rounded, column, step)
  }

  claim every cut: F64 {
    if is_round_cut(cut, column, step) { result.has(cut) }
  }

  // Rounding leaves no band above a cut point empty.
  claim every cut in result {
    every value in column {
      if cut < value {
        any rounded in result { cut < rounded }
      }
    }
  }

  var values = present_values(column)
  for edit value in values { value = round_up(value, step) }

  spec multiples = values
  proof multiples_are_the_round_cuts(multiples, column, step)

  lowest = lowest_finite(values)
  for edit value in values {
    if value < lowest { value = lowest }
  }

  values
}

// Returns infinity if there's none.
fn lowest_finite(values: [F64]) -> F64 {
  claim result == F64.infinity() or (result.is_finite() and values.has(result))
  claim every value in values { not value.is_finite() or result <= value }

  var lowest = F64.infinity()
  for value in values {
    if value.is_finite() and value < lowest { lowest = value }
  }

  lowest
}
