// Rounds values up to the cut points that a step allows. A band can only end at one of those, so
// values that round alike can't be told apart.

// This is well inside the range in which a float holds every whole number.
const farthest_cut = 1_000_000_000_000_000

pub type Step = Int where 1 <= it <= 1_000_000_000

// Says that the cut point is in range, and is the least multiple of the step that's at least the
// value.
pub spec fn rounds_up_to(value: F64, step: Step, cut: F64) -> Bool {
  cut.to_int(-1_000_000_000_000_000, 1_000_000_000_000_000) is some(whole)
    and F64(whole) == cut
    and whole % step == 0
    and F64(whole - step) < value <= cut
}

// Returns the least multiple of the step that's at least the value. If that's too far from zero to
// be a cut point, it returns the infinity on that side.
fn round_up(value: F64, step: Step) -> F64 {
  proved require not value.is_nan()

  claim if result.is_finite() {
    rounds_up_to(value, step, result)
  } else {
    result == (if value < 0.0 { -F64.infinity() } else { F64.infinity() })
  }

  claim every cut: F64 {
    if rounds_up_to(value, step, cut) { cut == result }
  }

  out_of_range = if value < 0.0 { -F64.infinity() } else { F64.infinity() }

  // Whole numbers keep this exact, where dividing a float by the step could round it to a multiple.
  whole = value.to_int(-2 * farthest_cut, 2 * farthest_cut) else return out_of_range
  multiple = (whole + Int(F64(whole) < value)).round_up(step)
  if multiple.abs() <= farthest_cut { F64(multiple) } else { out_of_range }
}

// Returns the values that are present, each rounded up. No band can end at one that's too far below
// zero, so that becomes the lowest of the others, whose band it has to share.
pub fn rounded_values(column: [F64], step: Step) -> List<F64> {
  var values = column.filter(value => not value.is_nan())
  var lowest = F64.infinity()
  for edit value in values {
    value = round_up(value, step)
    if value.is_finite() and value < lowest { lowest = value }
  }

  for edit value in values {
    if value < lowest { value = lowest }
  }

  values
}
