// Picks out and counts the rows that have a value. A missing value is a NaN.

import ./tally { Tally }

// Returns the values that aren't missing. A list that grew as it was filled could reserve twice the
// memory, so this counts them first.
pub fn present_values(column: [F64]) -> List<F64> {
  claim identical(result, column.filter(value => not value.is_nan()))

  var values = List<F64>()
  values.reserve(column.count(value => not value.is_nan()))
  for value in column {
    if not value.is_nan() { values.push(value) }
  }

  values
}

// Counts the rows that have a value, and the outcome yes.
pub spec fn present_events(column: [F64], outcomes: [Bool]) -> Int {
  require column.size == outcomes.size

  range_list(0, column.size).count(row => outcomes[row] and not column[row].is_nan())
}

// Counts the rows that have a value.
pub fn tally_present(column: [F64], outcomes: [Bool]) -> Tally {
  require column.size == outcomes.size

  claim result.rows == column.count(value => not value.is_nan())
  claim result.events == present_events(column, outcomes)

  var rows = 0, events = 0
  for row, value in column {
    is_present = Int(not value.is_nan())
    rows += is_present
    events += is_present & Int(outcomes[row])
  }

  Tally { rows, events }
}
