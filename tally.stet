// Counts the rows in a band, and compares bands by their outcome rates.

import ./cuts { band_number }

// A number of rows, and how many of them had the outcome yes.
pub data Tally { rows: Size = 0, events: Size = 0 } where events <= rows

// Compares the rates as exact fractions, since floats could hide a small reversal.
pub fn Tally.has_rate_at_most(self, other: Tally) -> Bool {
  claim result == (@events * other.rows <= other.events * @rows)

  i128(@events) * other.rows <= i128(other.events) * @rows
}

pub fn Tally.has_same_rate(self, other: Tally) -> Bool {
  i128(@events) * other.rows == i128(other.events) * @rows
}

pub spec fn row_count(tallies: [Tally]) -> Int { tallies.sum(tally => tally.rows) }
pub spec fn event_count(tallies: [Tally]) -> Int { tallies.sum(tally => tally.events) }

// Says that the tally counts exactly the rows whose band number is in `first..end`.
pub spec fn Tally.counts(
  self,
  column: [F64],
  outcomes: [Bool],
  cuts: [F64],
  first: Int,
  end: Int,
) -> Bool {
  column.size == outcomes.size
    and @rows
      == range_list(0, column.size).count(row => first <= band_number(cuts, column[row]) < end)
    and @events == range_list(0, column.size)
      .count(row => outcomes[row] and first <= band_number(cuts, column[row]) < end)
}

// Returns a tally for each band, at the index of its number.
pub fn tally_by_band(column: [F64], outcomes: [Bool], cuts: [F64]) -> List<Tally> {
  require column.size == outcomes.size

  claim result.size == cuts.size + 2
  claim row_count(result) == column.size
  claim every number, tally in result { tally.counts(column, outcomes, cuts, number, number + 1) }

  var tallies = List.filled(cuts.size + 2, Tally {})
  for row, value in column {
    edit tally = tallies[band_number(cuts, value)]
    tally = Tally { rows: tally.rows + 1, events: tally.events + Int(outcomes[row]) }
  }

  tallies
}
