// Turns a numeric column into a few bands whose outcome rates steadily rise or fall.

pub module

must only panic explicitly

import ./cuts { are_ascending, band_number }

// Why a call was refused. A refused call changes nothing.
pub type Problem = invalid_cuts

// Overwrites each value with the number of its band. A missing value, which is a NaN, becomes 0.
export fn recode(edit column: [F64], cuts: [F64]) fails Problem {
  claim fails == not are_ascending(cuts)
  claim if fails { identical(column, old column) }
  claim if succeeds {
    every row in 0..column.size { column[row] == F64(band_number(cuts, (old column)[row])) }
  }

  if not are_ascending(cuts) { fail :invalid_cuts }
  for edit value in column { value = F64(band_number(cuts, value)) }
}
