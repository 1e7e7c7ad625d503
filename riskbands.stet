// Turns a numeric column into a few bands whose outcome rates steadily rise or fall.

pub module

must only panic explicitly

import ./banding { banding_for, merging_keeps_counts }
import ./cuts { are_ascending, band_number }
import ./groups { fine_cuts }
import ./limits
import ./merge { best_plan }
import ./tally { row_count, tally_by_band }

pub type Banding = banding.Banding
pub type Limits = limits.Limits
pub type Tally = tally.Tally
pub type Trend = limits.Trend

// Why a call was refused. A refused call changes nothing.
pub type Problem = lengths_differ | invalid_limits | too_few_rows | no_bands_fit | invalid_cuts

// Finds the bands that best predict the outcomes, among those that meet the limits.
export fn fit(column: [F64], outcomes: [Bool], limits: Limits) -> Banding fails Problem {
  claim if succeeds { result.describes(column, outcomes) }
  claim if succeeds { result.meets(limits) }
  claim if succeeds { row_count(result.bands) == column.size }

  // Sound input is never refused if its values would fit in a single band.
  spec present = column.count(value => not value.is_nan())
  claim if column.size == outcomes.size
      and limits.max_bands >= 1
      and limits.fine_groups >= 1
      and 1 <= limits.min_rows <= present <= (limits.max_rows else present) {
    succeeds
  }

  if column.size != outcomes.size { fail :lengths_differ }
  if not limits.are_valid() { fail :invalid_limits }
  if column.count(value => not value.is_nan()) < limits.min_rows { fail :too_few_rows }

  fine = fine_cuts(column, limits.fine_groups)
  groups = tally_by_band(column, outcomes, fine)
  plan = best_plan(groups[1..], limits) else fail :no_bands_fit
  bands = banding_for(plan, fine, groups, limits)
  proof merging_keeps_counts(bands, plan, limits, fine, groups, column, outcomes)
  bands
}

// Overwrites each value with the number of its band. A missing value, which is a NaN, becomes 0.
export fn recode(edit column: [F64], cuts: [F64]) fails Problem {
  claim fails == not are_ascending(cuts)
  claim if fails { identical(column, old column) }
  claim if succeeds {
    every row in 0..column.size { column[row] == F64(band_number(cuts, (old column)[row])) }
  }

  if not are_ascending(cuts) { fail :invalid_cuts }
  for edit value in column { value = F64(band_number(cuts, value)) }
}
