// Turns a numeric column into a few bands whose outcome rates steadily rise or fall.

pub module

must only panic explicitly

part proofs/riskbands

import ./banding {
  banding_for, comes_from, cuts_have_values_above, merging_keeps_counts, ordinary_rows_are_present,
  plan_holds_against, search_has_weighed,
}
import ./cuts { are_ascending, band_number, bands_follow_values }
import ./evidence { evidence_between }
import ./groups { fine_cuts, has_few_values, separates_all }
import ./limits
import ./merging { Span, is_allowed }
import ./plan { Plan }
import ./present { present_events, tally_present }
import ./rounding { Step, is_round_cut, rounded_values, rounds_up_to }
import ./search { best_has_no_needless_split, best_plan, is_best }
import ./stability
import ./tally { event_count, row_count, tally_by_band }

pub type Banding = banding.Banding
pub type BandDrift = stability.BandDrift
pub type Counts = evidence.Counts
pub type Drift = stability.Drift
pub type Evidence = evidence.Evidence
pub type Limits = limits.Limits
pub type Tally = tally.Tally
pub type Trend = limits.Trend

// Why a call was refused. A refused call changes nothing.
pub type Problem =
  | lengths_differ
  | invalid_limits
  | too_few_rows
  | too_few_events
  | no_bands_fit
  | invalid_cuts
  | invalid_counts
  | no_later_rows

// Returns the first thing that's wrong with a fit's input, if anything is.
spec fn input_problem(column: [F64], outcomes: [Bool], limits: Limits) -> Problem? {
  if column.size != outcomes.size { return :lengths_differ }
  if limits.min_rows < 1 or limits.max_bands < 1 or limits.fine_groups < 1 {
    return :invalid_limits
  }

  if limits.max_rows is some(most) and most < limits.min_rows { return :invalid_limits }
  if limits.min_events < 0 or limits.min_chi_square < 0 or not (0 <= limits.min_gap <= 10_000) {
    return :invalid_limits
  }

  if not (0 <= limits.cut_step <= 1_000_000_000) { return :invalid_limits }

  present = column.count(value => not value.is_nan())
  events = present_events(column, outcomes)
  if present < limits.min_rows { return :too_few_rows }
  if min(events, present - events) < limits.min_events { return :too_few_events }
  none
}

// Says that the input is sound, and that its values would meet the limits as a single band.
spec fn has_room_for_one_band(column: [F64], outcomes: [Bool], limits: Limits) -> Bool {
  present = column.count(value => not value.is_nan())
  column.size == outcomes.size
    and limits.max_bands >= 1
    and limits.fine_groups >= 1
    and 0 <= limits.min_gap <= 10_000
    and limits.min_chi_square >= 0
    and 0 <= limits.cut_step <= 1_000_000_000
    and 1 <= limits.min_rows <= present <= (limits.max_rows else present)
    and 0 <= limits.min_events <= present_events(column, outcomes) <= present - limits.min_events
}

// Says that the banding is true to the rows, meets the limits, and only cuts at the given points.
spec fn is_choice(
  banding: Banding,
  points: [F64],
  column: [F64],
  outcomes: [Bool],
  limits: Limits,
) -> Bool {
  banding.describes(column, outcomes)
    and banding.meets(limits)
    and every cut in banding.cuts { points.has(cut) }
}

// Says the same of a banding that only cuts at the column's values, rounded up to the step.
spec fn is_round_choice(banding: Banding, column: [F64], outcomes: [Bool], limits: Limits) -> Bool {
  banding.describes(column, outcomes)
    and banding.meets(limits)
    and every cut in banding.cuts { is_round_cut(cut, column, limits.cut_step) }
}

// Finds the bands that best predict the outcomes, among those that meet the limits.
export fn fit(column: [F64], outcomes: [Bool], limits: Limits) -> Banding fails Problem {
  claim if succeeds { result.describes(column, outcomes) }
  claim if succeeds { result.meets(limits) }
  claim if succeeds { row_count(result.bands) == column.size }
  claim if succeeds { (result.trend is none) == result.is_flat() }
  claim if succeeds { result.has_no_needless_split(limits) }

  // A team that asked for any difference is never shown a cut that makes none.
  claim if succeeds and (limits.min_gap > 0 or limits.min_chi_square > 0) {
    every number in 2..result.bands.size {
      not result.bands[number - 1].has_same_rate(result.bands[number])
    }
  }

  claim if succeeds and limits.cut_step == 0 {
    every cut in result.cuts { column.has(cut) }
  }

  // With a step, each cut point is the highest value of the band below it, rounded up.
  claim if succeeds and limits.cut_step != 0 {
    every cut in result.cuts {
      is_round_cut(cut, column, limits.cut_step) and every highest in column {
        if highest <= cut and every value in column { not (highest < value <= cut) } {
          rounds_up_to(highest, limits.cut_step, cut)
        }
      }
    }
  }

  claim if has_room_for_one_band(column, outcomes, limits) { succeeds }
  claim if input_problem(column, outcomes, limits) is some(problem) {
    fails problem
  } else {
    succeeds or fails :no_bands_fit
  }

  // No other way to merge the fine groups is better, and sound input is only refused if there's
  // none.
  claim if input_problem(column, outcomes, limits) is none {
    fine_points = fine_cuts(column, limits.fine_groups, Step.of(limits.cut_step))
    (fails or is_choice(result, fine_points, column, outcomes, limits)) and every other: Banding {
      if is_choice(other, fine_points, column, outcomes, limits) {
        succeeds and not other.is_better_than(result)
      }
    }
  }

  // With few enough values, the same goes for cutting at any of them.
  claim if input_problem(column, outcomes, limits) is none
      and limits.cut_step == 0
      and has_few_values(column, limits.fine_groups) {
    every other: Banding {
      if is_choice(other, column, column, outcomes, limits) {
        succeeds and not other.is_better_than(result)
      }
    }
  }

  // With a step, it's the rounded values that have to be few, and any round cut point is a choice.
  claim if input_problem(column, outcomes, limits) is none
      and limits.cut_step != 0
      and has_few_values(rounded_values(column, limits.cut_step), limits.fine_groups) {
    every other: Banding {
      if is_round_choice(other, column, outcomes, limits) {
        succeeds and not other.is_better_than(result)
      }
    }
  }

  if column.size != outcomes.size { fail :lengths_differ }
  if not limits.are_valid() { fail :invalid_limits }

  present = tally_present(column, outcomes)
  if present.rows < limits.min_rows { fail :too_few_rows }
  if not limits.has_enough_events(present) { fail :too_few_events }

  fine = fine_cuts(column, limits.fine_groups, limits.step())

  // A band's cut point is one of these, so it's round too.
  prove if limits.cut_step != 0 {
    every cut in fine { is_round_cut(cut, column, limits.cut_step) }
  }

  groups = tally_by_band(column, outcomes, fine)
  best = best_plan(groups[1..], limits)
  proof {
    ordinary_rows_are_present(groups, column, outcomes, fine)
    search_weighs_every_choice(best, limits, fine, groups, column, outcomes)
    search_weighs_one_band(best, limits, groups[1..], present)
    fine_cuts_lose_no_choice(limits, fine, column, outcomes)
    if limits.step() is some(step) {
      rounding_loses_no_choice(limits, fine, rounded_values(column, step), column, outcomes)
    }
  }

  plan = best else fail :no_bands_fit
  found = banding_for(plan, fine, groups, limits)
  proof merging_keeps_counts(found, plan, limits, fine, groups, column, outcomes)
  proof every_split_is_needed(found, plan, groups[1..], limits)
  found
}

// Overwrites each value with the number of its band. A missing value, which is a NaN, becomes 0.
export fn recode(edit column: [F64], cuts: [F64]) fails Problem {
  // So a call can't run out of memory with the column half recoded.
  claim never allocates
  claim fails == not are_ascending(cuts)
  claim if fails { identical(column, old column) }
  claim if succeeds {
    every row in 0..column.size { column[row] == F64(band_number(cuts, (old column)[row])) }
  }

  if not are_ascending(cuts) { fail :invalid_cuts }
  for edit value in column { value = F64(band_number(cuts, value)) }
}

// Fits bands to the column, and then overwrites it with their numbers.
export fn fit_and_recode(edit column: [F64], outcomes: [Bool], limits: Limits) -> Banding
    fails Problem {
  claim if fails { identical(column, old column) }

  // It ends just as `fit` does, so all that's claimed there holds here too.
  claim if fit(old column, outcomes, limits) returns found { succeeds and identical(result, found) }
  claim if fit(old column, outcomes, limits) fails problem { fails problem }
  claim if succeeds {
    every row in 0..column.size {
      column[row] == F64(band_number(result.cuts, (old column)[row]))
    }
  }

  claim if succeeds {
    result.meets(limits) and result.describes(old column, outcomes)
  }

  claim if succeeds { row_count(result.bands) == column.size }
  claim if has_room_for_one_band(old column, outcomes, limits) { succeeds }

  // These are about what the job finds in its column afterward, whatever the cut points are.
  claim if succeeds {
    every a in 0..column.size {
      (column[a] == 0.0) == (old column)[a].is_nan() and every b in 0..column.size {
        if (old column)[a] <= (old column)[b] { column[a] <= column[b] }
      }
    }
  }

  claim if succeeds {
    every number, band in result.bands {
      band.rows == range_list(0, column.size).count(row => column[row] == F64(number))
        and band.events
          == range_list(0, column.size).count(row => outcomes[row] and column[row] == F64(number))
    }
  }

  found = fit(column, outcomes, limits)

  // Recoding keeps the values' order, whatever the cut points are.
  proof bands_follow_values(found.cuts, column)

  // Nothing may allocate from here on, since a stop for memory has to leave the column as it was.
  recode(edit column, found.cuts)
  found
}

// Returns the evidence for each cut point. `bands` starts with the band for missing values.
export fn cut_evidence(cuts: [F64], bands: [Counts]) -> List<Evidence> fails Problem {
  spec is_sound = bands.size == cuts.size + 2 and every number, band in bands {
    0 <= band.events <= band.rows and (number == 0 or band.rows > 0)
  }

  claim if is_sound { succeeds } else { fails :invalid_counts }
  claim if succeeds {
    result.size == cuts.size and every at, figures in result {
      identical(figures, evidence_between(bands[at + 1], bands[at + 2]))
    }
  }

  if bands.size != cuts.size + 2 { fail :invalid_counts }
  if not bands.all(band => 0 <= band.events <= band.rows) { fail :invalid_counts }
  if bands[1..].any(band => band.rows == 0) { fail :invalid_counts }
  List.filled_by(cuts.size, at => evidence_between(bands[at + 1], bands[at + 2]))
}

// Compares a later column with the one that was fitted. `fitted_rows` has the number of rows that
// each band had then, starting with the band for missing values.
export fn drift(later: [F64], cuts: [F64], fitted_rows: [Int]) -> Drift fails Problem {
  claim if succeeds { are_ascending(cuts) and result.describes(later, cuts) }
  claim if succeeds { result.is_index_against(fitted_rows, later.size) }
  claim if succeeds and result.has_spread_of(fitted_rows) { result.index == 0.0 }
  claim succeeds
    == (are_ascending(cuts)
      and fitted_rows.size == cuts.size + 2
      and fitted_rows.all(rows => rows >= 0)
      and 0 < fitted_rows.sum() <= Int.max_value()
      and later.size > 0)

  if not are_ascending(cuts) { fail :invalid_cuts }
  total = total_of(fitted_rows) else fail :invalid_counts
  if total == 0 or fitted_rows.size != cuts.size + 2 { fail :invalid_counts }
  if later.is_empty() { fail :no_later_rows }
  stability.measure(cuts, fitted_rows, total, later)
}

// Returns none if a count is negative, or the total is too large for an Int.
fn total_of(counts: [Int]) -> Int? {
  var total = 0
  for count in counts {
    if count < 0 { return none }
    total = try total.checked_add(count)
  }

  total
}
