// What a fit gives the caller, and how it's made from a plan.

part proofs/banding

import ./cuts { are_ascending, band_number }
import ./limits { Limits, Trend }
import ./merging { Span, error_of, holds_against, is_allowed }
import ./plan { Plan }
import ./present { present_events }
import ./search { is_best }
import ./squared_error { total_error }
import ./tally { Tally, event_count, row_count }

pub data Banding {
  // The highest value of each ordinary band but the last, rounded up if there's a step.
  cuts: List<F64>,
  // Each band is at the index of its number, so the first is for missing values.
  bands: List<Tally>,
  // This is none if all the ordinary bands have the same rate.
  trend: Trend?,
}

// Says that the ordinary bands meet the limits, and that their rates never reverse.
pub spec fn Banding.meets(self, limits: Limits) -> Bool {
  1 <= @bands.size - 1 <= limits.max_bands
    and (limits.trend is none or @trend is none or @trend == limits.trend)
    and every band in @bands[1..] {
      band.rows >= limits.min_rows and (if limits.max_rows is some(most) { band.rows <= most })
    }
    and every band in @bands[1..] {
      min(band.events, band.rows - band.events) >= limits.min_events
    }
    and every number in 2..@bands.size { follows(@bands[number - 1], @bands[number], @trend) }
    and every number in 2..@bands.size {
      limits.are_met_between(@bands[number - 1], @bands[number])
    }
}

spec fn follows(lower: Tally, upper: Tally, trend: Trend?) -> Bool {
  // This has the sign of the upper rate less the lower.
  change = upper.events * lower.rows - lower.events * upper.rows
  match trend {
    some(:rising) => change >= 0
    some(:falling) => change <= 0
    none => change == 0
  }
}

// Says that all the ordinary bands have the same rate.
pub spec fn Banding.is_flat(self) -> Bool {
  every number in 2..@bands.size { follows(@bands[number - 1], @bands[number], none) }
}

// Says that neighbors only have the same rate if they'd be too large as one band.
pub spec fn Banding.has_no_needless_split(self, limits: Limits) -> Bool {
  every number in 2..@bands.size {
    if follows(@bands[number - 1], @bands[number], none) {
      limits.max_rows is some(most) and @bands[number - 1].rows + @bands[number].rows > most
    }
  }
}

// Says that each band's counts are those of the rows that the cut points put in it.
pub spec fn Banding.describes(self, column: [F64], outcomes: [Bool]) -> Bool {
  are_ascending(@cuts)
    and @bands.size == @cuts.size + 2
    and every number, band in @bands { band.counts(column, outcomes, @cuts, number, number + 1) }
}

// The exact squared error of predicting each outcome by its ordinary band's rate.
pub spec fn Banding.error(self) -> Int { total_error(@bands[min(1, @bands.size)..]) }

// The lower error wins, then the fewer bands, and then the rising trend.
pub spec fn Banding.is_better_than(self, other: Banding) -> Bool {
  if @error() != other.error() { return @error() < other.error() }
  if @bands.size != other.bands.size { return @bands.size < other.bands.size }
  @trend == :rising and other.trend == :falling
}

// `groups` has a tally for each band of `fine_cuts`, and the plan merges the ordinary ones.
pub fn banding_for(plan: Plan, fine_cuts: [F64], groups: [Tally], limits: Limits) -> Banding {
  proved require groups.size == fine_cuts.size + 2 and are_ascending(fine_cuts)
  proved require plan.is_complete(groups[1..], limits)
  proved require limits.trend is none or limits.trend == plan.trend

  claim result.meets(limits)
  claim (result.trend is none) == result.is_flat()
  claim every cut in result.cuts { fine_cuts.has(cut) }
  claim row_count(result.bands) == row_count(groups)
  claim is_made_of(result, plan.spans, fine_cuts, groups[0]) and comes_from(result, plan)

  spans = plan.spans
  cuts = spans[..spans.size - 1].map(span => fine_cuts[span.end - 1])
  is_flat = every at in 1..spans.size { plan.trend.allows(spans[at].tally, spans[at - 1].tally) }
  Banding {
    cuts,
    bands: [groups[0]] + spans.map(span => span.tally),
    trend: if is_flat { none } else { plan.trend },
  }
}
