// Shows which mergings needn't be weighed.

part of merging

// Each band takes a group, so the search needs no more rounds than there are groups.
pub proof fn bands_need_groups(spans: [Span], groups: [Tally], limits: Limits, trend: Trend) {
  require is_merging(spans, groups, groups.size, limits, trend)

  claim spans.size <= groups.size

  prove every at in 0..spans.size { spans[at].end > at }
}

// Joining the two bands at a needless split gives the same error in fewer bands.
pub proof fn needless_split_can_go(
  spans: [Span],
  at: Int,
  groups: [Tally],
  limits: Limits,
  trend: Trend,
) {
  require is_merging(spans, groups, groups.size, limits, trend), limits.min_rows >= 1
  require row_count(groups) <= Size.largest(), 1 <= at < spans.size <= Size.max_items()
  require limits.is_needless_split(spans[at - 1].tally, spans[at].tally)

  claim any shorter: List<Span> {
    is_merging(shorter, groups, groups.size, limits, trend)
      and shorter.size == spans.size - 1
      and error_of(shorter) == error_of(spans)
  }

  lower = spans[at - 1]
  upper = spans[at]
  prove lower.tally.rows + upper.tally.rows == row_count(groups[lower.start..upper.end])
  tally = Tally {
    rows: lower.tally.rows + upper.tally.rows,
    events: lower.tally.events + upper.tally.events,
  }

  joined = Span { start: lower.start, end: upper.end, tally }
  shorter = spans[..at - 1] + [joined] + spans[at + 1..]
  joining_keeps_error(lower.tally, upper.tally, tally)
  prove joined.adds_up(groups)

  // Neighbors with the same rate show that no limit asks for a difference.
  prove limits.are_met_between(lower.tally, upper.tally)
  prove limits.min_gap <= 0 and limits.min_chi_square <= 0
  if at > 1 {
    any_bands_reach_zero(spans[at - 2].tally, tally, limits.min_chi_square)
    levels_follow_trend(spans[at - 2].tally, lower.tally, trend)

    // The joined band has the lower one's rate, so it keeps to the trend too.
    levels_follow_trend(spans[at - 2].tally, tally, trend)
  }

  if at + 1 < spans.size {
    any_bands_reach_zero(tally, spans[at + 1].tally, limits.min_chi_square)
    levels_follow_trend(upper.tally, spans[at + 1].tally, trend)
    levels_follow_trend(tally, spans[at + 1].tally, trend)
  }

  prove is_merging(shorter, groups, groups.size, limits, trend)
}

// Says that a lean merging has the same error, and no more bands.
pub spec fn has_lean_twin(spans: [Span], groups: [Tally], limits: Limits, trend: Trend) -> Bool {
  any lean: List<Span> {
    is_lean_merging(lean, groups, groups.size, limits, trend)
      and lean.size <= spans.size
      and error_of(lean) == error_of(spans)
  }
}

// So a floor under the lean mergings is under the errors of all of them.
pub proof fn needless_splits_can_go(most: Int, groups: [Tally], limits: Limits, trend: Trend) {
  require limits.min_rows >= 1, row_count(groups) <= Size.largest(), most >= 0

  claim every spans: List<Span> {
    if is_merging(spans, groups, groups.size, limits, trend) and 1 <= spans.size <= most {
      has_lean_twin(spans, groups, limits, trend)
    }
  } by {
    needless_splits_can_go(most - 1, groups, limits, trend)
    needless = range_list(1, spans.size)
      .first_where(at => limits.is_needless_split(spans[at - 1].tally, spans[at].tally))
    if needless is some(at) {
      needless_split_can_go(spans, at, groups, limits, trend)
    } else {
      prove every at in 1..spans.size { range_list(1, spans.size)[at - 1] == at }
      prove is_lean_merging(spans, groups, groups.size, limits, trend)
    }
  }
}
