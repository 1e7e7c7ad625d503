// Shows that adding up the fine groups gives the same counts as going through the rows again.

part of banding

pub spec fn is_made_of(banding: Banding, spans: [Span], fine_cuts: [F64], missing: Tally) -> Bool {
  banding.bands.size == spans.size + 1
    and banding.cuts.size == spans.size - 1
    and banding.bands[0] == missing
    and every at, span in spans { banding.bands[at + 1] == span.tally }
    and every at, cut in banding.cuts {
      1 <= spans[at].end <= fine_cuts.size and cut == fine_cuts[spans[at].end - 1]
    }
}

pub proof fn merging_keeps_counts(
  banding: Banding,
  plan: Plan,
  limits: Limits,
  fine_cuts: [F64],
  groups: [Tally],
  column: [F64],
  outcomes: [Bool],
) {
  require groups.size == fine_cuts.size + 2, are_ascending(fine_cuts)
  require every number, group in groups {
    group.counts(column, outcomes, fine_cuts, number, number + 1)
  }

  require plan.is_complete(groups[1..], limits),
    is_made_of(banding, plan.spans, fine_cuts, groups[0])

  claim banding.describes(column, outcomes)

  prove are_ascending(banding.cuts)
  prove every number, band in banding.bands {
    band.counts(column, outcomes, banding.cuts, number, number + 1)
  } by {
    if number == 0 {
      same_rows(band, column, outcomes, fine_cuts, 0, 1, banding.cuts, 0)
    } else {
      span = plan.spans[number - 1]
      groups_add_up(groups, column, outcomes, fine_cuts, span.start + 1, span.end + 1)
      prove band.counts(column, outcomes, fine_cuts, span.start + 1, span.end + 1)
      same_rows(
        band,
        column,
        outcomes,
        fine_cuts,
        span.start + 1,
        span.end + 1,
        banding.cuts,
        number,
      )
    }
  }
}

// A run of groups holds exactly the rows whose group numbers are in that run.
proof fn groups_add_up(
  groups: [Tally],
  column: [F64],
  outcomes: [Bool],
  cuts: [F64],
  first: Int,
  end: Int,
) {
  require 0 <= first <= end <= groups.size, column.size == outcomes.size
  require every number, group in groups { group.counts(column, outcomes, cuts, number, number + 1) }

  claim row_count(groups[first..end])
    == range_list(0, column.size).count(row => first <= band_number(cuts, column[row]) < end)
  claim event_count(groups[first..end]) == range_list(0, column.size)
    .count(row => outcomes[row] and first <= band_number(cuts, column[row]) < end)

  if first < end {
    groups_add_up(groups, column, outcomes, cuts, first, end - 1)
  }
}

pub proof fn ordinary_rows_are_present(
  groups: [Tally],
  column: [F64],
  outcomes: [Bool],
  cuts: [F64],
) {
  require groups.size == cuts.size + 2, are_ascending(cuts), row_count(groups) == column.size
  require every number, group in groups { group.counts(column, outcomes, cuts, number, number + 1) }

  claim row_count(groups[1..]) == column.count(value => not value.is_nan())
  claim event_count(groups[1..]) == present_events(column, outcomes)

  groups_add_up(groups, column, outcomes, cuts, 1, groups.size)
  prove groups[0].rows == column.count(value => value.is_nan())
}

// A band and a run of groups that take the same values have the same counts.
proof fn same_rows(
  tally: Tally,
  column: [F64],
  outcomes: [Bool],
  fine_cuts: [F64],
  first: Int,
  end: Int,
  cuts: [F64],
  number: Int,
) {
  require tally.counts(column, outcomes, fine_cuts, first, end)
  require every value in column {
    (first <= band_number(fine_cuts, value) < end) == (band_number(cuts, value) == number)
  }

  claim tally.counts(column, outcomes, cuts, number, number + 1)
}

// The rest goes the other way. Any banding whose cut points are fine ones is a merging of the
// groups, so the search has weighed it.

// Returns how many groups are in the first `count` ordinary bands.
spec fn groups_before(banding: Banding, count: Int, fine_cuts: [F64]) -> Size {
  if count <= 0 { return 0 }
  if count > banding.cuts.size { return fine_cuts.size + 1 }
  band_number(fine_cuts, banding.cuts[count - 1])
}

spec fn spans_of(banding: Banding, fine_cuts: [F64], count: Int) -> [Span] {
  require 0 <= count < banding.bands.size, fine_cuts.size <= Size.max_items()

  claim result.size == count and every at, span in result {
    span.start == groups_before(banding, at, fine_cuts)
      and span.end == groups_before(banding, at + 1, fine_cuts)
      and span.tally == banding.bands[at + 1]
  }

  if count == 0 { return [] }
  last = Span {
    start: groups_before(banding, count - 1, fine_cuts),
    end: groups_before(banding, count, fine_cuts),
    tally: banding.bands[count],
  }

  spans_of(banding, fine_cuts, count - 1) + [last]
}

proof fn band_is_a_run_of_groups(
  banding: Banding,
  number: Int,
  span: Span,
  fine_cuts: [F64],
  groups: [Tally],
  column: [F64],
  outcomes: [Bool],
) {
  require groups.size == fine_cuts.size + 2, are_ascending(fine_cuts)
  require every at, group in groups { group.counts(column, outcomes, fine_cuts, at, at + 1) }
  require banding.describes(column, outcomes), every cut in banding.cuts { fine_cuts.has(cut) }
  require 1 <= number < banding.bands.size, span.tally == banding.bands[number]
  require span.start == groups_before(banding, number - 1, fine_cuts),
    span.end == groups_before(banding, number, fine_cuts)

  claim span.adds_up(groups[1..])

  prove every value in column {
    (span.start + 1 <= band_number(fine_cuts, value) < span.end + 1)
      == (band_number(banding.cuts, value) == number)
  }

  prove span.tally.counts(column, outcomes, fine_cuts, span.start + 1, span.end + 1)

  groups_add_up(groups, column, outcomes, fine_cuts, span.start + 1, span.end + 1)
}

proof fn same_tallies_same_error(banding: Banding, spans: [Span]) {
  require banding.bands.size == spans.size + 1,
    every at, span in spans { banding.bands[at + 1] == span.tally }

  claim banding.error() == error_of(spans)
}

// Says that the banding is what the search's result gives.
pub spec fn comes_from(found: Banding, plan: Plan) -> Bool {
  found.bands.size == plan.spans.size + 1
    and (every at, span in plan.spans { found.bands[at + 1] == span.tally })
    and (found.trend is none or found.trend == plan.trend)
}

pub spec fn plan_holds_against(plan: Plan, other: Banding) -> Bool {
  every found: Banding {
    if comes_from(found, plan) { not other.is_better_than(found) }
  }
}

pub proof fn search_has_weighed(
  other: Banding,
  best: Plan?,
  limits: Limits,
  fine_cuts: [F64],
  groups: [Tally],
  column: [F64],
  outcomes: [Bool],
) {
  require groups.size == fine_cuts.size + 2, are_ascending(fine_cuts)
  require every at, group in groups { group.counts(column, outcomes, fine_cuts, at, at + 1) }
  require other.describes(column, outcomes),
    other.meets(limits),
    every cut in other.cuts { fine_cuts.has(cut) }
  require is_best(best, groups[1..], limits)

  claim best is some(plan) and plan_holds_against(plan, other)

  spans = spans_of(other, fine_cuts, other.bands.size - 1)
  trend = other.trend else (limits.trend else :rising)
  prove every at, span in spans { span.adds_up(groups[1..]) } by {
    band_is_a_run_of_groups(other, at + 1, span, fine_cuts, groups, column, outcomes)
  }

  prove is_allowed(spans, groups[1..], limits, trend)
  same_tallies_same_error(other, spans)
  if best is some(plan) { prove holds_against(plan.spans, plan.trend, spans, trend) }
}

// The last band isn't empty, so no cut point is the column's largest value.
pub proof fn cuts_have_values_above(
  banding: Banding,
  limits: Limits,
  column: [F64],
  outcomes: [Bool],
) {
  require banding.describes(column, outcomes), banding.meets(limits), limits.min_rows >= 1

  claim every cut in banding.cuts {
    any value in column { cut < value }
  }

  last = banding.cuts.size + 1
  prove any row in 0..column.size { band_number(banding.cuts, column[row]) == last }
}
