// Shows that adding up the fine groups gives the same counts as going through the rows again.

part of banding

pub spec fn is_made_of(banding: Banding, spans: [Span], fine_cuts: [F64], missing: Tally) -> Bool {
  banding.bands.size == spans.size + 1
    and banding.cuts.size == spans.size - 1
    and banding.bands[0] == missing
    and every at, span in spans { banding.bands[at + 1] == span.tally }
    and every at, cut in banding.cuts {
      1 <= spans[at].end <= fine_cuts.size and cut == fine_cuts[spans[at].end - 1]
    }
}

pub proof fn merging_keeps_counts(
  banding: Banding,
  plan: Plan,
  limits: Limits,
  fine_cuts: [F64],
  groups: [Tally],
  column: [F64],
  outcomes: [Bool],
) {
  require groups.size == fine_cuts.size + 2, are_ascending(fine_cuts)
  require every number, group in groups {
    group.counts(column, outcomes, fine_cuts, number, number + 1)
  }

  require plan.is_complete(groups[1..], limits),
    is_made_of(banding, plan.spans, fine_cuts, groups[0])

  claim banding.describes(column, outcomes)

  prove are_ascending(banding.cuts)
  prove every number, band in banding.bands {
    band.counts(column, outcomes, banding.cuts, number, number + 1)
  } by {
    if number == 0 {
      same_rows(band, column, outcomes, fine_cuts, 0, 1, banding.cuts, 0)
    } else {
      span = plan.spans[number - 1]
      groups_add_up(groups, column, outcomes, fine_cuts, span.start + 1, span.end + 1)
      prove groups[1..][span.start..span.end] == groups[span.start + 1..span.end + 1]
      prove band.counts(column, outcomes, fine_cuts, span.start + 1, span.end + 1)
      same_rows(
        band,
        column,
        outcomes,
        fine_cuts,
        span.start + 1,
        span.end + 1,
        banding.cuts,
        number,
      )
    }
  }
}

// A run of groups holds exactly the rows whose group numbers are in that run.
proof fn groups_add_up(
  groups: [Tally],
  column: [F64],
  outcomes: [Bool],
  cuts: [F64],
  first: Int,
  end: Int,
) {
  require 0 <= first <= end <= groups.size, column.size == outcomes.size
  require every number, group in groups { group.counts(column, outcomes, cuts, number, number + 1) }

  claim row_count(groups[first..end])
    == range_list(0, column.size).count(row => first <= band_number(cuts, column[row]) < end)
  claim event_count(groups[first..end]) == range_list(0, column.size)
    .count(row => outcomes[row] and first <= band_number(cuts, column[row]) < end)

  if first < end {
    groups_add_up(groups, column, outcomes, cuts, first, end - 1)
  }
}

// A band and a run of groups that take the same values have the same counts.
proof fn same_rows(
  tally: Tally,
  column: [F64],
  outcomes: [Bool],
  fine_cuts: [F64],
  first: Int,
  end: Int,
  cuts: [F64],
  number: Int,
) {
  require tally.counts(column, outcomes, fine_cuts, first, end)
  require every value in column {
    (first <= band_number(fine_cuts, value) < end) == (band_number(cuts, value) == number)
  }

  claim tally.counts(column, outcomes, cuts, number, number + 1)
}
