// Takes the facts about one other banding, or one pair of bands, to all of them.

part of riskbands

proof fn search_weighs_every_choice(
  best: Plan?,
  limits: Limits,
  fine: [F64],
  groups: [Tally],
  column: [F64],
  outcomes: [Bool],
) {
  require groups.size == fine.size + 2, are_ascending(fine), is_best(best, groups[1..], limits)
  require every at, group in groups { group.counts(column, outcomes, fine, at, at + 1) }

  claim every other: Banding {
    if is_choice(other, fine, column, outcomes, limits) {
      best is some(plan) and plan_holds_against(plan, other)
    }
  } by {
    search_has_weighed(other, best, limits, fine, groups, column, outcomes)
  }
}

// All the groups as one band are a merging too, so there's a best one if that meets the limits.
proof fn search_weighs_one_band(best: Plan?, limits: Limits, groups: [Tally], all: Tally) {
  require is_best(best, groups, limits), limits.min_rows >= 1, limits.max_bands >= 1
  require all.rows == row_count(groups),
    all.events == event_count(groups),
    groups.size <= Size.max_items()

  claim if limits.allows_band(all) { best is not none }

  whole = Span { start: 0, end: groups.size, tally: all }
  prove if limits.allows_band(all) {
    is_allowed([whole], groups, limits, limits.trend else :rising)
  }
}

proof fn fine_cuts_lose_no_choice(limits: Limits, fine: [F64], column: [F64], outcomes: [Bool]) {
  require limits.min_rows >= 1

  claim every other: Banding {
    if separates_all(fine, column) and is_choice(other, column, column, outcomes, limits) {
      is_choice(other, fine, column, outcomes, limits)
    }
  } by {
    cuts_have_values_above(other, limits, column, outcomes)
  }
}

proof fn rounding_loses_no_choice(
  limits: Limits,
  fine: [F64],
  rounded: [F64],
  column: [F64],
  outcomes: [Bool],
) {
  require limits.min_rows >= 1
  require every cut: F64 {
    if is_round_cut(cut, column, limits.cut_step) { rounded.has(cut) }
  }

  require every cut in rounded {
    every value in column {
      if cut < value {
        any higher in rounded { cut < higher }
      }
    }
  }

  claim every other: Banding {
    if separates_all(fine, rounded) and is_round_choice(other, column, outcomes, limits) {
      is_choice(other, fine, column, outcomes, limits)
    }
  } by {
    cuts_have_values_above(other, limits, column, outcomes)
  }
}

proof fn every_split_is_needed(found: Banding, plan: Plan, groups: [Tally], limits: Limits) {
  require is_best(plan, groups, limits), plan.is_complete(groups, limits), comes_from(found, plan)
  require limits.trend is none or limits.trend == plan.trend, limits.min_rows >= 1

  claim found.has_no_needless_split(limits)

  prove every number in 2..found.bands.size {
    if found.bands[number - 1].has_same_rate(found.bands[number]) {
      limits.max_rows is some(most)
        and found.bands[number - 1].rows + found.bands[number].rows > most
    }
  } by {
    best_has_no_needless_split(plan, number - 1, groups, limits)
  }
}
