// Merges neighboring groups into the best bands that meet the limits, by dynamic programming.
//
// Each round adds one band to the plans of the round before. Whether a band may be added depends on
// the rate of the plan's last band, so one best plan for each end isn't enough. Instead each end
// has a frontier: the plans that no other beats on both error and room left for the next rate.
// The search ends at the limit on bands, or once a round gains nothing, or a floor shows that no
// plan with more bands can win. With g groups and b rounds, it takes about b * g^2 * log g steps.
//
// A limit on chi-square makes a last band's size matter too, so a plan with more error and less
// room may be the only one that some band can follow. A frontier then keeps the best plan for every
// last band, and is searched from its best plan down. That takes up to b * g^3 steps.

part proofs/search

import ./floor { Floor }
import ./limits { Limits, Trend }
import ./merging {
  Span, bands_need_groups, error_of, holds_against, is_allowed, is_better, is_merging, last_band,
  needless_split_can_go, needless_splits_can_go, rows_in,
}
import ./plan { Plan }
import ./room { has_room_of, last_level, room_is_enough }
import ./squared_error { squared_error }
import ./tally { Tally, event_count, row_count }

// `frontiers[end]` has the plans that merge `groups[..end]` into `band_count` bands. Along a
// frontier, the errors fall. If the limits only compare rates, the last bands' rates follow the
// trend as well.
type Round { trend: Trend, band_count: Int, frontiers: List<List<Plan>> }

spec fn Round.is_sound(self, groups: [Tally], limits: Limits) -> Bool {
  @frontiers.size == groups.size + 1 and @band_count >= 0 and every end, frontier in @frontiers {
    every plan in frontier {
      plan.covers(groups, end, limits) and plan.trend == @trend and plan.spans.size == @band_count
    }
  }
}

// Says that `best` holds against every merging that's allowed, so it's only none if there are none.
pub spec fn is_best(best: Plan?, groups: [Tally], limits: Limits) -> Bool {
  every trend: Trend {
    every rival: List<Span> {
      if is_allowed(rival, groups, limits, trend) {
        best is some(plan) and holds_against(plan.spans, plan.trend, rival, trend)
      }
    }
  }
}

// Returns the best plan for all the groups, or none if no plan meets the limits.
pub fn best_plan(groups: [Tally], limits: Limits) -> Plan? {
  require limits.min_rows >= 1
  proved require row_count(groups) <= Size.largest()

  claim if result is some(plan) {
    plan.is_complete(groups, limits) and (limits.trend is none or limits.trend == plan.trend)
  }

  claim is_best(result, groups, limits)

  if limits.trend is some(trend) {
    return best_with_trend(groups, limits, Floor(groups, limits, trend))
  }

  // The trend with the lower floor goes first, since its best plan may rule out the other.
  var lower = Floor(groups, limits, :rising), higher = Floor(groups, limits, :falling)
  if higher.is_below(lower) { swap(edit lower, edit higher) }

  best = best_with_trend(groups, limits, lower)
  if higher.rules_out(1, best) {
    proof needless_splits_can_go(max(limits.max_bands, 0), groups, limits, higher.trend)
    return best
  }

  winner(best, best_with_trend(groups, limits, higher))
}

// Picks between the two trends' best plans. On a tie, the rising one wins.
fn winner(take a: Plan?, take b: Plan?) -> Plan? {
  if a is some(plan) and plan.trend == :falling {
    return if plan.beats(b) { a } else { b }
  }

  if b is some(plan) and plan.beats(a) { b } else { a }
}

// Returns the best plan that keeps to the floor's trend.
fn best_with_trend(groups: [Tally], limits: Limits, floor: Floor) -> Plan? {
  require limits.min_rows >= 1
  proved require floor.holds(groups, limits) and row_count(groups) <= Size.largest()

  claim if result is some(plan) {
    plan.is_complete(groups, limits) and plan.trend == floor.trend
  }

  claim is_unbeaten(result, groups, limits, floor.trend, limits.max_bands)

  trend = floor.trend
  var round = Round { trend, band_count: 0, frontiers: List.filled(groups.size + 1, List<Plan>()) }
  round.frontiers[0].push(Plan(trend))
  proof first_round_misses_nothing(round, groups, limits)

  var best: Plan? = none
  for done in 0..min(limits.max_bands, groups.size) {
    invariant round.is_sound(groups, limits) and round.trend == trend and round.band_count == done
    invariant round.misses_nothing(groups, limits)
      and is_unbeaten(best, groups, limits, trend, done)

    // The best plan so far is always one that the caller could use.
    invariant if best is some(plan) { plan.is_complete(groups, limits) and plan.trend == trend }

    frontiers = List.filled_by(groups.size + 1, end => round.next_frontier(end, groups, limits))
    next = Round { trend, band_count: done + 1, frontiers }

    // If one more band gains nothing anywhere, then nor can several.
    if not next.gains_on(round, groups, limits) {
      proof more_bands_are_no_better(best, round, next, groups, limits)
      return best
    }

    round = next
    proof last_plan_is_best(round, groups, limits)
    if round.frontiers[groups.size].last() is some(plan) and plan.beats(best) { best = plan }
    prove is_unbeaten(best, groups, limits, trend, round.band_count)
    if floor.rules_out(round.band_count + 1, best) {
      proof needless_splits_can_go(max(limits.max_bands, 0), groups, limits, trend)
      return best
    }
  }

  prove every rival: List<Span> {
    if is_merging(rival, groups, groups.size, limits, trend) { rival.size <= groups.size }
  } by {
    bands_need_groups(rival, groups, limits, trend)
  }

  best
}

// Returns the next round's frontier at `end`.
fn Round.next_frontier(self, end: Size, groups: [Tally], limits: Limits) -> List<Plan> {
  require limits.min_rows >= 1, end <= groups.size
  proved require @is_sound(groups, limits) and row_count(groups) <= Size.largest()
  proved require @misses_nothing(groups, limits)

  claim is_in_order(result, limits)
    and plans_match_all(result, groups, end, limits, @trend, @band_count + 1, 0)

  claim every plan in result {
    plan.covers(groups, end, limits) and plan.trend == @trend and plan.spans.size == @band_count + 1
  }

  var candidates = List<Plan>(), tally = Tally {}
  proof no_plan_starts_at_end(candidates, groups, end, limits, @trend, @band_count + 1)
  for start in reverse 0..end {
    invariant plans_match_all(candidates, groups, end, limits, @trend, @band_count + 1, start)
    invariant tally.rows == row_count(groups[start..end])
    invariant tally.events == event_count(groups[start..end])
    invariant every plan in candidates {
      plan.covers(groups, end, limits)
        and plan.trend == @trend
        and plan.spans.size == @band_count + 1
    }

    group = groups[start]
    tally = Tally { rows: tally.rows + group.rows, events: tally.events + group.events }
    span = Span { start, end, tally }
    if not limits.allows_band(tally) {
      proof refused_band_is_no_loss(candidates, groups, span, limits, @trend, @band_count + 1)
      continue
    }

    earlier = @frontiers[start]
    usable = last_usable(earlier, tally, limits)
    spec before = candidates
    if usable is some(at) { candidates.push(earlier[at].followed_by(span)) }
    proof one_more_plan(before, candidates, self, usable, groups, span, limits)
  }

  spec all = candidates
  frontier = frontier_of(candidates, limits)
  proof kept_plans_are_enough(all, frontier, groups, end, limits, @trend, @band_count + 1)
  frontier
}

// Finds the last plan that can add the band, which is the one with the least error.
fn last_usable(frontier: [Plan], band: Tally, limits: Limits) -> Int? {
  proved require band.rows > 0 and is_in_order(frontier, limits)
  proved require every plan in frontier {
    plan.trend == frontier[0].trend and plan.spans.size == frontier[0].spans.size
  }

  claim is_last_usable(result, frontier, band, limits)

  if not limits.only_compares_rates() {
    return frontier.find_last_where(plan => plan.can_add(band, limits))
  }

  // The plans that can add it come first.
  proof usable_plans_come_first(frontier, band, limits)
  usable = frontier.partition_point(plan => plan.can_add(band, limits))
  if usable > 0 { usable - 1 } else { none }
}

// Returns true if a plan beats all of the earlier round's that have the same end, and that leave as
// much room for the next rate. If sizes matter too, any plan may be a gain.
fn Round.gains_on(self, earlier: Round, groups: [Tally], limits: Limits) -> Bool {
  proved require @is_sound(groups, limits) and earlier.is_sound(groups, limits)
  proved require @trend == earlier.trend and @band_count > earlier.band_count

  claim result or earlier.matches(self, limits)

  if not limits.only_compares_rates() { return @frontiers.any(frontier => not frontier.is_empty()) }

  for end, frontier in @frontiers {
    rivals = earlier.frontiers[end]
    for plan in frontier {
      roomy = rivals.partition_point(rival => rival.allows_next(plan.last_tally()))
      if plan.beats(rivals[..roomy].last()) { return true }
    }
  }

  false
}

// Orders the plans by their last bands' rates, and keeps those that beat all that come before. If
// sizes matter too, it keeps them all, and orders them by error.
fn frontier_of(take plans: List<Plan>, limits: Limits) -> List<Plan> {
  proved require every plan in plans { not plan.spans.is_empty() }
  proved require every plan in plans {
    plan.trend == plans[0].trend and plan.spans.size == plans[0].spans.size
  }

  claim every plan in result { (old plans).has(plan) }
  claim is_in_order(result, limits)
  claim every plan in old plans {
    has_matching_plan(result, error_of(plan.spans), last_band(plan.spans), limits)
  }

  plans.sort_with((a, b) => not b.allows_next(a.last_tally()))
  spec sorted = plans
  prove every j in 0..sorted.size {
    every i in 0..j {
      last_level(sorted[i].spans, sorted[i].trend) <= last_level(sorted[j].spans, sorted[j].trend)
    }
  }

  if not limits.only_compares_rates() { return worst_first(plans) }

  var frontier = List<Plan>()
  for at, plan in take plans {
    // The next round's binary search relies on this order.
    invariant is_in_order(frontier, limits)
    invariant every kept in frontier { sorted[..at].has(kept) }

    // A plan is only dropped for one that has as low an error, and leaves as much room.
    invariant every seen in sorted[..at] {
      has_matching_plan(frontier, error_of(seen.spans), last_band(seen.spans), limits)
    }

    if plan.beats(frontier.last()) { frontier.push(plan) }
  }

  frontier
}

// Sorts by falling error. Of plans that tie, the earliest comes last, so the same one is used as
// when a frontier is thinned. It's a merge sort of our own, since `sort_with` isn't proved to sort
// by a comparison that allocates, as `beats` may.
fn worst_first(take plans: List<Plan>) -> List<Plan> {
  decreases plans.size

  claim every plan in result { (old plans).has(plan) }
  claim every plan in old plans { result.has(plan) }
  claim errors_fall(result)

  if plans.size < 2 { return plans }

  var later = worst_first(plans.split_off(plans.size / 2))
  var earlier = worst_first(plans)
  var merged = List<Plan>()
  while not (earlier.is_empty() and later.is_empty()) {
    invariant errors_fall(earlier) and errors_fall(later)
    invariant every j in 0..merged.size {
      every i in 0..j { error_of(merged[i].spans) <= error_of(merged[j].spans) }
    }

    invariant every done in merged {
      every plan in earlier { error_of(done.spans) <= error_of(plan.spans) }
    }

    invariant every done in merged {
      every plan in later { error_of(done.spans) <= error_of(plan.spans) }
    }

    invariant every plan in earlier { (old plans).has(plan) }
    invariant every plan in later { (old plans).has(plan) }
    invariant every plan in old plans { merged.has(plan) or earlier.has(plan) or later.has(plan) }

    if later.last() is some(plan) and plan.beats(earlier.last()) {
      merged.push(later.remove(later.size - 1))
    } else {
      merged.push(earlier.remove(earlier.size - 1))
    }
  }

  merged.reverse()
  merged
}
