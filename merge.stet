// Merges neighboring groups into the best bands that meet the limits, by dynamic programming.
//
// Each round adds one band to the plans of the round before. Whether a band may be added depends on
// the rate of the plan's last band, so one best plan for each end isn't enough. Instead each end
// has a frontier: the plans that no other beats on both error and room left for the next rate.
// With g groups and b bands, that takes about b * g^2 * log g steps.

import ./limits { Limits, Trend }
import ./plan { Plan, Span }
import ./tally { Tally, event_count, row_count }

// `frontiers[end]` has the plans that merge `groups[..end]` into `band_count` bands. Along a
// frontier, the errors fall and the last bands' rates follow the trend.
type Round { trend: Trend, band_count: Int, frontiers: List<List<Plan>> }

spec fn Round.is_sound(self, groups: [Tally], limits: Limits) -> Bool {
  @frontiers.size == groups.size + 1 and @band_count >= 0 and every end, frontier in @frontiers {
    every plan in frontier {
      plan.covers(groups, end, limits) and plan.trend == @trend and plan.spans.size == @band_count
    }
  }
}

// Returns the best plan for all the groups, or none if no plan meets the limits.
pub fn best_plan(groups: [Tally], limits: Limits) -> Plan? {
  require limits.min_rows >= 1
  proved require row_count(groups) <= Size.largest()

  claim if result is some(plan) {
    plan.is_complete(groups, limits) and (limits.trend is none or limits.trend == plan.trend)
  }

  claim if limits.max_bands >= 1 and limits.allows_size(row_count(groups)) { result is not none }

  if limits.trend is some(trend) { return best_with_trend(groups, limits, trend) }
  rising = best_with_trend(groups, limits, :rising)
  falling = best_with_trend(groups, limits, :falling)
  if falling is some(plan) and plan.beats(rising) { falling } else { rising }
}

fn best_with_trend(groups: [Tally], limits: Limits, trend: Trend) -> Plan? {
  require limits.min_rows >= 1
  proved require row_count(groups) <= Size.largest()

  claim if result is some(plan) { plan.is_complete(groups, limits) and plan.trend == trend }
  claim if limits.max_bands >= 1 and limits.allows_size(row_count(groups)) { result is not none }

  var round = Round { trend, band_count: 0, frontiers: List.filled(groups.size + 1, List<Plan>()) }
  round.frontiers[0].push(Plan(trend))

  var best: Plan? = none
  for done in 0..min(limits.max_bands, groups.size) {
    invariant round.is_sound(groups, limits) and round.trend == trend and round.band_count == done

    // The best plan so far is always one that the caller could use.
    invariant if best is some(plan) { plan.is_complete(groups, limits) and plan.trend == trend }
    invariant if done == 0 { not round.frontiers[0].is_empty() }
    invariant if done > 0 and limits.allows_size(row_count(groups)) { best is not none }

    frontiers = List.filled_by(groups.size + 1, end => round.next_frontier(end, groups, limits))
    round = Round { trend, band_count: done + 1, frontiers }
    if round.frontiers[groups.size].last() is some(plan) and plan.beats(best) { best = plan }
  }

  best
}

// Returns the next round's frontier at `end`.
fn Round.next_frontier(self, end: Size, groups: [Tally], limits: Limits) -> List<Plan> {
  require limits.min_rows >= 1, end <= groups.size
  proved require @is_sound(groups, limits) and row_count(groups) <= Size.largest()

  claim every plan in result {
    plan.covers(groups, end, limits) and plan.trend == @trend and plan.spans.size == @band_count + 1
  }

  claim if not @frontiers[0].is_empty() and limits.allows_size(row_count(groups[..end])) {
    not result.is_empty()
  }

  var candidates = List<Plan>(), tally = Tally {}
  for start in reverse 0..end {
    invariant tally.rows == row_count(groups[start..end])
    invariant tally.events == event_count(groups[start..end])
    invariant every plan in candidates {
      plan.covers(groups, end, limits)
        and plan.trend == @trend
        and plan.spans.size == @band_count + 1
    }

    invariant if start == 0 and not @frontiers[0].is_empty() and limits.allows_size(tally.rows) {
      not candidates.is_empty()
    }

    group = groups[start]
    tally = Tally { rows: tally.rows + group.rows, events: tally.events + group.events }
    if not limits.allows_size(tally.rows) { continue }

    // The plans that this band may follow come first, and the last of them has the least error.
    earlier = @frontiers[start]
    usable = earlier.partition_point(plan => plan.allows_next(tally))
    if usable > 0 {
      candidates.push(earlier[usable - 1].followed_by(Span { start, end, tally }))
    }
  }

  frontier_of(candidates)
}

// Orders the plans by their last bands' rates, and keeps those that beat all that come before.
fn frontier_of(take plans: List<Plan>) -> List<Plan> {
  proved require every plan in plans { not plan.spans.is_empty() }

  claim every plan in result { (old plans).has(plan) }
  claim result.is_empty() == (old plans).is_empty()

  plans.sort_with((a, b) => not b.allows_next(a.last_tally()))
  var frontier = List<Plan>()
  for plan in take plans {
    if plan.beats(frontier.last()) { frontier.push(plan) }
  }

  frontier
}
