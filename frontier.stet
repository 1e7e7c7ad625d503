// A frontier is the shortlist for limits that only compare rates. It has the plans that no other
// beats on both error and room, so its errors and its room fall together, and a binary search finds
// the best plan that a band can follow. With g groups, a round takes about g^2 * log g steps.

part proofs/frontier

import ./limits { Limits }
import ./merging { error_of, last_band }
import ./plan { Plan }
import ./room { room_is_enough }
import ./shortlist {
  ShortlistKind, are_of_one_round, has_match_for_each, has_matching_plan, is_in_order, sort_by_room,
}
import ./tally { Tally }

pub data Frontier {}

pub Frontier is ShortlistKind {
  spec fn suits(limits: Limits) -> Bool { limits.only_compares_rates() }

  fn shortlist_of(take plans: List<Plan>, limits: Limits) -> List<Plan> {
    sort_by_room(edit plans)
    spec sorted = plans

    var frontier = List<Plan>()
    for at, plan in take plans {
      // The next round's binary search relies on this order.
      invariant is_in_order(frontier, limits)
      invariant every kept in frontier { sorted[..at].has(kept) }

      // A plan is only dropped for one that has as low an error, and leaves as much room.
      invariant has_match_for_each(frontier, sorted[..at], limits)

      if plan.beats(frontier.last()) { frontier.push(plan) }
    }

    frontier
  }

  fn last_usable(frontier: [Plan], band: Tally, limits: Limits) -> Int? {
    // The plans that can add it come first.
    proof usable_plans_come_first(frontier, band, limits)
    usable = frontier.partition_point(plan => plan.can_add(band, limits))
    if usable > 0 { usable - 1 } else { none }
  }

  // A plan gains if it beats all the earlier ones that leave as much room.
  fn may_gain_on(frontier: [Plan], earlier: [Plan], limits: Limits) -> Bool {
    for at, plan in frontier {
      invariant has_match_for_each(earlier, frontier[..at], limits)

      roomy = earlier.partition_point(other => other.allows_next(plan.last_tally()))
      if plan.beats(earlier[..roomy].last()) { return true }
    }

    false
  }
}
