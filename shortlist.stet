// A shortlist has the plans that a round of the search keeps for one end, with the best last.
//
// Whether a band may be added to a plan depends on the plan's last band, so the best plan alone
// isn't enough. How many more are needed depends on the limits, so there are two kinds of
// shortlist: a frontier (frontier.stet) and a ranking (ranking.stet).

import ./limits { Limits }
import ./merging { error_of, last_band }
import ./plan { Plan }
import ./room { has_room_of, last_level }
import ./tally { Tally }

pub trait ShortlistKind {
  // Says that this kind is the one for the limits.
  spec suits(limits: Limits) -> Bool

  // Keeps enough of the plans to match them all.
  shortlist_of(take plans: List<Plan>, limits: Limits) -> List<Plan>
    proved require Self.suits(limits) and are_of_one_round(plans)
    proved require every plan in plans { not plan.spans.is_empty() }
    claim every plan in result { (old plans).has(plan) }
    claim is_in_order(result, limits) and has_match_for_each(result, old plans, limits)

  // Finds the last plan that can add the band, which is the one with the least error.
  last_usable(shortlist: [Plan], band: Tally, limits: Limits) -> Int?
    proved require Self.suits(limits) and band.rows > 0
    proved require are_of_one_round(shortlist) and is_in_order(shortlist, limits)
    claim is_last_usable(result, shortlist, band, limits)

  // Only returns false if the earlier round's shortlist for that end matches every plan.
  may_gain_on(shortlist: [Plan], earlier: [Plan], limits: Limits) -> Bool
    proved require Self.suits(limits) and every plan in shortlist {
      every other in earlier { other.trend == plan.trend and not other.spans.is_empty() }
    }
    proved require every plan in shortlist { not plan.spans.is_empty() }
    claim result or has_match_for_each(earlier, shortlist, limits)
}

// Puts the plans that leave the most room first. Those that leave the same keep their order.
pub fn sort_by_room(edit plans: List<Plan>) {
  proved require are_of_one_round(plans) and every plan in plans { not plan.spans.is_empty() }

  claim is_permutation(plans, old plans) and levels_rise(plans)

  plans.sort_with((a, b) => not b.allows_next(a.last_tally()))
}

pub spec fn are_of_one_round(plans: [Plan]) -> Bool {
  every plan in plans {
    plan.trend == plans[0].trend and plan.spans.size == plans[0].spans.size
  }
}

// Says that one of the plans has no more than this error, and leaves the room that this last band
// does.
pub spec fn has_matching_plan(plans: [Plan], error: Int, last: Tally, limits: Limits) -> Bool {
  any plan in plans {
    error_of(plan.spans) <= error and has_room_of(last_band(plan.spans), last, limits, plan.trend)
  }
}

pub spec fn has_match_for_each(plans: [Plan], others: [Plan], limits: Limits) -> Bool {
  every other in others {
    has_matching_plan(plans, error_of(other.spans), last_band(other.spans), limits)
  }
}

pub spec fn errors_fall(plans: [Plan]) -> Bool {
  every j in 0..plans.size {
    every i in 0..j { error_of(plans[i].spans) >= error_of(plans[j].spans) }
  }
}

pub spec fn levels_rise(plans: [Plan]) -> Bool {
  every j in 0..plans.size {
    every i in 0..j {
      last_level(plans[i].spans, plans[i].trend) <= last_level(plans[j].spans, plans[j].trend)
    }
  }
}

pub spec fn is_in_order(shortlist: [Plan], limits: Limits) -> Bool {
  errors_fall(shortlist) and if limits.only_compares_rates() { levels_rise(shortlist) }
}

// Says that `usable` is the position of the last plan that may add the band, if any may.
pub spec fn is_last_usable(usable: Int?, shortlist: [Plan], band: Tally, limits: Limits) -> Bool {
  (if usable is some(at) {
    0 <= at < shortlist.size and shortlist[at].may_add(band, limits)
  })
    and every at, plan in shortlist {
      if plan.may_add(band, limits) { at <= (usable else -1) }
    }
}
