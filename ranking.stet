// A ranking is the shortlist for a limit on chi-square. A last band's size then matters too, so a
// plan with more error and a later rate may be the only one that some band can follow. A ranking
// keeps every plan, which is the best for its last band, and is searched from its best plan down.
// With g groups, a round takes up to g^3 steps.

import ./limits { Limits }
import ./merging { error_of }
import ./plan { Plan }
import ./shortlist { ShortlistKind, errors_fall, sort_by_room }
import ./tally { Tally }

pub data Ranking {}

pub Ranking is ShortlistKind {
  spec fn suits(limits: Limits) -> Bool { not limits.only_compares_rates() }

  fn shortlist_of(take plans: List<Plan>, _limits: Limits) -> List<Plan> {
    // This first sort only settles ties in error. It has them fall as they do on a frontier, so
    // that a limit on chi-square that the answer already meets doesn't change it.
    sort_by_room(edit plans)
    worst_first(plans)
  }

  fn last_usable(ranking: [Plan], band: Tally, limits: Limits) -> Int? {
    ranking.find_last_where(plan => plan.can_add(band, limits))
  }

  // Any plan may be the only one that some band can follow.
  fn may_gain_on(ranking: [Plan], _earlier: [Plan], _limits: Limits) -> Bool {
    not ranking.is_empty()
  }
}

// Sorts by falling error. Of plans that tie, the earliest comes last, since that's the one that a
// frontier would keep. It's a merge sort of our own, since `sort_with` isn't proved to sort
// by a comparison that allocates, as `beats` may.
fn worst_first(take plans: List<Plan>) -> List<Plan> {
  decreases plans.size

  claim every plan in result { (old plans).has(plan) }
  claim every plan in old plans { result.has(plan) }
  claim errors_fall(result)

  if plans.size < 2 { return plans }

  var later = worst_first(plans.split_off(plans.size / 2))
  var earlier = worst_first(plans)
  var merged = List<Plan>()
  while not (earlier.is_empty() and later.is_empty()) {
    invariant errors_fall(earlier) and errors_fall(later)
    invariant every j in 0..merged.size {
      every i in 0..j { error_of(merged[i].spans) <= error_of(merged[j].spans) }
    }

    invariant every done in merged {
      every plan in earlier { error_of(done.spans) <= error_of(plan.spans) }
    }

    invariant every done in merged {
      every plan in later { error_of(done.spans) <= error_of(plan.spans) }
    }

    invariant every plan in earlier { (old plans).has(plan) }
    invariant every plan in later { (old plans).has(plan) }
    invariant every plan in old plans { merged.has(plan) or earlier.has(plan) or later.has(plan) }

    if later.last() is some(plan) and plan.beats(earlier.last()) {
      merged.push(later.remove(later.size - 1))
    } else {
      merged.push(earlier.remove(earlier.size - 1))
    }
  }

  merged.reverse()
  merged
}
