// Shows that no way to merge the groups is lost from round to round, unless a kept plan is as good.

part of search

// Says that the plans match every merging of `groups[..end]` into `band_count` bands whose last
// band starts at `first` or later.
spec fn plans_match_all(
  plans: [Plan],
  groups: [Tally],
  end: Int,
  limits: Limits,
  trend: Trend,
  band_count: Int,
  first: Int,
) -> Bool {
  opaque

  every rival: List<Span> {
    if is_merging(rival, groups, end, limits, trend)
        and rival.size == band_count
        and last_start(rival) >= first {
      has_matching_plan(plans, error_of(rival), last_band(rival), limits)
    }
  }
}

spec fn last_start(spans: [Span]) -> Int {
  if spans.is_empty() { 0 } else { spans[spans.size - 1].start }
}

spec fn Round.misses_nothing(self, groups: [Tally], limits: Limits) -> Bool {
  every end, shortlist in @shortlists {
    is_in_order(shortlist, limits)
      and plans_match_all(shortlist, groups, end, limits, @trend, @band_count, 0)
  }
}

// Says that `best` is at least as good as every merging of all the groups into at most `most`
// bands.
spec fn is_unbeaten(best: Plan?, groups: [Tally], limits: Limits, trend: Trend, most: Int) -> Bool {
  every rival: List<Span> {
    if is_merging(rival, groups, groups.size, limits, trend) and 1 <= rival.size <= most {
      best is some(plan) and not is_better(rival, plan.spans)
    }
  }
}

proof fn first_round_misses_nothing(round: Round, groups: [Tally], limits: Limits) {
  require round.is_sound(groups, limits), round.band_count == 0, round.shortlists[0].size == 1

  claim round.misses_nothing(groups, limits)
}

// No band is empty, so none starts at `end`.
proof fn no_plan_starts_at_end(
  plans: [Plan],
  groups: [Tally],
  end: Int,
  limits: Limits,
  trend: Trend,
  band_count: Int,
) {
  require band_count >= 1

  claim plans_match_all(plans, groups, end, limits, trend, band_count, end)
}

// No merging ends with a band that the limits refuse.
proof fn refused_band_is_no_loss(
  plans: [Plan],
  groups: [Tally],
  span: Span,
  limits: Limits,
  trend: Trend,
  band_count: Int,
) {
  require band_count >= 1, span.adds_up(groups), not limits.allows_band(span.tally)
  require plans_match_all(plans, groups, span.end, limits, trend, band_count, span.start + 1)

  claim plans_match_all(plans, groups, span.end, limits, trend, band_count, span.start)
}

// A merging that ends with `span` begins with one that the earlier shortlist matches. That match
// may be followed by `span` too, and the last usable plan has no more error than it has.
proof fn last_usable_is_enough(
  earlier: [Plan],
  usable: Int?,
  rival: [Span],
  groups: [Tally],
  span: Span,
  limits: Limits,
  trend: Trend,
) {
  require 1 <= rival.size <= Size.max_items(), span.adds_up(groups), limits.min_rows >= 1
  require is_merging(rival, groups, span.end, limits, trend), last_start(rival) == span.start
  require is_in_order(earlier, limits),
    plans_match_all(earlier, groups, span.start, limits, trend, rival.size - 1, 0)
  require every plan in earlier { plan.trend == trend and plan.spans.size == rival.size - 1 }
  require is_last_usable(usable, earlier, span.tally, limits)

  claim usable is some(at)
    and error_of(earlier[at].spans) + squared_error(span.tally) <= error_of(rival)
  claim last_band(rival) == span.tally

  start = rival[..rival.size - 1]
  prove rival[rival.size - 1].tally == span.tally
  prove error_of(rival) == error_of(start) + squared_error(span.tally)
  prove has_matching_plan(earlier, error_of(start), last_band(start), limits)
  found = earlier.find_where(plan => {
    error_of(plan.spans) <= error_of(start)
      and has_room_of(last_band(plan.spans), last_band(start), limits, plan.trend)
  }) else return

  if rival.size > 1 {
    room_is_enough(last_band(earlier[found].spans), last_band(start), span.tally, limits, trend)
  }

  prove earlier[found].may_add(span.tally, limits)
}

proof fn one_more_plan(
  before: [Plan],
  after: [Plan],
  round: Round,
  usable: Int?,
  groups: [Tally],
  span: Span,
  limits: Limits,
) {
  require round.is_sound(groups, limits), round.misses_nothing(groups, limits)
  require span.adds_up(groups), limits.min_rows >= 1

  spec earlier = round.shortlists[span.start]
  spec band_count = round.band_count + 1

  require is_last_usable(usable, earlier, span.tally, limits)
  require plans_match_all(before, groups, span.end, limits, round.trend, band_count, span.start + 1)
  require before.is_prefix_of(after)
  require if usable is some(at) {
    has_matching_plan(
      after,
      error_of(earlier[at].spans) + squared_error(span.tally),
      span.tally,
      limits,
    )
  }

  claim plans_match_all(after, groups, span.end, limits, round.trend, band_count, span.start)

  prove every rival: List<Span> {
    if is_merging(rival, groups, span.end, limits, round.trend)
        and rival.size == band_count
        and last_start(rival) >= span.start {
      has_matching_plan(after, error_of(rival), last_band(rival), limits)
    }
  } by {
    if last_start(rival) == span.start {
      last_usable_is_enough(earlier, usable, rival, groups, span, limits, round.trend)
    }
  }
}

// A shortlist that matches each candidate matches all that they do.
proof fn kept_plans_are_enough(
  candidates: [Plan],
  shortlist: [Plan],
  groups: [Tally],
  end: Int,
  limits: Limits,
  trend: Trend,
  band_count: Int,
) {
  require plans_match_all(candidates, groups, end, limits, trend, band_count, 0)
  require every plan in candidates { plan.trend == trend }
    and every plan in shortlist { plan.trend == trend }
  require has_match_for_each(shortlist, candidates, limits)

  claim plans_match_all(shortlist, groups, end, limits, trend, band_count, 0)
}

// The last plan on the last shortlist is the best that has this many bands.
proof fn last_plan_is_best(round: Round, groups: [Tally], limits: Limits) {
  require round.is_sound(groups, limits), round.misses_nothing(groups, limits)

  spec shortlist = round.shortlists[groups.size]

  claim every rival: List<Span> {
    if is_merging(rival, groups, groups.size, limits, round.trend)
        and rival.size == round.band_count {
      shortlist.size > 0 and error_of(shortlist[shortlist.size - 1].spans) <= error_of(rival)
    }
  }
}

// Says that each plan of the other round has a match in this one, at the same end.
spec fn Round.matches(self, other: Round, limits: Limits) -> Bool {
  @shortlists.size == other.shortlists.size and every end, shortlist in other.shortlists {
    has_match_for_each(@shortlists[end], shortlist, limits)
  }
}

// A longer merging begins with one that the round matches. That match and the merging's last band
// make a rival for the next round, so the round matches that too.
proof fn longer_merging_is_matched(
  rival: [Span],
  end: Int,
  round: Round,
  next: Round,
  groups: [Tally],
  limits: Limits,
) {
  require round.is_sound(groups, limits), round.misses_nothing(groups, limits)
  require next.is_sound(groups, limits), next.misses_nothing(groups, limits)
  require next.trend == round.trend,
    next.band_count == round.band_count + 1,
    round.matches(next, limits)
  require is_merging(rival, groups, end, limits, round.trend), limits.min_rows >= 1
  require round.band_count <= rival.size <= Size.max_items()

  claim has_matching_plan(round.shortlists[end], error_of(rival), last_band(rival), limits)

  trend = round.trend
  if rival.size == round.band_count { return }

  start = rival[..rival.size - 1]
  last = rival[rival.size - 1]
  longer_merging_is_matched(start, last.start, round, next, groups, limits)
  earlier = round.shortlists[last.start]
  at = earlier.find_where(plan => {
    error_of(plan.spans) <= error_of(start)
      and has_room_of(last_band(plan.spans), last_band(start), limits, plan.trend)
  }) else return

  plan = earlier[at]
  shorter = plan.spans + [last]
  if not plan.spans.is_empty() {
    room_is_enough(last_band(plan.spans), last_band(start), last.tally, limits, trend)
  }

  prove is_merging(shorter, groups, end, limits, trend)
  prove error_of(shorter) <= error_of(rival)
  prove has_matching_plan(next.shortlists[end], error_of(shorter), last_band(shorter), limits)
}

proof fn more_bands_are_no_better(
  best: Plan?,
  round: Round,
  next: Round,
  groups: [Tally],
  limits: Limits,
) {
  require round.is_sound(groups, limits), round.misses_nothing(groups, limits)
  require next.is_sound(groups, limits), next.misses_nothing(groups, limits)
  require next.trend == round.trend,
    next.band_count == round.band_count + 1,
    round.matches(next, limits)
  require is_unbeaten(best, groups, limits, round.trend, round.band_count), limits.min_rows >= 1

  claim is_unbeaten(best, groups, limits, round.trend, limits.max_bands)

  prove every rival: List<Span> {
    if is_merging(rival, groups, groups.size, limits, round.trend)
        and rival.size > round.band_count {
      best is some(plan) and not is_better(rival, plan.spans)
    }
  } by {
    longer_merging_is_matched(rival, groups.size, round, next, groups, limits)
  }
}

pub proof fn best_has_no_needless_split(plan: Plan, at: Int, groups: [Tally], limits: Limits) {
  require is_best(plan, groups, limits), plan.is_complete(groups, limits)
  require limits.trend is none or limits.trend == plan.trend, limits.min_rows >= 1
  require 1 <= at < plan.spans.size, plan.spans[at - 1].tally.has_same_rate(plan.spans[at].tally)

  claim limits.max_rows is some(most)
    and plan.spans[at - 1].tally.rows + plan.spans[at].tally.rows > most

  if limits.is_needless_split(plan.spans[at - 1].tally, plan.spans[at].tally) {
    needless_split_can_go(plan.spans, at, groups, limits, plan.trend)
  }
}
