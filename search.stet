// Merges neighboring groups into the best bands that meet the limits, by dynamic programming.
//
// Each round adds one band to the plans of the round before, and keeps a shortlist of them for each
// end. The search ends at the limit on bands, or once a round gains nothing, or a floor shows that
// no plan with more bands can win.

part proofs/search

import ./floor { Floor }
import ./frontier { Frontier }
import ./limits { Limits, Trend }
import ./merging {
  Span, bands_need_groups, error_of, holds_against, is_allowed, is_better, is_merging, last_band,
  needless_split_can_go, needless_splits_can_go, rows_in,
}
import ./plan { Plan }
import ./ranking { Ranking }
import ./room { has_room_of, room_is_enough }
import ./shortlist {
  ShortlistKind, has_match_for_each, has_matching_plan, is_in_order, is_last_usable,
}
import ./squared_error { squared_error }
import ./tally { Tally, event_count, row_count }

// `shortlists[end]` has the plans that merge `groups[..end]` into `band_count` bands.
type Round { trend: Trend, band_count: Int, shortlists: List<List<Plan>> }

spec fn Round.is_sound(self, groups: [Tally], limits: Limits) -> Bool {
  @shortlists.size == groups.size + 1 and @band_count >= 0 and every end, shortlist in @shortlists {
    every plan in shortlist {
      plan.covers(groups, end, limits) and plan.trend == @trend and plan.spans.size == @band_count
    }
  }
}

// Says that `best` holds against every merging that's allowed, so it's only none if there are none.
pub spec fn is_best(best: Plan?, groups: [Tally], limits: Limits) -> Bool {
  every trend: Trend {
    every rival: List<Span> {
      if is_allowed(rival, groups, limits, trend) {
        best is some(plan) and holds_against(plan.spans, plan.trend, rival, trend)
      }
    }
  }
}

// Returns the best plan for all the groups, or none if no plan meets the limits.
pub fn best_plan(groups: [Tally], limits: Limits) -> Plan? {
  require limits.min_rows >= 1
  proved require row_count(groups) <= Size.largest()

  claim if result is some(plan) {
    plan.is_complete(groups, limits) and (limits.trend is none or limits.trend == plan.trend)
  }

  claim is_best(result, groups, limits)

  if limits.trend is some(trend) {
    return best_with_trend(groups, limits, Floor(groups, limits, trend))
  }

  // The trend with the lower floor goes first, since its best plan may rule out the other.
  var lower = Floor(groups, limits, :rising), higher = Floor(groups, limits, :falling)
  if higher.is_below(lower) { swap(edit lower, edit higher) }

  best = best_with_trend(groups, limits, lower)
  if higher.rules_out(1, best) {
    proof needless_splits_can_go(max(limits.max_bands, 0), groups, limits, higher.trend)
    return best
  }

  winner(best, best_with_trend(groups, limits, higher))
}

// Picks between the two trends' best plans. On a tie, the rising one wins.
fn winner(take a: Plan?, take b: Plan?) -> Plan? {
  if a is some(plan) and plan.trend == :falling {
    return if plan.beats(b) { a } else { b }
  }

  if b is some(plan) and plan.beats(a) { b } else { a }
}

// Returns the best plan that keeps to the floor's trend.
fn best_with_trend(groups: [Tally], limits: Limits, floor: Floor) -> Plan? {
  require limits.min_rows >= 1
  proved require floor.holds(groups, limits) and row_count(groups) <= Size.largest()

  if limits.only_compares_rates() {
    run_rounds<Frontier>(groups, limits, floor)
  } else {
    run_rounds<Ranking>(groups, limits, floor)
  }
}

// It's inline since the inner loops then compile to a few percent less work.
inline fn run_rounds<Kind: ShortlistKind>(groups: [Tally], limits: Limits, floor: Floor) -> Plan? {
  require limits.min_rows >= 1
  proved require Kind.suits(limits)
  proved require floor.holds(groups, limits) and row_count(groups) <= Size.largest()

  claim if result is some(plan) {
    plan.is_complete(groups, limits) and plan.trend == floor.trend
  }

  claim is_unbeaten(result, groups, limits, floor.trend, limits.max_bands)

  trend = floor.trend
  var round = Round { trend, band_count: 0, shortlists: List.filled(groups.size + 1, List<Plan>()) }
  round.shortlists[0].push(Plan(trend))
  proof first_round_misses_nothing(round, groups, limits)

  var best: Plan? = none
  for done in 0..min(limits.max_bands, groups.size) {
    invariant round.is_sound(groups, limits) and round.trend == trend and round.band_count == done

    // Each merging into this many bands has a match, and none into as few beats the best so far.
    invariant round.misses_nothing(groups, limits)
      and is_unbeaten(best, groups, limits, trend, done)

    // The best plan so far is always one that the caller could use.
    invariant if best is some(plan) { plan.is_complete(groups, limits) and plan.trend == trend }

    next = round.next<Kind>(groups, limits)

    // If one more band gains nothing anywhere, then nor can several.
    if not next.may_gain_on<Kind>(round, groups, limits) {
      proof more_bands_are_no_better(best, round, next, groups, limits)
      return best
    }

    round = next
    proof last_plan_is_best(round, groups, limits)
    if round.shortlists[groups.size].last() is some(plan) and plan.beats(best) { best = plan }
    prove is_unbeaten(best, groups, limits, trend, round.band_count)
    if floor.rules_out(round.band_count + 1, best) {
      proof needless_splits_can_go(max(limits.max_bands, 0), groups, limits, trend)
      return best
    }
  }

  prove every rival: List<Span> {
    if is_merging(rival, groups, groups.size, limits, trend) { rival.size <= groups.size }
  } by {
    bands_need_groups(rival, groups, limits, trend)
  }

  best
}

fn Round.next<Kind: ShortlistKind>(self, groups: [Tally], limits: Limits) -> Round {
  require limits.min_rows >= 1, @band_count < groups.size
  proved require @is_sound(groups, limits) and row_count(groups) <= Size.largest()
  proved require @misses_nothing(groups, limits) and Kind.suits(limits)

  claim result.is_sound(groups, limits) and result.misses_nothing(groups, limits)
  claim result.trend == @trend and result.band_count == @band_count + 1

  shortlists = List.filled_by(groups.size + 1, end => @next_shortlist<Kind>(end, groups, limits))
  Round { trend: @trend, band_count: @band_count + 1, shortlists }
}

// Returns the next round's shortlist at `end`.
fn Round.next_shortlist<Kind: ShortlistKind>(
  self,
  end: Size,
  groups: [Tally],
  limits: Limits,
) -> List<Plan> {
  require limits.min_rows >= 1, end <= groups.size
  proved require @is_sound(groups, limits) and row_count(groups) <= Size.largest()
  proved require @misses_nothing(groups, limits) and Kind.suits(limits)

  claim is_in_order(result, limits)
    and plans_match_all(result, groups, end, limits, @trend, @band_count + 1, 0)

  claim every plan in result {
    plan.covers(groups, end, limits) and plan.trend == @trend and plan.spans.size == @band_count + 1
  }

  var candidates = List<Plan>(), tally = Tally {}
  proof no_plan_starts_at_end(candidates, groups, end, limits, @trend, @band_count + 1)
  for start in reverse 0..end {
    invariant plans_match_all(candidates, groups, end, limits, @trend, @band_count + 1, start)
    invariant tally.rows == row_count(groups[start..end])
    invariant tally.events == event_count(groups[start..end])
    invariant every plan in candidates {
      plan.covers(groups, end, limits)
        and plan.trend == @trend
        and plan.spans.size == @band_count + 1
    }

    group = groups[start]
    tally = Tally { rows: tally.rows + group.rows, events: tally.events + group.events }
    span = Span { start, end, tally }
    if not limits.allows_band(tally) {
      proof refused_band_is_no_loss(candidates, groups, span, limits, @trend, @band_count + 1)
      continue
    }

    earlier = @shortlists[start]
    usable = Kind.last_usable(earlier, tally, limits)
    spec before = candidates
    if usable is some(at) { candidates.push(earlier[at].followed_by(span)) }
    proof one_more_plan(before, candidates, self, usable, groups, span, limits)
  }

  spec all = candidates
  shortlist = Kind.shortlist_of(candidates, limits)
  proof kept_plans_are_enough(all, shortlist, groups, end, limits, @trend, @band_count + 1)
  shortlist
}

// Only returns false if the earlier round matches every plan of this one.
fn Round.may_gain_on<Kind: ShortlistKind>(
  self,
  earlier: Round,
  groups: [Tally],
  limits: Limits,
) -> Bool {
  proved require @is_sound(groups, limits) and earlier.is_sound(groups, limits)
  proved require @trend == earlier.trend and @band_count > earlier.band_count and Kind.suits(limits)

  claim result or earlier.matches(self, limits)

  for end, shortlist in @shortlists {
    if Kind.may_gain_on(shortlist, earlier.shortlists[end], limits) { return true }
  }

  false
}
