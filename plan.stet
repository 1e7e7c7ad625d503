// A plan merges the first fine groups, or all of them, into bands.

import ./contrast { any_bands_reach_zero, gap_is_between_rates }
import ./limits { Limits, Trend }
import ./squared_error {
  Estimate, compare_errors, joining_keeps_error, rate, squared_error, total_error,
}
import ./tally { Tally, event_count, row_count }

// A band that's made of `groups[start..end]`.
pub data Span { start: Size, end: Size, tally: Tally }

// The estimate is of the bands' squared error.
pub type Plan {
  pub readonly trend: Trend,
  pub readonly spans: List<Span>,
  pub readonly estimate: Estimate,
}
  claim every span in @spans { span.tally.rows > 0 }
  claim rows_in(@spans) <= Size.largest() and @estimate.is_for_rows(rows_in(@spans))
  claim @estimate.holds(error_of(@spans))

pub fn Plan.new(trend: Trend) -> Plan { Plan { trend, spans: [], estimate: Estimate {} } }

pub spec fn rows_in(spans: [Span]) -> Int { spans.sum(span => span.tally.rows) }

pub spec fn error_of(spans: [Span]) -> Int { spans.sum(span => squared_error(span.tally)) }

pub spec fn Span.adds_up(self, groups: [Tally]) -> Bool {
  @start < @end <= groups.size
    and @tally.rows == row_count(groups[@start..@end])
    and @tally.events == event_count(groups[@start..@end])
}

pub spec fn may_follow(lower: Tally, upper: Tally, limits: Limits, trend: Trend) -> Bool {
  trend.allows(lower, upper) and limits.are_met_between(lower, upper)
}

// Says that the bands cover `groups[..end]` in order, and meet the limits and the trend.
pub spec fn is_merging(
  spans: [Span],
  groups: [Tally],
  end: Int,
  limits: Limits,
  trend: Trend,
) -> Bool {
  0 <= end <= groups.size
    and end == (if spans.is_empty() { 0 } else { spans[spans.size - 1].end })
    and every at, span in spans {
      span.adds_up(groups)
        and limits.allows_band(span.tally)
        and span.start == (if at == 0 { 0 } else { spans[at - 1].end })
        and (at == 0 or may_follow(spans[at - 1].tally, span.tally, limits, trend))
    }
}

// Says that no split between the bands is needless.
pub spec fn is_lean(spans: [Span], limits: Limits) -> Bool {
  every at in 1..spans.size {
    not limits.is_needless_split(spans[at - 1].tally, spans[at].tally)
  }
}

pub spec fn Plan.covers(self, groups: [Tally], end: Int, limits: Limits) -> Bool {
  is_merging(@spans, groups, end, limits, @trend) and rows_in(@spans) == row_count(groups[..end])
}

pub spec fn Plan.is_complete(self, groups: [Tally], limits: Limits) -> Bool {
  @covers(groups, groups.size, limits) and 1 <= @spans.size <= limits.max_bands
}

// How far along the trend a band's rate is. The lower that is, the more bands may follow it.
pub spec fn level(band: Tally, trend: Trend) -> Int {
  if trend == :rising { rate(band) } else { -rate(band) }
}

pub spec fn last_level(spans: [Span], trend: Trend) -> Int { level(last_band(spans), trend) }

pub spec fn last_band(spans: [Span]) -> Tally {
  if spans.is_empty() { Tally {} } else { spans[spans.size - 1].tally }
}

pub spec fn Plan.may_add(self, band: Tally, limits: Limits) -> Bool {
  @spans.is_empty() or may_follow(last_band(@spans), band, limits, @trend)
}

// Says that `band` leaves at least the room that `other` does.
pub spec fn has_room_of(band: Tally, other: Tally, limits: Limits, trend: Trend) -> Bool {
  if limits.only_compares_rates() {
    level(band, trend) <= level(other, trend)
  } else {
    band == other
  }
}

pub proof fn room_is_enough(band: Tally, other: Tally, next: Tally, limits: Limits, trend: Trend) {
  require band.rows > 0, other.rows > 0, next.rows > 0, has_room_of(band, other, limits, trend)

  claim if may_follow(other, next, limits, trend) { may_follow(band, next, limits, trend) }

  if limits.only_compares_rates() {
    levels_follow_trend(band, next, trend)
    gap_is_between_rates(band, next, limits.min_gap)
    gap_is_between_rates(other, next, limits.min_gap)
    any_bands_reach_zero(band, next, limits.min_chi_square)
  }
}

pub spec fn Plan.has_room_for(self, band: Tally) -> Bool {
  @spans.is_empty() or last_level(@spans, @trend) <= level(band, @trend)
}

pub proof fn levels_follow_trend(lower: Tally, upper: Tally, trend: Trend) {
  require lower.rows > 0, upper.rows > 0

  claim trend.allows(lower, upper) == (level(lower, trend) <= level(upper, trend))
}

pub fn Plan.last_tally(self) -> Tally {
  require not @spans.is_empty()

  @spans[@spans.size - 1].tally
}

pub fn Plan.allows_next(self, band: Tally) -> Bool {
  claim if band.rows > 0 { result == @has_room_for(band) }

  @spans.is_empty() or @trend.allows(@last_tally(), band)
}

// Returns true if the band keeps to the trend, and differs enough from the last one.
pub fn Plan.can_add(self, band: Tally, limits: Limits) -> Bool {
  proved require band.rows > 0

  claim result == @may_add(band, limits)

  @allows_next(band) and (@spans.is_empty() or limits.allows_neighbors(@last_tally(), band))
}

pub fn Plan.followed_by(self, span: Span) -> Plan {
  proved require span.tally.rows > 0 and rows_in(@spans) + span.tally.rows <= Size.largest()

  claim result.trend == @trend and result.spans == @spans + [span]
  claim error_of(result.spans) == error_of(@spans) + squared_error(span.tally)

  // A round can keep a plan for every pair of groups, so spare capacity would add up.
  var spans = List<Span>()
  spans.reserve(@spans.size + 1)
  spans.extend(@spans)
  spans.push(span)
  Plan { trend: @trend, spans, estimate: @estimate.with_band(span.tally) }
}

// The lower error wins. On a tie the fewer bands do, as they're easier to explain.
pub spec fn is_better(a: [Span], b: [Span]) -> Bool {
  error_of(a) < error_of(b) or (error_of(a) == error_of(b) and a.size < b.size)
}

// Says that the plan is at least as good as this rival. A falling plan has to be better than a
// rising rival.
pub spec fn Plan.holds_against(self, rival: [Span], trend: Trend) -> Bool {
  if trend == :rising and @trend == :falling {
    is_better(@spans, rival)
  } else {
    not is_better(rival, @spans)
  }
}

pub spec fn is_allowed(spans: [Span], groups: [Tally], limits: Limits, trend: Trend) -> Bool {
  is_merging(spans, groups, groups.size, limits, trend)
    and 1 <= spans.size <= limits.max_bands
    and (limits.trend is none or limits.trend == trend)
}

// Says that `best` holds against every merging that's allowed, so it's only none if there are none.
pub spec fn is_best(best: Plan?, groups: [Tally], limits: Limits) -> Bool {
  every trend: Trend {
    every rival: List<Span> {
      if is_allowed(rival, groups, limits, trend) {
        best is some(plan) and plan.holds_against(rival, trend)
      }
    }
  }
}

pub fn Plan.beats(self, best: Plan?) -> Bool {
  claim if best is some(other) { result == is_better(@spans, other.spans) } else { result }

  other = best else return true
  if @estimate.is_below(other.estimate) { return true }
  if other.estimate.is_below(@estimate) { return false }

  order = compare_errors(@pooled_bands(), other.pooled_bands())
  order < 0 or (order == 0 and @spans.size < other.spans.size)
}

// Joins neighbors that have the same rate, which leaves the error as it is. Most ties are between
// plans that only differ in such splits, and those then need no arithmetic.
fn Plan.pooled_bands(self) -> List<Tally> {
  claim total_error(result) == error_of(@spans) and every band in result { band.rows > 0 }

  var bands = List<Tally>()
  for at, span in @spans {
    invariant row_count(bands) == rows_in(@spans[..at])
    invariant total_error(bands) == error_of(@spans[..at]) and every band in bands { band.rows > 0 }

    if edit bands.last() is some(last) and last.has_same_rate(span.tally) {
      joined = Tally { rows: last.rows + span.tally.rows, events: last.events + span.tally.events }
      proof joining_keeps_error(last, span.tally, joined)
      last = joined
    } else {
      bands.push(span.tally)
    }
  }

  bands
}
