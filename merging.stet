// Says what a merging of the fine groups into bands is, and which of two is better. The search is
// proved against these definitions. A rival is any merging that a plan is compared with.

part proofs/merging

import ./contrast { any_bands_reach_zero }
import ./limits { Limits, Trend }
import ./room { levels_follow_trend }
import ./squared_error { joining_keeps_error, squared_error }
import ./tally { Tally, event_count, row_count }

// A band that's made of `groups[start..end]`.
pub data Span { start: Size, end: Size, tally: Tally }

pub spec fn rows_in(spans: [Span]) -> Int { spans.sum(span => span.tally.rows) }

pub spec fn error_of(spans: [Span]) -> Int { spans.sum(span => squared_error(span.tally)) }

pub spec fn last_band(spans: [Span]) -> Tally {
  if spans.is_empty() { Tally {} } else { spans[spans.size - 1].tally }
}

pub spec fn Span.adds_up(self, groups: [Tally]) -> Bool {
  @start < @end <= groups.size
    and @tally.rows == row_count(groups[@start..@end])
    and @tally.events == event_count(groups[@start..@end])
}

pub spec fn may_follow(lower: Tally, upper: Tally, limits: Limits, trend: Trend) -> Bool {
  trend.allows(lower, upper) and limits.are_met_between(lower, upper)
}

// Says that the bands cover `groups[..end]` in order, and meet the limits and the trend.
pub spec fn is_merging(
  spans: [Span],
  groups: [Tally],
  end: Int,
  limits: Limits,
  trend: Trend,
) -> Bool {
  0 <= end <= groups.size
    and end == (if spans.is_empty() { 0 } else { spans[spans.size - 1].end })
    and every at, span in spans {
      span.adds_up(groups)
        and limits.allows_band(span.tally)
        and span.start == (if at == 0 { 0 } else { spans[at - 1].end })
        and (at == 0 or may_follow(spans[at - 1].tally, span.tally, limits, trend))
    }
}

// A merging is lean if it has no needless split. The best one always is.
pub spec fn is_lean_merging(
  spans: [Span],
  groups: [Tally],
  end: Int,
  limits: Limits,
  trend: Trend,
) -> Bool {
  spans.size >= 1 and is_merging(spans, groups, end, limits, trend) and every at in 1..spans.size {
    not limits.is_needless_split(spans[at - 1].tally, spans[at].tally)
  }
}

pub spec fn is_allowed(spans: [Span], groups: [Tally], limits: Limits, trend: Trend) -> Bool {
  is_merging(spans, groups, groups.size, limits, trend)
    and 1 <= spans.size <= limits.max_bands
    and (limits.trend is none or limits.trend == trend)
}

// The lower error wins. On a tie the fewer bands do, as they're easier to explain.
pub spec fn is_better(a: [Span], b: [Span]) -> Bool {
  error_of(a) < error_of(b) or (error_of(a) == error_of(b) and a.size < b.size)
}

// Says that the bands are at least as good as the rival. Falling ones have to be better than a
// rising rival.
pub spec fn holds_against(spans: [Span], trend: Trend, rival: [Span], rival_trend: Trend) -> Bool {
  if rival_trend == :rising and trend == :falling {
    is_better(spans, rival)
  } else {
    not is_better(rival, spans)
  }
}
