// A plan merges the first fine groups, or all of them, into bands.

import ./errors { Estimate, compare_errors }
import ./limits { Limits, Trend }
import ./tally { Tally, event_count, row_count }

// A band that's made of `groups[start..end]`.
pub data Span { start: Size, end: Size, tally: Tally }

// The estimate is of the bands' squared error.
pub type Plan { pub readonly trend: Trend, pub readonly spans: List<Span>, estimate: Estimate }
  claim every span in @spans { span.tally.rows > 0 }
  claim rows_in(@spans) <= Size.largest() and @estimate.is_for_rows(rows_in(@spans))

pub fn Plan.new(trend: Trend) -> Plan { Plan { trend, spans: [], estimate: Estimate {} } }

pub spec fn rows_in(spans: [Span]) -> Int { spans.sum(span => span.tally.rows) }

pub spec fn Span.adds_up(self, groups: [Tally]) -> Bool {
  @start < @end <= groups.size
    and @tally.rows == row_count(groups[@start..@end])
    and @tally.events == event_count(groups[@start..@end])
}

// Says that the plan's bands cover `groups[..end]` in order, and meet the sizes and the trend.
pub spec fn Plan.covers(self, groups: [Tally], end: Int, limits: Limits) -> Bool {
  0 <= end <= groups.size
    and rows_in(@spans) == row_count(groups[..end])
    and end == (if @spans.is_empty() { 0 } else { @spans[@spans.size - 1].end })
    and every at, span in @spans {
      span.adds_up(groups)
        and limits.allows_size(span.tally.rows)
        and span.start == (if at == 0 { 0 } else { @spans[at - 1].end })
        and (at == 0 or @trend.allows(@spans[at - 1].tally, span.tally))
    }
}

pub spec fn Plan.is_complete(self, groups: [Tally], limits: Limits) -> Bool {
  @covers(groups, groups.size, limits) and 1 <= @spans.size <= limits.max_bands
}

pub fn Plan.last_tally(self) -> Tally {
  require not @spans.is_empty()

  @spans[@spans.size - 1].tally
}

pub fn Plan.allows_next(self, band: Tally) -> Bool {
  @spans.is_empty() or @trend.allows(@last_tally(), band)
}

pub fn Plan.followed_by(self, span: Span) -> Plan {
  proved require span.tally.rows > 0 and rows_in(@spans) + span.tally.rows <= Size.largest()

  // A round can keep a plan for every pair of groups, so spare capacity would add up.
  var spans = List<Span>()
  spans.reserve(@spans.size + 1)
  spans.extend(@spans)
  spans.push(span)
  Plan { trend: @trend, spans, estimate: @estimate.with_band(span.tally) }
}

// The lower error wins. On a tie the plan with fewer bands does, as it's easier to explain.
pub fn Plan.beats(self, best: Plan?) -> Bool {
  other = best else return true
  if @estimate.high < other.estimate.low { return true }
  if other.estimate.high < @estimate.low { return false }

  order = compare_errors(@pooled_bands(), other.pooled_bands())
  order < 0 or (order == 0 and @spans.size < other.spans.size)
}

// Joins neighbors that have the same rate, which leaves the error as it is. Most ties are between
// plans that only differ in such splits, and those then need no arithmetic.
fn Plan.pooled_bands(self) -> List<Tally> {
  var bands = List<Tally>()
  for at, span in @spans {
    invariant row_count(bands) == rows_in(@spans[..at])

    if edit bands.last() is some(last) and last.has_same_rate(span.tally) {
      last = Tally { rows: last.rows + span.tally.rows, events: last.events + span.tally.events }
    } else {
      bands.push(span.tally)
    }
  }

  bands
}
