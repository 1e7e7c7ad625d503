// A plan merges the first fine groups, or all of them, into bands.

import ./limits { Limits, Trend }
import ./tally { Tally, event_count, row_count }

// A band that's made of `groups[start..end]`.
pub data Span { start: Size, end: Size, tally: Tally }

// The score is the sum of the bands' scores.
pub data Plan { trend: Trend, spans: List<Span> = [], score: i128 = 0 }

const rate_scale: i128 = 1 << 64

pub spec fn Span.adds_up(self, groups: [Tally]) -> Bool {
  @start < @end <= groups.size
    and @tally.rows == row_count(groups[@start..@end])
    and @tally.events == event_count(groups[@start..@end])
}

// Says that the plan's bands cover `groups[..end]` in order, and meet the sizes and the trend.
pub spec fn Plan.covers(self, groups: [Tally], end: Int, limits: Limits) -> Bool {
  0 <= end <= groups.size
    and @spans.sum(span => span.tally.rows) == row_count(groups[..end])
    and 0 <= @score <= rate_scale * row_count(groups[..end])
    and end == (if @spans.is_empty() { 0 } else { @spans[@spans.size - 1].end })
    and every at, span in @spans {
      span.adds_up(groups)
        and limits.allows_size(span.tally.rows)
        and span.start == (if at == 0 { 0 } else { @spans[at - 1].end })
        and (at == 0 or @trend.allows(@spans[at - 1].tally, span.tally))
    }
}

pub spec fn Plan.is_complete(self, groups: [Tally], limits: Limits) -> Bool {
  @covers(groups, groups.size, limits) and 1 <= @spans.size <= limits.max_bands
}

pub fn Plan.last_tally(self) -> Tally {
  require not @spans.is_empty()

  @spans[@spans.size - 1].tally
}

pub fn Plan.allows_next(self, band: Tally) -> Bool {
  @spans.is_empty() or @trend.allows(@last_tally(), band)
}

pub fn Plan.followed_by(self, span: Span) -> Plan {
  require span.tally.rows > 0, @score <= rate_scale * Size.largest()

  // A round can keep a plan for every pair of groups, so spare capacity would add up.
  var spans = List<Span>()
  spans.reserve(@spans.size + 1)
  spans.extend(@spans)
  spans.push(span)
  Plan { trend: @trend, spans, score: @score + score(span.tally) }
}

// On a tie the plan with fewer bands wins, as it's easier to explain.
pub fn Plan.beats(self, best: Plan?) -> Bool {
  other = best else return true
  @score > other.score or (@score == other.score and @spans.size < other.spans.size)
}

// Returns the band's events times its rate. The higher the sum of this over the bands, the lower
// the squared error of predicting each outcome by its band's rate. The rate is in fixed point, so
// that splitting a band into two with the same rate gains exactly nothing.
fn score(band: Tally) -> i128 {
  require band.rows > 0

  claim 0 <= result <= rate_scale * band.rows

  rate = rate_scale * band.events / band.rows
  rate * band.events
}
