// A plan merges the first fine groups, or all of them, into bands.

import ./limits { Limits, Trend }
import ./merging { Span, error_of, is_better, is_merging, last_band, may_follow, rows_in }
import ./room { last_level, level }
import ./squared_error { Estimate, compare_errors, joining_keeps_error, squared_error, total_error }
import ./tally { Tally, row_count }

// The estimate is of the bands' squared error.
pub type Plan {
  pub readonly trend: Trend,
  pub readonly spans: List<Span>,
  pub readonly estimate: Estimate,
}
  claim every span in @spans { span.tally.rows > 0 }
  claim rows_in(@spans) <= Size.largest() and @estimate.is_for_rows(rows_in(@spans))
  claim @estimate.holds(error_of(@spans))

pub fn Plan.new(trend: Trend) -> Plan { Plan { trend, spans: [], estimate: Estimate {} } }

pub spec fn Plan.covers(self, groups: [Tally], end: Int, limits: Limits) -> Bool {
  is_merging(@spans, groups, end, limits, @trend) and rows_in(@spans) == row_count(groups[..end])
}

pub spec fn Plan.is_complete(self, groups: [Tally], limits: Limits) -> Bool {
  @covers(groups, groups.size, limits) and 1 <= @spans.size <= limits.max_bands
}

pub spec fn Plan.may_add(self, band: Tally, limits: Limits) -> Bool {
  @spans.is_empty() or may_follow(last_band(@spans), band, limits, @trend)
}

pub spec fn Plan.has_room_for(self, band: Tally) -> Bool {
  @spans.is_empty() or last_level(@spans, @trend) <= level(band, @trend)
}

pub fn Plan.last_tally(self) -> Tally {
  require not @spans.is_empty()

  @spans[@spans.size - 1].tally
}

pub fn Plan.allows_next(self, band: Tally) -> Bool {
  claim if band.rows > 0 { result == @has_room_for(band) }

  @spans.is_empty() or @trend.allows(@last_tally(), band)
}

// Returns true if the band keeps to the trend, and differs enough from the last one.
pub fn Plan.can_add(self, band: Tally, limits: Limits) -> Bool {
  proved require band.rows > 0

  claim result == @may_add(band, limits)

  last = @spans.last() else return true
  @trend.allows(last.tally, band) and limits.allows_neighbors(last.tally, band)
}

// This is in the search's inner loop, where a call would add up to a tenth to its work.
pub inline fn Plan.followed_by(self, span: Span) -> Plan {
  proved require span.tally.rows > 0 and rows_in(@spans) + span.tally.rows <= Size.largest()

  claim result.trend == @trend and result.spans == @spans + [span]
  claim error_of(result.spans) == error_of(@spans) + squared_error(span.tally)

  // A round can keep a plan for every pair of groups, so spare capacity would add up.
  var spans = List<Span>()
  spans.reserve(@spans.size + 1)
  spans.extend(@spans)
  spans.push(span)
  Plan { trend: @trend, spans, estimate: @estimate.with_band(span.tally) }
}

pub fn Plan.beats(self, best: Plan?) -> Bool {
  claim if best is some(other) { result == is_better(@spans, other.spans) } else { result }

  other = best else return true
  if @estimate.is_below(other.estimate) { return true }
  if other.estimate.is_below(@estimate) { return false }

  order = compare_errors(@pooled_bands(), other.pooled_bands())
  order < 0 or (order == 0 and @spans.size < other.spans.size)
}

// Joins neighbors that have the same rate, which leaves the error as it is. Most ties are between
// plans that only differ in such splits, and those then need no arithmetic.
fn Plan.pooled_bands(self) -> List<Tally> {
  claim total_error(result) == error_of(@spans) and every band in result { band.rows > 0 }

  var bands = List<Tally>()
  for at, span in @spans {
    invariant row_count(bands) == rows_in(@spans[..at])
    invariant total_error(bands) == error_of(@spans[..at]) and every band in bands { band.rows > 0 }

    if edit bands.last() is some(last) and last.has_same_rate(span.tally) {
      joined = Tally { rows: last.rows + span.tally.rows, events: last.events + span.tally.events }
      proof joining_keeps_error(last, span.tally, joined)
      last = joined
    } else {
      bands.push(span.tally)
    }
  }

  bands
}
