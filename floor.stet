// Works out a floor under the error of every merging that keeps to a trend, so that the search can
// stop as soon as it has the best, however many more bands are allowed.
//
// With no limit on bands, they needn't be counted, so one pass over the groups does the work of all
// the search's rounds. It only keeps estimates, which can't tell a tie from a tiny gain. So a
// merging's score is its low estimate less a reward for each band, which is more than rounding can
// hide. The least score then gives a floor that rises by that reward with each band. Needless
// splits would earn it for nothing, so only lean mergings are weighed, as the best one always is.

part proofs/floor

import ./limits { Limits, Trend }
import ./merging { Span, error_of, is_lean_merging, last_band, may_follow }
import ./plan { Plan }
import ./room { has_lean_room_of, room_is_enough }
import ./squared_error { Estimate, is_at_most, squared_error }
import ./tally { Tally, event_count, row_count }

// The least score is none if no merging meets the limits.
pub type Floor { pub readonly trend: Trend, reward: Size, least_score: i128? }
  claim if @least_score is some(least) { least <= 1 << 121 }

pub spec fn Floor.is_under(self, spans: [Span]) -> Bool {
  @least_score is some(least) and scores_at_least(spans, least, @reward)
}

// Says that the floor is under every lean merging of the groups.
pub spec fn Floor.holds(self, groups: [Tally], limits: Limits) -> Bool {
  every lean: List<Span> {
    if is_lean_merging(lean, groups, groups.size, limits, @trend) { @is_under(lean) }
  }
}

spec fn scores_at_least(spans: [Span], score: Int, reward: Int) -> Bool {
  opaque

  is_at_most(score + reward * spans.size, error_of(spans))
}

// The pass takes about as long as one of the search's later rounds. If no more bands than this are
// allowed, that would be a large part of the whole, and the floor is left at zero.
const few_bands = 7

pub fn Floor.new(groups: [Tally], limits: Limits, trend: Trend) -> Floor {
  proved require limits.min_rows >= 1 and row_count(groups) <= Size.largest()

  claim result.trend == trend and result.holds(groups, limits)

  proof zero_is_a_floor()
  if limits.max_bands <= few_bands { return Floor { trend, reward: 0, least_score: 0 } }

  reward = groups.sum(group => group.rows)
  var pass = Pass { trend, reward, endings: [List<Ending>()] }
  for done in 0..groups.size {
    invariant pass.trend == trend and pass.reward == reward and pass.endings.size == done + 1

    // Each lean merging of the groups so far has an ending that scores as low, and leaves as much
    // lean room.
    invariant pass.misses_nothing(groups, limits)

    pass.endings.push(pass.next_endings(groups, limits))
  }

  floor = Floor { trend, reward, least_score: pass.endings[groups.size].last()?.score }
  proof last_ending_is_floor(pass, floor, groups, limits)
  floor
}

// The floor for a trend that has no mergings is the highest.
pub fn Floor.is_below(self, other: Floor) -> Bool {
  @least_score is some(score) and not (other.least_score is some(least) and least <= score)
}

// Returns true if `best` is sure to have a lower error than any lean merging into at least that
// many bands.
pub fn Floor.rules_out(self, band_count: Size, best: Plan?) -> Bool {
  claim every lean: List<Span> {
    if result and lean.size >= band_count and @is_under(lean) {
      best is some(plan) and error_of(plan.spans) < error_of(lean)
    }
  }

  least = @least_score else return true
  best is some(plan) and plan.estimate.high < least + i128(@reward) * band_count
}

// The last band of a merging of the first groups, and that merging's score.
data Ending { last: Tally, score: i128 }

// `endings[end]` is for the lean mergings of `groups[..end]`. Like the search's plans, they have
// the best last, so their scores fall. If the limits only compare rates, so does their lean room.
data Pass { trend: Trend, reward: Size, endings: List<List<Ending>> }

fn Pass.next_endings(self, groups: [Tally], limits: Limits) -> List<Ending> {
  spec end = @endings.size

  proved require limits.min_rows >= 1 and row_count(groups) <= Size.largest()
  proved require 1 <= end <= groups.size and @misses_nothing(groups, limits)

  claim are_in_range(result, groups, end) and are_in_order(result, limits, @trend)
  claim endings_match_all(result, groups, end, limits, @trend, @reward, 0)

  var found = List<Ending>(), last = Tally {}
  proof no_ending_starts_at_end(found, groups, end, limits, @trend, @reward)
  for start in reverse 0..@endings.size {
    invariant last.rows == row_count(groups[start..end])
    invariant last.events == event_count(groups[start..end])
    invariant are_in_range(found, groups, end)
    invariant endings_match_all(found, groups, end, limits, @trend, @reward, start)

    group = groups[start]
    last = Tally { rows: last.rows + group.rows, events: last.events + group.events }
    spec span = Span { start, end, tally: last }
    if not limits.allows_band(last) { continue }

    least: i128? = if start == 0 { 0 } else { least_before(last, @endings[start], limits, @trend) }
    spec before = found
    if least is some(score) {
      found.push(Ending { last, score: score + Estimate {}.with_band(last).low - @reward })
    }

    proof one_more_ending(before, found, self, least, groups, span, limits)
  }

  spec all = found
  found.sort_with((a, b) => a.score < b.score)
  if limits.only_compares_rates() { found = roomiest(found, limits, @trend) }
  found.reverse()
  proof kept_endings_are_enough(all, found, self, groups, limits)
  found
}

// Returns the least score of the endings that the band may follow.
fn least_before(band: Tally, endings: [Ending], limits: Limits, trend: Trend) -> i128? {
  proved require band.rows > 0 and every ending in endings { ending.last.rows > 0 }
  proved require are_in_order(endings, limits, trend)

  claim if result is some(score) {
    any ending in endings { ending.score == score }
  }

  claim is_least_before(result, band, endings, limits, trend)

  proof usable_endings_come_first(band, endings, limits, trend)
  last_usable = if limits.only_compares_rates() {
    endings.partition_point(ending => earns_a_cut(ending.last, band, limits, trend)) - 1
  } else {
    try endings.find_last_where(ending => earns_a_cut(ending.last, band, limits, trend))
  }

  endings.get(last_usable)?.score
}

fn earns_a_cut(lower: Tally, upper: Tally, limits: Limits, trend: Trend) -> Bool {
  proved require lower.rows > 0 and upper.rows > 0

  claim result == may_earn_a_cut(lower, upper, limits, trend)

  trend.allows(lower, upper)
    and limits.allows_neighbors(lower, upper)
    and not limits.is_needless_split(lower, upper)
}

// Takes endings whose scores rise, and keeps those that leave more lean room than all before them.
fn roomiest(endings: [Ending], limits: Limits, trend: Trend) -> List<Ending> {
  proved require limits.only_compares_rates()
  proved require scores_rise(endings) and every ending in endings { ending.last.rows > 0 }

  claim scores_rise(result) and room_grows(result, limits, trend)
  claim every ending in result { endings.has(ending) }
  claim every ending in endings {
    any kept in result {
      kept.score <= ending.score and has_lean_room_of(kept.last, ending.last, limits, trend)
    }
  }

  var kept = List<Ending>()
  for ending in endings {
    if kept.last() is some(last) and leaves_lean_room_of(last.last, ending.last, limits, trend) {
      continue
    }

    kept.push(ending)
  }

  kept
}

fn leaves_lean_room_of(band: Tally, other: Tally, limits: Limits, trend: Trend) -> Bool {
  proved require band.rows > 0 and other.rows > 0 and limits.only_compares_rates()

  claim result == has_lean_room_of(band, other, limits, trend)

  if band.has_same_rate(other) { band.rows >= other.rows } else { trend.allows(band, other) }
}
