// Works out a floor under the error of every merging that keeps to a trend, so that the search can
// stop as soon as it has the best, however many more bands are allowed.
//
// With no limit on bands, they needn't be counted, so one pass over the groups does the work of all
// the search's rounds. It only keeps estimates, which can't tell a tie from a tiny gain. So a
// merging's score is its low estimate less a reward for each band, which is more than rounding can
// hide. The least score then gives a floor that rises by that reward with each band. Needless
// splits would earn it for nothing, and are left out, since the best merging never has one.

import ./errors { Estimate }
import ./limits { Limits, Trend }
import ./plan { Plan }
import ./tally { Tally }

// The least score is none if no merging meets the limits.
pub type Floor { pub readonly trend: Trend, reward: Size, least_score: i128? }

// The pass takes about as long as one of the search's later rounds. If no more bands than this are
// allowed, that would be a large part of the whole, and the floor is left at zero.
const few_bands = 10

pub fn Floor.new(groups: [Tally], limits: Limits, trend: Trend) -> Floor {
  if limits.max_bands <= few_bands { return Floor { trend, reward: 0, least_score: 0 } }

  reward = groups.sum(group => group.rows)
  var pass = Pass { trend, reward, endings: [List<Ending>()] }
  for _ in 0..groups.size { pass.endings.push(pass.next_endings(groups, limits)) }
  Floor { trend, reward, least_score: pass.endings[groups.size].first()?.score }
}

pub fn Floor.is_below(self, other: Floor) -> Bool {
  @least_score is some(score) and not (other.least_score is some(least) and least <= score)
}

// Returns true if `best` is sure to have a lower error than any merging into at least that many
// bands, none of them needless.
pub fn Floor.rules_out(self, band_count: Size, best: Plan?) -> Bool {
  least = @least_score else return true
  best is some(plan) and plan.estimate.high < least + i128(@reward) * band_count
}

// The last band of a merging of the first groups, and that merging's score.
data Ending { last: Tally, score: i128 }

// `endings[end]` is for the mergings of `groups[..end]`, and is in order of score. If the limits
// only compare rates, each leaves more room than those before it.
data Pass { trend: Trend, reward: Size, endings: List<List<Ending>> }

fn Pass.next_endings(self, groups: [Tally], limits: Limits) -> List<Ending> {
  var found = List<Ending>(), last = Tally {}
  for start in reverse 0..@endings.size {
    group = groups[start]
    last = Tally { rows: last.rows + group.rows, events: last.events + group.events }
    if not limits.allows_band(last) { continue }

    before = if start == 0 {
      0
    } else {
      least_before(last, @endings[start], limits, @trend) else continue
    }

    found.push(Ending { last, score: before + Estimate {}.with_band(last).low - @reward })
  }

  found.sort_with((a, b) => a.score < b.score)
  if limits.only_compares_rates() { roomiest(found, @trend) } else { found }
}

// Returns the least score of the endings that the band may follow.
fn least_before(band: Tally, endings: [Ending], limits: Limits, trend: Trend) -> i128? {
  first = if limits.only_compares_rates() {
    endings.partition_point(ending => not earns_a_cut(ending.last, band, limits, trend))
  } else {
    try endings.find_where(ending => earns_a_cut(ending.last, band, limits, trend))
  }

  endings.get(first)?.score
}

fn earns_a_cut(lower: Tally, upper: Tally, limits: Limits, trend: Trend) -> Bool {
  trend.allows(lower, upper)
    and limits.allows_neighbors(lower, upper)
    and not limits.is_needless_split(lower, upper)
}

// Keeps the endings that leave more room than all those before them.
fn roomiest(endings: [Ending], trend: Trend) -> List<Ending> {
  var kept = List<Ending>()
  for ending in endings {
    if kept.last() is some(last) and leaves_room_of(last.last, ending.last, trend) { continue }
    kept.push(ending)
  }

  kept
}

// Of two bands with the same rate, a split after the larger is less likely to be needless.
fn leaves_room_of(band: Tally, other: Tally, trend: Trend) -> Bool {
  if band.has_same_rate(other) { band.rows >= other.rows } else { trend.allows(band, other) }
}
