// Shows that each lean merging has an ending that scores as low, and leaves as much
// lean room.

part of floor

spec fn may_earn_a_cut(lower: Tally, upper: Tally, limits: Limits, trend: Trend) -> Bool {
  opaque

  may_follow(lower, upper, limits, trend) and not limits.is_needless_split(lower, upper)
}

proof fn lean_room_is_enough(band: Tally, other: Tally, next: Tally, limits: Limits, trend: Trend) {
  require band.rows > 0, other.rows > 0, next.rows > 0, has_lean_room_of(band, other, limits, trend)

  claim if may_earn_a_cut(other, next, limits, trend) { may_earn_a_cut(band, next, limits, trend) }

  room_is_enough(band, other, next, limits, trend)
}

spec fn scores_rise(endings: [Ending]) -> Bool {
  every j in 0..endings.size {
    every i in 0..j { endings[i].score <= endings[j].score }
  }
}

spec fn room_grows(endings: [Ending], limits: Limits, trend: Trend) -> Bool {
  every j in 0..endings.size {
    every i in 0..j {
      has_lean_room_of(endings[j].last, endings[i].last, limits, trend)
    }
  }
}

spec fn are_in_order(endings: [Ending], limits: Limits, trend: Trend) -> Bool {
  every j in 0..endings.size {
    every i in 0..j {
      endings[i].score >= endings[j].score
        and if limits.only_compares_rates() {
          has_lean_room_of(endings[i].last, endings[j].last, limits, trend)
        }
    }
  }
}

// These bounds keep a score from overflowing.
spec fn are_in_range(endings: [Ending], groups: [Tally], end: Int) -> Bool {
  0 <= end <= groups.size and every ending in endings {
    ending.last.rows > 0
      and -Size.largest() * end <= ending.score <= ((1 << 64) + 1) * row_count(groups[..end])
  }
}

spec fn has_matching_ending(
  endings: [Ending],
  lean: [Span],
  limits: Limits,
  trend: Trend,
  reward: Int,
) -> Bool {
  any ending in endings {
    scores_at_least(lean, ending.score, reward)
      and has_lean_room_of(ending.last, last_band(lean), limits, trend)
  }
}

// Says that the endings match every lean merging of `groups[..end]` whose last band starts at
// `first` or later.
spec fn endings_match_all(
  endings: [Ending],
  groups: [Tally],
  end: Int,
  limits: Limits,
  trend: Trend,
  reward: Int,
  first: Int,
) -> Bool {
  opaque

  every lean: List<Span> {
    if is_lean_merging(lean, groups, end, limits, trend) and lean[lean.size - 1].start >= first {
      has_matching_ending(endings, lean, limits, trend, reward)
    }
  }
}

spec fn Pass.misses_nothing(self, groups: [Tally], limits: Limits) -> Bool {
  every end, endings in @endings {
    are_in_range(endings, groups, end)
      and are_in_order(endings, limits, @trend)
      and endings_match_all(endings, groups, end, limits, @trend, @reward, 0)
  }
}

// No band is empty, so none starts at `end`.
proof fn no_ending_starts_at_end(
  endings: [Ending],
  groups: [Tally],
  end: Int,
  limits: Limits,
  trend: Trend,
  reward: Int,
) {
  claim endings_match_all(endings, groups, end, limits, trend, reward, end)
}

spec fn is_least_before(
  least: i128?,
  band: Tally,
  endings: [Ending],
  limits: Limits,
  trend: Trend,
) -> Bool {
  every ending in endings {
    if may_earn_a_cut(ending.last, band, limits, trend) {
      least is some(score) and score <= ending.score
    }
  }
}

proof fn usable_endings_come_first(band: Tally, endings: [Ending], limits: Limits, trend: Trend) {
  require band.rows > 0, are_in_order(endings, limits, trend)
  require every ending in endings { ending.last.rows > 0 }

  claim every j in 0..endings.size {
    every i in 0..j {
      if limits.only_compares_rates() and may_earn_a_cut(endings[j].last, band, limits, trend) {
        may_earn_a_cut(endings[i].last, band, limits, trend)
      }
    }
  } by {
    lean_room_is_enough(endings[i].last, endings[j].last, band, limits, trend)
  }
}

proof fn lower_score_holds(spans: [Span], score: Int, lower: Int, reward: Int) {
  require lower <= score, scores_at_least(spans, score, reward)

  claim scores_at_least(spans, lower, reward)
}

// A lean merging of several bands begins with one that an earlier ending matches. Its last band
// may follow that ending too.
proof fn least_before_is_enough(
  earlier: [Ending],
  least: i128?,
  lean: [Span],
  pass: Pass,
  groups: [Tally],
  end: Int,
  limits: Limits,
) {
  require 2 <= lean.size <= Size.max_items(), limits.min_rows >= 1
  require is_lean_merging(lean, groups, end, limits, pass.trend)
  require every ending in earlier { ending.last.rows > 0 }
  require endings_match_all(
    earlier,
    groups,
    lean[lean.size - 1].start,
    limits,
    pass.trend,
    pass.reward,
    0,
  )
  require is_least_before(least, last_band(lean), earlier, limits, pass.trend)

  claim least is some(score) and scores_at_least(lean[..lean.size - 1], score, pass.reward)

  start = lean[..lean.size - 1]
  prove is_lean_merging(start, groups, lean[lean.size - 1].start, limits, pass.trend)
  at = earlier.find_where(ending => {
    scores_at_least(start, ending.score, pass.reward)
      and has_lean_room_of(ending.last, last_band(start), limits, pass.trend)
  }) else return

  lean_room_is_enough(earlier[at].last, last_band(start), last_band(lean), limits, pass.trend)
  if least is some(score) {
    lower_score_holds(start, earlier[at].score, score, pass.reward)
  }
}

proof fn one_more_ending(
  before: [Ending],
  after: [Ending],
  pass: Pass,
  least: i128?,
  groups: [Tally],
  span: Span,
  limits: Limits,
) {
  require pass.misses_nothing(groups, limits), span.start < pass.endings.size
  require span.adds_up(groups), limits.min_rows >= 1
  require if span.start == 0 {
    least == 0
  } else {
    is_least_before(least, span.tally, pass.endings[span.start], limits, pass.trend)
  }

  require endings_match_all(
    before,
    groups,
    span.end,
    limits,
    pass.trend,
    pass.reward,
    span.start + 1,
  )
  require before.is_prefix_of(after)
  require if least is some(score) {
    after.size > 0
      and after[after.size - 1].last == span.tally
      and is_at_most(after[after.size - 1].score + pass.reward - score, squared_error(span.tally))
  }

  claim endings_match_all(after, groups, span.end, limits, pass.trend, pass.reward, span.start)

  prove every lean: List<Span> {
    if is_lean_merging(lean, groups, span.end, limits, pass.trend)
        and lean[lean.size - 1].start >= span.start {
      has_matching_ending(after, lean, limits, pass.trend, pass.reward)
    }
  } by {
    if lean[lean.size - 1].start == span.start {
      if lean.size > 1 {
        least_before_is_enough(
          pass.endings[span.start],
          least,
          lean,
          pass,
          groups,
          span.end,
          limits,
        )
      }
    }
  }
}

proof fn lower_scores_hold(spans: [Span], reward: Int) {
  claim every score: i128 {
    every lower: i128 {
      if lower <= score and scores_at_least(spans, score, reward) {
        scores_at_least(spans, lower, reward)
      }
    }
  }
}

proof fn kept_endings_are_enough(
  all: [Ending],
  kept: [Ending],
  pass: Pass,
  groups: [Tally],
  limits: Limits,
) {
  spec end = pass.endings.size

  require endings_match_all(all, groups, end, limits, pass.trend, pass.reward, 0)
  require every ending in all {
    any one in kept {
      one.score <= ending.score and has_lean_room_of(one.last, ending.last, limits, pass.trend)
    }
  }

  claim endings_match_all(kept, groups, end, limits, pass.trend, pass.reward, 0)

  prove every lean: List<Span> {
    if has_matching_ending(all, lean, limits, pass.trend, pass.reward) {
      has_matching_ending(kept, lean, limits, pass.trend, pass.reward)
    }
  }
}

proof fn last_ending_is_floor(pass: Pass, floor: Floor, groups: [Tally], limits: Limits) {
  require pass.misses_nothing(groups, limits), pass.endings.size == groups.size + 1
  require floor.trend == pass.trend, floor.reward == pass.reward
  require if pass.endings[groups.size].last() is some(last) { floor.least_score == last.score }

  claim floor.holds(groups, limits)

  prove every lean: List<Span> {
    if is_lean_merging(lean, groups, groups.size, limits, floor.trend) { floor.is_under(lean) }
  } by {
    prove has_matching_ending(pass.endings[groups.size], lean, limits, pass.trend, pass.reward)
    lower_scores_hold(lean, pass.reward)
  }
}

proof fn zero_is_a_floor() {
  claim every spans: List<Span> { scores_at_least(spans, 0, 0) }
}
