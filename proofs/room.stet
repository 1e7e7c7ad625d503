// Shows that a band that leaves as much room as another may be followed by all that the other may.

part of room

pub proof fn levels_follow_trend(lower: Tally, upper: Tally, trend: Trend) {
  require lower.rows > 0, upper.rows > 0

  claim trend.allows(lower, upper) == (level(lower, trend) <= level(upper, trend))
}

pub proof fn room_is_enough(band: Tally, other: Tally, next: Tally, limits: Limits, trend: Trend) {
  require band.rows > 0, other.rows > 0, next.rows > 0, has_room_of(band, other, limits, trend)

  claim if may_follow(other, next, limits, trend) { may_follow(band, next, limits, trend) }

  if limits.only_compares_rates() {
    levels_follow_trend(band, next, trend)
    gap_is_between_rates(band, next, limits.min_gap)
    gap_is_between_rates(other, next, limits.min_gap)
    any_bands_reach_zero(band, next, limits.min_chi_square)
  }
}
