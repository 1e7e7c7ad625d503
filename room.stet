// Says how much room a merging's last band leaves for the next. Of two mergings that end at the
// same group, the one with more error is only worth keeping if it leaves more room.

part proofs/room

import ./contrast { any_bands_reach_zero, gap_is_between_rates }
import ./limits { Limits, Trend }
import ./merging { Span, last_band, may_follow }
import ./squared_error { rate }
import ./tally { Tally }

// How far along the trend a band's rate is. The lower that is, the more bands may follow it.
pub spec fn level(band: Tally, trend: Trend) -> Int {
  if trend == :rising { rate(band) } else { -rate(band) }
}

pub spec fn last_level(spans: [Span], trend: Trend) -> Int { level(last_band(spans), trend) }

// Says that any band that may follow `other` may follow `band` too. A chi-square depends on the
// bands' sizes as well as their rates, so under that limit it's only sure of the very same band.
pub spec fn has_room_of(band: Tally, other: Tally, limits: Limits, trend: Trend) -> Bool {
  if limits.only_compares_rates() {
    level(band, trend) <= level(other, trend)
  } else {
    band == other
  }
}

// Says the same of lean mergings, which are all that the floor weighs. That asks more, since a band
// may only follow one of its own rate there if the two are too large to join. So of two last bands
// with the same rate, the larger leaves more lean room.
pub spec fn has_lean_room_of(band: Tally, other: Tally, limits: Limits, trend: Trend) -> Bool {
  has_room_of(band, other, limits, trend)
    and (level(band, trend) < level(other, trend) or band.rows >= other.rows)
}
