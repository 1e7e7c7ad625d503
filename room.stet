// Says how much room a merging's last band leaves for the next. Of two mergings that end at the
// same group, the one with more error is only worth keeping if it leaves more room.

part proofs/room

import ./contrast { any_bands_reach_zero, gap_is_between_rates }
import ./limits { Limits, Trend }
import ./merging { Span, last_band, may_follow }
import ./squared_error { rate }
import ./tally { Tally }

// How far along the trend a band's rate is. The lower that is, the more bands may follow it.
pub spec fn level(band: Tally, trend: Trend) -> Int {
  if trend == :rising { rate(band) } else { -rate(band) }
}

pub spec fn last_level(spans: [Span], trend: Trend) -> Int { level(last_band(spans), trend) }

// Says that `band` leaves at least the room that `other` does.
pub spec fn has_room_of(band: Tally, other: Tally, limits: Limits, trend: Trend) -> Bool {
  if limits.only_compares_rates() {
    level(band, trend) <= level(other, trend)
  } else {
    band == other
  }
}
