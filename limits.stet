// What the caller asks of the ordinary bands. None of it applies to the band for missing values.

import ./contrast {
  any_bands_reach_zero, basis_points, chi_square_reaches, gap_reaches, have_chi_square, have_gap,
}
import ./rounding { Step }
import ./tally { Tally }

export const default_max_bands = 5
export const default_fine_groups = 100

// Which way the outcome rate goes as the values grow.
pub type Trend = rising | falling

// Returns true if `upper` may follow `lower`. An equal rate is no reversal, so it always may.
pub fn Trend.allows(self, lower: Tally, upper: Tally) -> Bool {
  match self {
    :rising => lower.has_rate_at_most(upper)
    :falling => upper.has_rate_at_most(lower)
  }
}

pub data Limits {
  min_rows: Int,
  max_rows: Int? = none,
  max_bands: Int = default_max_bands,
  // The most groups to form before merging. More give finer cut points, and take longer.
  fine_groups: Int = default_fine_groups,
  // If this is none, the trend that fits the data better is chosen.
  trend: Trend? = none,
  // The fewest rows of each outcome in a band.
  min_events: Int = 0,
  // The least difference between neighbors' rates, in basis points.
  min_gap: Int = 0,
  // The least chi-square between neighbors.
  min_chi_square: Int = 0,
  // Unless this is zero, each cut point is rounded up to a multiple of it.
  cut_step: Int = 0,
}

pub fn Limits.are_valid(self) -> Bool {
  @min_rows >= 1
    and @allows_size(@min_rows)
    and @max_bands >= 1
    and @fine_groups >= 1
    and @min_events >= 0
    and 0 <= @min_gap <= basis_points
    and @min_chi_square >= 0
    and (@cut_step == 0 or @step() is not none)
}

internal fn Limits.step(self) -> Step? { Step.of(@cut_step) }

pub fn Limits.allows_size(self, rows: Int) -> Bool {
  rows >= @min_rows and not (@max_rows is some(most) and rows > most)
}

pub fn Limits.has_enough_events(self, band: Tally) -> Bool {
  band.events >= @min_events and band.rows - band.events >= @min_events
}

pub fn Limits.allows_band(self, band: Tally) -> Bool {
  @allows_size(band.rows) and @has_enough_events(band)
}

// Says that the two bands differ by enough to be neighbors.
pub spec fn Limits.are_met_between(self, a: Tally, b: Tally) -> Bool {
  opaque

  gap_reaches(a.rows, a.events, b.rows, b.events, @min_gap)
    and chi_square_reaches(a.rows, a.events, b.rows, b.events, @min_chi_square)
}

// This is in the innermost loops, where a call would add a tenth to the time.
pub inline fn Limits.allows_neighbors(self, a: Tally, b: Tally) -> Bool {
  proved require a.rows > 0 and b.rows > 0

  claim result == @are_met_between(a, b)

  // Without a limit on chi-square, this saves a call.
  proof any_bands_reach_zero(a, b, min(@min_chi_square, 0))
  have_gap(a, b, @min_gap) and (@only_compares_rates() or have_chi_square(a, b, @min_chi_square))
}

// Returns true if the two bands have the same rate, and wouldn't be too large as one.
pub fn Limits.is_needless_split(self, a: Tally, b: Tally) -> Bool {
  a.has_same_rate(b) and not (@max_rows is some(most) and a.rows + b.rows > most)
}

// Returns true if a band's rate is all that decides which bands may follow it. A chi-square depends
// on its size as well.
pub fn Limits.only_compares_rates(self) -> Bool { @min_chi_square <= 0 }
