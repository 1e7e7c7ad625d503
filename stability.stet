// Measures how far a later column's spread over the bands has moved, by the population stability
// index. That's the sum over the bands of (later - earlier) * ln(later / earlier), of their shares.

import ./cuts { band_number }

// An empty band would make the index infinite, so by convention a smaller share counts as this one.
const least_share = 0.0001

pub data BandDrift {
  // How many of the later rows are in the band.
  rows: Size,
  // The band's part of the index.
  contribution: F64,
}

pub data Drift {
  index: F64,
  // Each band is at the index of its number, so the first is for missing values.
  bands: List<BandDrift>,
}

// Says that each band's count is that of the later rows that the cut points put in it.
pub spec fn Drift.describes(self, later: [F64], cuts: [F64]) -> Bool {
  @bands.size == cuts.size + 2
    and @bands.sum(band => band.rows) == later.size
    and every number, band in @bands {
      band.rows == later.count(value => band_number(cuts, value) == number)
    }
}

// Says that each band has exactly the share of the rows that it had earlier.
pub spec fn Drift.has_spread_of(self, earlier: [Int]) -> Bool {
  @bands.size == earlier.size and every number, band in @bands {
    band.rows * earlier.sum() == earlier[number] * @bands.sum(each => each.rows)
  }
}

// Says that each band's contribution comes from its own two shares, and that the index is their
// sum.
pub spec fn Drift.is_index_against(self, earlier: [Int], later_total: Size) -> Bool {
  identical(@index, @bands.sum(band => band.contribution))
    and @bands.size == earlier.size
    and 0 < earlier.sum() <= Int.max_value()
    and every number, band in @bands {
      identical(
        band.contribution,
        contribution_of(earlier[number], earlier.sum(), band.rows, later_total),
      )
    }
}

// `earlier` has the number of rows that each band had, and they add up to `earlier_total`.
pub fn measure(cuts: [F64], earlier: [Int], earlier_total: Int, later: [F64]) -> Drift {
  require earlier.size == cuts.size + 2, earlier_total > 0, not later.is_empty()
  proved require earlier_total == earlier.sum()

  claim result.describes(later, cuts) and result.is_index_against(earlier, later.size)
  claim if result.has_spread_of(earlier) { result.index == 0.0 }

  var bands = List<BandDrift>(), index = 0.0
  counts = rows_by_band(later, cuts)
  for number, rows in counts {
    invariant index == 0.0
      or any done in 0..number { counts[done] * earlier_total != earlier[done] * later.size }

    contribution = contribution_of(earlier[number], earlier_total, rows, later.size)
    bands.push(BandDrift { rows, contribution })
    index += contribution
  }

  Drift { index, bands }
}

fn contribution_of(earlier: Int, earlier_total: Int, later: Int, later_total: Int) -> F64 {
  claim if later * earlier_total == earlier * later_total { result == 0.0 }

  // A band's contribution can't hide another's, or spoil the sum.
  tested claim if 0 <= earlier <= earlier_total and 0 <= later <= later_total {
    result.is_finite() and result >= 0.0
  }

  // Equal shares of large counts can round to different floats.
  if i128(earlier) * later_total == i128(later) * earlier_total { return 0.0 }

  before = share(earlier, earlier_total)
  after = share(later, later_total)
  (after - before) * (after / before).ln()
}

fn rows_by_band(column: [F64], cuts: [F64]) -> List<Size> {
  claim result.size == cuts.size + 2 and result.sum() == column.size
  claim every number, rows in result {
    rows == column.count(value => band_number(cuts, value) == number)
  }

  var counts = List.filled(cuts.size + 2, Size(0))
  for value in column { counts[band_number(cuts, value)] += 1 }
  counts
}

fn share(rows: Int, total: Int) -> F64 { max(F64(rows) / F64(total), least_share) }
