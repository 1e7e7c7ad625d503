// Measures how far a later column's spread over the bands has moved, by the population stability
// index. That's the sum over the bands of (later - earlier) * ln(later / earlier), of their shares.

import ./cuts { band_number }

// An empty band would make the index infinite, so by convention a smaller share counts as this one.
const least_share = 0.0001

pub data BandDrift {
  // How many of the later rows are in the band.
  rows: Size,
  // The band's part of the index.
  contribution: F64,
}

pub data Drift {
  index: F64,
  // Each band is at the index of its number, so the first is for missing values.
  bands: List<BandDrift>,
}

// Says that each band's count is that of the later rows that the cut points put in it.
pub spec fn Drift.describes(self, later: [F64], cuts: [F64]) -> Bool {
  @bands.size == cuts.size + 2
    and @bands.sum(band => band.rows) == later.size
    and every number, band in @bands {
      band.rows == later.count(value => band_number(cuts, value) == number)
    }
}

// `earlier` has the number of rows that each band had, and they add up to `earlier_total`.
pub fn measure(cuts: [F64], earlier: [Int], earlier_total: Int, later: [F64]) -> Drift {
  require earlier.size == cuts.size + 2, earlier_total > 0, not later.is_empty()

  claim result.describes(later, cuts)

  var bands = List<BandDrift>(), index = 0.0
  counts = rows_by_band(later, cuts)
  for number, rows in counts {
    before = share(earlier[number], earlier_total)
    after = share(rows, later.size)
    contribution = (after - before) * (after / before).ln()
    bands.push(BandDrift { rows, contribution })
    index += contribution
  }

  Drift { index, bands }
}

fn rows_by_band(column: [F64], cuts: [F64]) -> List<Size> {
  claim result.size == cuts.size + 2 and result.sum() == column.size
  claim every number, rows in result {
    rows == column.count(value => band_number(cuts, value) == number)
  }

  var counts = List.filled(cuts.size + 2, Size(0))
  for value in column { counts[band_number(cuts, value)] += 1 }
  counts
}

fn share(rows: Int, total: Int) -> F64 { max(F64(rows) / F64(total), least_share) }
