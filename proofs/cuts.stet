// Shows what recoding keeps of a column, whatever the cut points are.

part of cuts

// No cut points can split equal values, swap two values' order, or mix up missing and real values.
pub proof fn bands_follow_values(cuts: [F64], column: [F64]) {
  require are_ascending(cuts)

  claim every value in column { (band_number(cuts, value) == 0) == value.is_nan() }
  claim every a in column {
    every b in column {
      if a <= b { band_number(cuts, a) <= band_number(cuts, b) }
    }
  }
}
