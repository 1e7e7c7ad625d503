// Says which band a value belongs to. Band 0 is for missing values. The ordinary bands are numbered
// from 1, and each but the last ends at a cut point, which it includes.

part proofs/cuts

pub const missing_band = 0

// Returns true if each cut point is a number, and is greater than those before it.
pub fn are_ascending(cuts: [F64]) -> Bool {
  claim result
    == (every cut in cuts { not cut.is_nan() } and every j in 0..cuts.size {
      every i in 0..j { cuts[i] < cuts[j] }
    })

  for at, cut in cuts {
    if cut.is_nan() or (at > 0 and cuts[at - 1] >= cut) { return false }
  }

  true
}

pub spec fn is_in_band(value: F64, cuts: [F64], number: Int) -> Bool {
  if value.is_nan() { return number == 0 }
  1 <= number <= cuts.size + 1
    and (number == 1 or cuts[number - 2] < value)
    and (number == cuts.size + 1 or value <= cuts[number - 1])
}

pub fn band_number(cuts: [F64], value: F64) -> Int {
  claim 0 <= result <= cuts.size + 1
  claim if are_ascending(cuts) {
    every number: Int { is_in_band(value, cuts, number) == (number == result) }
  }

  if value.is_nan() { missing_band } else { 1 + cuts.partition_point(cut => cut < value) }
}
