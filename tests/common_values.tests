// Most people don't wait at all. That mustn't hide the bands among those who do.

import ../riskbands { Banding, Limits, Tally, fit }

fn counting_to(last: Int) -> List<F64> { List.filled_by(last, at => F64(at + 1)) }

// These are 450 waits, of which 200 are over 200.
fn tail() -> List<F64> { counting_to(400) + List.filled(50, 200.0) }

fn tallies(counts: [(Size, Size)]) -> List<Tally> {
  counts.map(((rows, events)) => Tally { rows, events })
}

test "a common lowest value doesn't hide a step among the others" {
  waits = List.filled(99_550, 0.0) + tail()
  expect fit(waits, waits.map(wait => wait > 200.0), Limits { min_rows: 100 })
    == Banding { cuts: [200.0], bands: tallies([(0, 0), (99_800, 0), (200, 200)]), trend: :rising }
}

test "nor does a common highest value, beside missing ones" {
  waits = List.filled(99_550, 0.0) + tail() + List.filled(1_000, F64.nan())
  found = fit(waits.map(wait => -wait), waits.map(wait => wait > 200.0), Limits { min_rows: 100 })
  expect found.cuts == [-201.0] and found.trend == :falling
  expect found.bands == tallies([(1_000, 0), (200, 200), (99_800, 0)])
}

test "nor does a common value at each end" {
  waits = List.filled(60_000, 0.0) + tail() + List.filled(39_550, 900.0)
  found = fit(waits, waits.map(wait => wait > 200.0), Limits { min_rows: 100 })
  expect found.cuts == [200.0]
  expect found.bands == tallies([(0, 0), (60_250, 0), (39_750, 39_750)])
}

test "nor does a common value when there are few fine groups" {
  waits = List.filled(900, 0.0) + counting_to(70) + List.filled(30, 20.0)
  found = fit(waits, waits.map(wait => wait > 20.0), Limits { min_rows: 10, fine_groups: 10 })
  expect found.cuts == [20.0]
  expect found.bands == tallies([(0, 0), (950, 0), (50, 50)])
}

test "nor do many short waits that all round to the same cut point" {
  waits = List.filled_by(99_550, at => F64(at) / 100_000.0) + tail()
  found = fit(waits, waits.map(wait => wait > 200.0), Limits { min_rows: 100, cut_step: 10 })
  expect found.cuts == [200.0]
  expect found.bands == tallies([(0, 0), (99_800, 0), (200, 200)])
}
