# Reviews

## 2027-01-09, of 7cea4f2
I found two bugs, both in what a fit costs. I found no wrong band, count or figure.

### Bugs
**1. A `MaxBands` that's never reached can take minutes, or get the fit refused.**

Input: each whole number w from 0 to 999 is the wait of 1,000 rows. Of those, 50 + w are abandoned if w is under 700, and otherwise 20. So the rate climbs and then drops, as it might if those who wait longest are called back. `MinRows` and `FineGroups` are both 1,000.

Right answer: the one cut 699, with the bands (700,000, 279,650) and (300,000, 6,000), falling, in about the same time for any `MaxBands` from 2 up. README.md says that "the search stops once more can't help, so a `MaxBands` that's never reached costs little".

| Other limits | What `Fit` did |
|-|-|
| None, so `MaxBands` is 5 | The right bands in 0.4 s |
| `MaxBands` 20 | The same in 3.8 s |
| `MaxBands` 50 | The same in 14 s |
| `MaxBands` 60, 100 or 1,000 | **`ErrMemoryLimit` after 15 s** |
| `MaxBands` 1,000, `MaxMemory` 16 GiB | The right bands in **169 s** |
| `MaxBands` 1,000, `Trend` `Falling` | The same in 0.05 s |
| `MinChiSquare` 9 | The same in 2.3 s |
| `MinChiSquare` 9, `MaxBands` 1,000 | The same in 19 s |

Ten million rows drawn at random with about those rates show it too: seven bands took 1.1 s with `MaxBands` 7, and 51 s with 1,000. With the default `FineGroups`, the cost is too small to notice.

**2. A column that's mostly zeros can need more than the 24 bytes a row that README.md gives.** This is minor, since the default `MaxMemory` covers it.

Input: 8,400,000 rows. Counting from 0, row i has the wait i % 997 if i % 10 is 0, and otherwise 0. It's abandoned if i % 7 is 0. `MinRows` is 500, and `MaxMemory` is 210,000,000, which is 25 bytes a row.

Right answer: the bands that it gives with no `MaxMemory`. README.md says that a fit "reserves up to 24, which is what `MaxMemory` counts", and this leaves another 8 MB for merging 100 groups.

What `Fit` did: it returned `ErrMemoryLimit`, and succeeded at 26 bytes a row. Many random columns of 80% zeros or more did likewise, with or without a `CutStep`. None that I measured needed over 26.1.

### For the owner to decide
README.md or NOTES.md allows each of these, but each could hurt a team, and none gives a warning. Columns are given as value: (rows, events).
- **Should a small, risky tail be found by default?** Take 100,000 distinct waits from 0 to 999.99, of which the longest 300 are all abandoned, and 5% of the rest. With `MinRows` 100 and `MinChiSquare` 9, the last band is (1,000, 335). With `FineGroups` 1,000 it's (300, 300). The same groups get a tight `MaxRows` refused, as README.md says, but that at least is an error.
- **Should -infinity lose its band under a `CutStep`?** It's the log of no wait at all. The column -infinity: (100, 5), 3: (100, 60) gives two bands with no step, and one band with no trend at `CutStep` 1. With `MaxRows` 100 as well, it's refused. A column that's wholly over 10^15, such as times in microseconds, likewise gives one band with any step.
- **Should a repeat be caught?** With the cuts 10 and 50, recoding a column a second time turns every row into 1, even the missing ones. Drift of the recoded column was 6.2, against its own fit. `Recode` also accepts the empty cuts of a refused fit, or of a stored `{}`, and overwrites every value with 1.
- **Should README.md say how often noise passes `MinChiSquare` 9?** Of months of 20,000 rows in which waiting made no difference, 3% to 10% were still split. That's over 15 settings, with 400 months each.
- **Should drift see a very small band vanish?** If a band of 100 rows in a million goes missing altogether, the index is exactly 0, though the counts show it.

### What I tried
All of it was from a Go caller, against a release build.
- 200,000 small fits, from eight goroutines at once, against trying every set of cuts in exact fractions. They mixed all the limits but `MaxMemory`, with many ties, infinities, both zeros, NaNs, and the floats beside a step's multiples and beside ±10^15. Each result was also recoded, stored as JSON, measured for drift and evidence, and fitted again in another order.
- Columns of 16.8 million rows in nine patterns, with and without a step, with their bands recounted in Go. The least `MaxMemory` that's enough, for columns of one to four million rows.
- Flat, rising, stepped, humped and rare outcomes, changing one limit at a time, with up to 1,000 groups.
- Nil and overlapping slices, damaged JSON, the largest stored counts, and the small job with 0, 1, 2 and 7 rows.
