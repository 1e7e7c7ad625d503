# Reviews

## 2027-01-09, of 7cea4f2
I found two bugs, both in what a fit costs. I found no wrong band, count or figure.

### Bugs
**1. A `MaxBands` that's never reached can take minutes, or get the fit refused.**

Input: each whole number w from 0 to 999 is the wait of 1,000 rows. Of those, 50 + w are abandoned if w is under 700, and otherwise 20. So the rate climbs and then drops, as it might if those who wait longest are called back. `MinRows` and `FineGroups` are both 1,000.

Right answer: the one cut 699, with the bands (700,000, 279,650) and (300,000, 6,000), falling, in about the same time for any `MaxBands` from 2 up. README.md says that "the search stops once more can't help, so a `MaxBands` that's never reached costs little".

| Other limits | What `Fit` did |
|-|-|
| None, so `MaxBands` is 5 | The right bands in 0.4 s |
| `MaxBands` 20 | The same in 3.8 s |
| `MaxBands` 50 | The same in 14 s |
| `MaxBands` 60, 100 or 1,000 | **`ErrMemoryLimit` after 15 s** |
| `MaxBands` 1,000, `MaxMemory` 16 GiB | The right bands in **169 s** |
| `MaxBands` 1,000, `Trend` `Falling` | The same in 0.05 s |
| `MinChiSquare` 9 | The same in 2.3 s |
| `MinChiSquare` 9, `MaxBands` 1,000 | The same in 19 s |

Ten million rows drawn at random with about those rates show it too: seven bands took 1.1 s with `MaxBands` 7, and 51 s with 1,000. With the default `FineGroups`, the cost is too small to notice.

**2. A column that's mostly zeros can need more than the 24 bytes a row that README.md gives.** This is minor, since the default `MaxMemory` covers it.

Input: 8,400,000 rows. Counting from 0, row i has the wait i % 997 if i % 10 is 0, and otherwise 0. It's abandoned if i % 7 is 0. `MinRows` is 500, and `MaxMemory` is 210,000,000, which is 25 bytes a row.

Right answer: the bands that it gives with no `MaxMemory`. README.md says that a fit "reserves up to 24, which is what `MaxMemory` counts", and this leaves another 8 MB for merging 100 groups.

What `Fit` did: it returned `ErrMemoryLimit`, and succeeded at 26 bytes a row. Many random columns of 80% zeros or more did likewise, with or without a `CutStep`. None that I measured needed over 26.1.

### For the owner to decide
README.md or NOTES.md allows each of these, but each could hurt a team, and none gives a warning. Columns are given as value: (rows, events).
- **Should a small, risky tail be found by default?** Take 100,000 distinct waits from 0 to 999.99, of which the longest 300 are all abandoned, and 5% of the rest. With `MinRows` 100 and `MinChiSquare` 9, the last band is (1,000, 335). With `FineGroups` 1,000 it's (300, 300). The same groups get a tight `MaxRows` refused, as README.md says, but that at least is an error.
- **Should -infinity lose its band under a `CutStep`?** It's the log of no wait at all. The column -infinity: (100, 5), 3: (100, 60) gives two bands with no step, and one band with no trend at `CutStep` 1. With `MaxRows` 100 as well, it's refused. A column that's wholly over 10^15, such as times in microseconds, likewise gives one band with any step.
- **Should a repeat be caught?** With the cuts 10 and 50, recoding a column a second time turns every row into 1, even the missing ones. Drift of the recoded column was 6.2, against its own fit. `Recode` also accepts the empty cuts of a refused fit, or of a stored `{}`, and overwrites every value with 1.
- **Should README.md say how often noise passes `MinChiSquare` 9?** Of months of 20,000 rows in which waiting made no difference, 3% to 10% were still split. That's over 15 settings, with 400 months each.
- **Should drift see a very small band vanish?** If a band of 100 rows in a million goes missing altogether, the index is exactly 0, though the counts show it.

### What I tried
All of it was from a Go caller, against a release build.
- 200,000 small fits, from eight goroutines at once, against trying every set of cuts in exact fractions. They mixed all the limits but `MaxMemory`, with many ties, infinities, both zeros, NaNs, and the floats beside a step's multiples and beside ±10^15. Each result was also recoded, stored as JSON, measured for drift and evidence, and fitted again in another order.
- Columns of 16.8 million rows in nine patterns, with and without a step, with their bands recounted in Go. The least `MaxMemory` that's enough, for columns of one to four million rows.
- Flat, rising, stepped, humped and rare outcomes, changing one limit at a time, with up to 1,000 groups.
- Nil and overlapping slices, damaged JSON, the largest stored counts, and the small job with 0, 1, 2 and 7 rows.

## 2027-01-09, a second review, of 62e5451
I looked where the review above didn't, and found one minor bug, in what a fit costs. I found no wrong band, count or figure. The code hasn't changed since that review, so its two bugs and five questions are still open.

### Bug
**With `MinChiSquare`, a rate that rises and then levels off takes several times what README.md says.** This is minor, since the bands look right, and the same fit takes 0.3 s with the default `FineGroups`. It isn't the first bug above, since all 20 bands are used here.

Input: each whole number w from 0 to 999 is the wait of 10,000 rows. Of those, 500 + 10 × min(w, 300) are abandoned, so the rate climbs from 5% to 35% and stays there. `MinRows` is 100, `FineGroups` 1,000, `MaxBands` 20 and `MinChiSquare` 9.

Right answer: 20 rising bands, with cuts from 14 to 292, in a few seconds. For these limits, README.md gives 3 s "if the rate keeps to a trend", as this one does, and 16 s if it rises and then falls, in about 700 MB.

What `Fit` did: it gave those bands in 22 to 25 s and 850 MB. Asking for `Rising` didn't help. The first two rows below show that it isn't a slow machine.

| Abandoned, of each 10,000 | README.md | What `Fit` took |
|-|-|-|
| 500 + 4 × w | 3 s | 4.3 s |
| 500 + 10 × min(w, 999 − w) | 16 s | 15 s |
| 500 + 10 × min(w, 300) | 3 s | **22 to 25 s** |
| The same without `MinChiSquare`, which gives the same cuts | 2 s | 3.1 s |

Ten million rows drawn at random, with a rate that climbs from 0 to 30% and stays there, took **37 s** and 900 MB.

### For the owner to decide
None of these breaks a stated rule, but each could hurt a team. Columns are given as value: (rows, events).
- **Should README.md advise `MinEvents` beside `MinChiSquare` 9?** Noise passes more often than the 3% to 10% above once outcomes are rare and bands may be small. I made 1,000 months of 20,000 rows in which 0.2% were abandoned, whatever the wait. With `MinRows` 20 and `FineGroups` 1,000, `MinChiSquare` 9 split **24%** of them. Adding `MinEvents` 5 made that 7%.
- **Should a fit say when the data goes against its trend?** The column 0: (1,000, 400), 1: (1,000, 50), 2: (1,000, 401) is reported as rising, with the cut 1, even with `MinChiSquare` 9. So the shortest waits, of which 40% are abandoned, are in the safer band. Swap the 400 and the 401, and it's falling. Likewise, asking for `Falling` on rates of 5%, 20% and 50% gives one band with no trend, just as if waiting made no difference.
- **Should drift be refused for a banding with no cuts?** Fit 0: (100, 10), 1: (100, 10), 2: (100, 10), and then add an hour to every wait. The index is exactly 0, which reads as stable. With one band, only the share of missing values can move it.
- **Should a hopeless `FineGroups` be refused at once?** A team that wants exact cuts may set it to the number of rows. With distinct random waits, a rising rate and `MinRows` at 5% of the rows, `ErrMemoryLimit` came after 26 s for 100,000 rows, and after 145 s for 300,000. A call can't be canceled.
- **Should a stored cut of `null` be refused?** `{"Cuts":[null,50]}` is read with no error as the cuts 0 and 50, and `Recode` then overwrites the column by them. The library never writes that, but another tool that handles the JSON might.

### What I tried
All of it was from a Go caller, against a release build.
- 12,000 columns of 100 to 490,000 rows, in 16 distributions, against a separate model of the fine groups and the search. They had common values, subnormals, timestamps, random bits and odd NaNs, and were sorted, reversed or shuffled. The fit always had the model's least error, or was refused when the model found no bands.
- 97,000 fits of up to 100 groups that were full of exact ties. Adding limits on noise that the answer already met never changed it.
- 60,000 fits against the releases from before the limits on noise and before `CutStep`. The answers were the same, and three timed fits were about as quick.
- The evidence for a million random pairs of bands, of up to 2^63 rows, against exact fractions. Drift of a column of over 2^32 rows.
- Having malloc refuse a request, at 5,000 points in various fits. Each gave a plain `ErrStopped` and left the column as it was. Raising `MaxMemory` by 1% at a time never turned a success into a refusal.
- Leaks, over a million rounds of calls, and over 15,000 short-lived threads under the CPU profiler.
- The quicker Go tests with the race detector and the strict cgo checks. The small job as a static build, from a path with spaces and accents, and with a small stack.
