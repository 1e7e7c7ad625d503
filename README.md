# riskbands

Finds cut points that turn a numeric column into a few bands whose outcome rates steadily rise or fall, and overwrites the column with band numbers. It also measures how far later data has drifted. It's written in Stet, for a Go program to call.

## Try it
You need Stet, Go 1.24 or later, and a C compiler for cgo.

```sh
stet release riskbands.stet --lib c -o hosts/go/lib
cd hosts/go
go run ./cmd/signups
```
That small job bands made-up sign-ups by how long they waited:
```text
  band                  wait  sign-ups  abandoned  gap (bp)  chi-square  next month
     0               unknown      3000      15.0%         -           -        2962
     1            up to 30 s     35678       5.6%         -           -       22454
     2   over 30, up to 60 s     31971      11.1%       545       663.8       30703
     3   over 60, up to 90 s     14475      20.0%       892       663.9       18137
     4  over 90, up to 135 s      8778      31.1%      1112       368.3       13262
     5            over 135 s      6098      47.0%      1585       385.1       12482

Trend: rising
Drift: 0.134
The column now begins [2 1 5 1 1 1 1 1]
```
The gap, in basis points, and the chi-square compare a band with the one before it. In the same folder, `go test ./...` runs the Go tests.

## Use it from Go
Build it as above, and point your module at hosts/go:
```sh
go mod edit -require riskbands@v0.0.0 -replace riskbands=PATH/TO/hosts/go
```
```go
package main

import (
	"fmt"
	"log"
	"math"

	"riskbands"
)

func main() {
	waits := []float64{60, 5, math.NaN(), 120, 5, 30, 90}
	abandoned := []bool{false, false, true, true, false, true, true}

	banding, err := riskbands.FitAndRecode(waits, abandoned, riskbands.Limits{MinRows: 2})
	if err != nil {
		log.Fatal(err)
	}
	fmt.Println(banding.Cuts, banding.Trend) // [5 60] rising
	fmt.Println(waits)                       // [2 1 0 3 1 2 3]

	later := []float64{4, 45, 70, 200, math.NaN()}
	drift, err := riskbands.MeasureDrift(later, banding)
	if err != nil {
		log.Fatal(err)
	}
	fmt.Printf("%.2f\n", drift.Index) // 0.12

	if err := riskbands.Recode(later, banding.Cuts); err != nil {
		log.Fatal(err)
	}
	fmt.Println(later) // [1 2 3 3 0]
}
```
A missing value is a NaN, and goes in band 0. Ordinary bands count up from 1, and each includes its upper cut point. `Fit` finds the bands without touching the column. A `Banding` is plain data, which you can store, as with `json.Marshal`. Measure drift before you recode, since the library can't tell band numbers from values.

Reading a stored banding fails if a cut point, a band, or a band's rows or events is null. The whole list of cuts or of bands may be null, which is how an empty one is stored. A band that leaves out `Rows` or `Events` is read with 0 for it, since some tools leave out zeros. A record of your own may embed a `Banding` or a `Drift`. But give a single `Band` or `BandDrift` a named field, since Go would read nothing else of a record that embeds one.

| Limit | What it sets | If it's left out |
|-|-|-|
| `MinRows` | The fewest rows in an ordinary band | It's required |
| `MaxRows` | The most rows in an ordinary band | No limit |
| `MaxBands` | The most ordinary bands | 5 |
| `FineGroups` | The most fine groups | 100 |
| `Trend` | `Rising` or `Falling` | Whichever fits better |
| `MinEvents` | The fewest rows of each outcome, true and false, in an ordinary band | No limit |
| `MinGap` | The least difference between neighbors' rates, in basis points, so 250 is 2.5 percentage points. It's at most 10,000 | No limit |
| `MinChiSquare` | The least chi-square between neighbors | No limit |
| `CutStep` | The whole number that each cut point is a multiple of, in the column's own units. It's at most 1,000,000,000 | Cut points aren't rounded |
| `MaxMemory` | The most bytes that the fit holds at a time, beside your column and outcomes | 2 GiB plus 32 bytes a row |

**Set `MinChiSquare` to 9 and `MinEvents` to 5, or noise will earn bands.** The textbook 4 doesn't mean 95% confidence here, since a fit picks the best of many cuts. In trials, 4 still split up to nearly half of the months in which waiting made no difference. For bands of n1 and n2 rows with e1 and e2 events, let N = n1 + n2 and E = e1 + e2. The chi-square is N × (e1×n2 − e2×n1)² / (n1 × n2 × E × (N − E)), or zero if the rates are equal.

`MinEvents` matters when outcomes are rare, since two or three events that happen to fall in one small band can reach a chi-square of 9. **Even with both, noise still passes in 5% to 11% of months,** and more often if bands may be small and the groups are fine. These are the shares that were split, of 5,000 made-up months of 20,000 rows in which waiting made no difference:

| Abandoned | `MinRows` | `FineGroups` | `MinChiSquare` 9 | With `MinEvents` 5 too |
|-|-|-|-|-|
| 0.2% | 20 | 1,000 | 25% | 9% |
| 0.2% | 20 | 100 | 9% | 7% |
| 0.2% | 1,000 | 100 | 6% | 6% |
| 2% | 20 | 1,000 | 13% | 11% |
| 15% | 20 | 1,000 | 11% | 11% |
| 15% | 1,000 | 100 | 5% | 5% |

A few hundred months may differ from these by about three points.

Meeting `MinEvents`, `MinGap` or `MinChiSquare` exactly is enough, and rounding never decides it. A fit finds the best bands that meet all the limits together, so it may cut where a fit without them doesn't. If no split qualifies, you get one band with no trend. But no limit gives way to another, so if `MaxRows` forces a split and none qualifies, the error is `ErrNoBandsFit`. If the rows that have a value hold fewer than `MinEvents` of either outcome, it's `ErrTooFewEvents`. Differing lengths, invalid limits and too few rows are reported first.

**For cut points that a team can say aloud,** set `CutStep`. Each cut point is then the highest value of the band below it, rounded up to a multiple of the step. With a step of 15, 21.679 gives 30, 30 stays as it is, and -12.5 gives 0. The fit only weighs such cut points, so the counts and all the other limits hold at them, and the bands may differ from those of a fit without a step. Values that round to the same multiple always share a band. The banding is stored and used like any other.

With a `CutStep`, no cut point is infinite, or further than 10^15 from zero. Values out there are still ordinary ones, and go in the first or last ordinary band. Those that round up to less than -10^15 never get a band of their own, since it would have no cut point to end at.

**To defend a cut,** call `MeasureEvidence(banding)`, which also works for a stored banding. It returns a `Gap`, in basis points, and a `ChiSquare` for each cut point. They're rounded, but never below a limit that the two bands meet. It returns `ErrInvalidCounts` if the bands don't match the cut points in number, an ordinary band is empty, a count is negative, or a band has more events than rows.

**A tight `MaxRows` can be refused although some bands would meet it.** Bands only end where fine groups do, and a fit doesn't try finer groups before it returns `ErrNoBandsFit`. For example, 3,000 distinct values make 100 groups of 30 rows, which can't be merged into three bands of 990 to 1,010. Raise `FineGroups`, here to 300, or else loosen `MaxRows` or `MaxBands`. More groups won't help if one value alone has more than `MaxRows` rows. Nor will they if the values that round to one multiple of `CutStep` do, so then lower the step.

**A fit that needs more than `MaxMemory` stops** with `ErrMemoryLimit`, which `errors.Is` also matches to `ErrStopped`. Your column is as it was, and the memory is given back, though glibc may keep up to 64 MiB a thread for later use. Lower `FineGroups` or `MaxBands`, or raise `MaxMemory`. For any column, it's enough to allow 24 × rows + 100 × `FineGroups`² × `MaxBands` + 1,000,000 bytes, which by default is 24 a row and 6 MB. A fit never settles for coarser bands to save memory. The limit is for one fit, so fits that run at once may each take that much. It's set by the Go package, and the Stet calls have no such limit.

## How it works
The values are first split into fine groups (groups.stet). The *even share* is the number of rows that have a value, divided by `FineGroups` and rounded up. A value with more than twice that many rows, such as no wait at all, is *common*, and has a group of its own. The other values are spread evenly over the remaining groups. Their share is their own number of rows, divided by `FineGroups` less two for each common value, and rounded up.

With a `CutStep`, the groups are formed in the same way from the rounded values (rounding.stet). Those over 10^15 count as one value, and those under -10^15 count as the lowest of the others.

Dynamic programming merges neighbors into the bands that predict the outcomes with the least squared error, within the limits (search.stet). Errors are compared exactly, so rounding never settles a tie (squared_error.stet), and so are gaps and chi-squares (contrast.stet). Drift is the population stability index over all the bands, which compares only how the rows are spread, and not their outcomes (stability.stet). riskbands.stet has the calls and their claims, and proofs/ has the lemmas.

On one core, ten million rows take about 0.3 s to fit, and a hundred million take 4 s to fit and recode. A fit uses about 16 bytes a row beside the column, and reserves up to 24, which is what `MaxMemory` counts. With a `CutStep`, it takes about the same time and memory. Merging comes on top of that, and grows with the square of `FineGroups`: it takes a few milliseconds by default, about 2.5 s and up to 1.1 GB for 1,000 groups and 20 bands, and 3 to 6 GB for 5,000 groups and 5 bands. That last is over the default limit. Time and memory also grow with the number of bands.

**A large `MaxBands` costs little if the best bands are few.** If it's over 7, a fit first works out how low each trend's error could go with any number of bands, and stops when it gets there (floor.stet). It then costs about what it would with `MaxBands` set to the number that it finds, for either trend and with any limits on noise. Up to 7, it takes at most a few times as long as the default. Three kinds of column still cost more:
- One whose best bands would be many with no limit on their number. A smooth slope over 1,000 groups has use for hundreds, which gets `ErrMemoryLimit` by default, so set `MaxBands` to what you could use. That also goes for a fit in which a few bands only win because `MaxBands` holds back the other trend.
- With `MinChiSquare`, one whose rate has a long level stretch, and whose best bands number more than about six. With 1,000 groups, each further band may add 4 s, where the first five can take about a second in all.
- One in which many bands tie with the best few, or come within about 10^-19 per row and band of their squared error. It costs what the many would. Splitting a flat stretch doesn't count, though under `MaxRows` it may cost as much as twice the bands.

With the default `FineGroups` and `MaxBands`, the three limits on noise add a few milliseconds at most. With 1,000 groups and 5 bands, merging takes about 0.3 s without them, and up to 0.4 s with `MinEvents` and `MinGap`. `MinChiSquare` makes the time grow with up to the cube of `FineGroups`. It's slowest if the rate has a long level stretch, where each band may add 4 s. These are for 1,000 groups, one to ten million rows and `MinChiSquare` 9:

| The rate | 5 bands | 20 bands |
|-|-|-|
| Keeps rising, or keeps falling | 0.8 s | 4 s |
| Rises and then falls | 2.5 s | 17 s |
| Climbs for three tenths of the rows, and then stays level | 1 s | 15 to 25 s, or up to 40 s if chance makes it uneven |
| Levels off after a tenth of the rows or less | Up to 12 s | Up to 80 s |
| Memory, for any of those | Up to 350 MB | Up to 1 GB |

Lowering `FineGroups` is what helps most. At the default, each of these takes under half a second.

## What's proved
These hold for every input to the Stet library. The Go package that passes your limits in and copies the answers out is only tested.

The bands:
- Equal values share a band, and a larger value is never in a lower one. Band 0 has all the missing values, and nothing else.
- Each band's reported counts are those of the rows that get its number, and the rows add up to the column's length.
- `FitAndRecode` gives just what `Fit` does, and recodes by the cut points that it returns. A refused call leaves the column as it was.
- Recoding allocates no memory, so it can't run out halfway through a column.

The limits and the trend, none of which apply to band 0:
- Every band meets `MinRows`, `MaxRows` and `MinEvents`, and there are no more than `MaxBands`. Every two neighbors meet `MinGap` and `MinChiSquare`, compared exactly.
- Outcome rates, compared exactly, never go against the reported trend, or against the one that you asked for. A fit reports no trend if all the rates are equal, and only then.
- Neighboring bands only have the same rate if they'd be over `MaxRows` as one, and never if `MinGap` or `MinChiSquare` is set.
- Without a `CutStep`, every cut point is a value from the column. With one, it's exactly a whole multiple of the step, at most 10^15 from zero, and is the highest value of the band below it, rounded up.
- No other merging of the fine groups that meets the limits and keeps to a trend has a lower squared error, compared exactly. A tie goes to the fewer bands, and then to a rising trend over a falling one.
- A fit is refused for the reason that it gives. `ErrNoBandsFit` means that no merging of the fine groups meets the limits. You never get it if all the values would meet them as one band.

The fine groups, where "values" are the rounded ones if there's a `CutStep`:
- There are at most `FineGroups` groups. If there are no more distinct values than that, each has its own group, so no other cut points among the values are better.
- A common value has a group of its own. A group of several different values has at most twice the other values' share of rows. "How it works" defines both terms.

Drift and evidence:
- Drift counts each later row once, in the band that recoding would give it. Each band's contribution comes from its own share of the rows, then and now, and the index is their sum. It's exactly zero if no share has changed.
- `MeasureEvidence` refuses the counts listed under "To defend a cut", and no others. Each cut point's figures come from its own two bands, but their values are only tested.

The library's own code has no overflow, bad index or integer division by zero.

Where the proofs stop:
- The bands are only the best among the fine groups. A cut inside a group could be better, or could meet limits that were refused. A group holds different values if there are more of those than `FineGroups`, or if a `CutStep` rounds them alike.
- Apart from recoding's use of memory, they say nothing about time or memory, or about a call that runs out of memory.
- They rely on the claims of Stet's own libraries, such as those of its sort and its big integers, and some of those are assumed.

## What's only tested
- The formula for a band's contribution to drift: that it's the population stability index's, that it's finite and never negative, and that a change in spread makes the index positive. A share under 0.0001 counts as 0.0001, so a change among only such bands leaves the index at zero.
- That the evidence's figures are close to the exact ones, and never below a limit that's met. The fractions behind them are proved to reach just the limits that are met, but rounding those to floats isn't proved.
- That a fit with no `CutStep` and none of the three limits on noise picks the same among exactly tied bandings as it did before they were added, that stopping at the floor doesn't change that pick, and that limits on noise which the answer already meets don't change it.
- Which reason `Recode` and `MeasureDrift` give for a refusal.
- That the order of the rows makes no difference, and that a cut point of zero is never -0.
- How often noise passes. The times and sizes under "How it works" were measured by hand.
- Just where the fine groups end, within the sizes that are proved.
- That a large `MaxBands` costs little time if the best bands are few, and that the limits on noise add under a tenth of a second by default.
- That the formula for `MaxMemory` gives enough.
- That a fit keeps to `MaxMemory`, gives the same answer under any limit that's enough, and otherwise leaves the column as it was and gives its memory back. Telling that stop from the system's refusal of memory has only been tried by hand.
- All the Go code, including calls from many goroutines at once and a column of ten million rows.

As a check on the claims themselves, tests/best.tests also compares fits of up to 1,000 rows with trying every set of cut points.

## What's checked at run time
A call stops with `ErrStopped` if a column to be recoded shares memory with another argument. Each allocation of a fit is checked against `MaxMemory`. Each figure of the evidence is checked to be finite.
