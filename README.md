# riskbands

This library turns a numeric column into a few bands whose outcome rates steadily rise or fall, so that a team can explain, say, how waiting time relates to abandoned sign-ups. It splits the values into *fine groups*, merges those into the bands that best predict the outcomes, and overwrites the column with band numbers. It also measures how far later data has drifted. It's written in Stet, for a Go program to call.

## Band a column
You need Stet, Go 1.24 or later, and a C compiler for cgo. From this folder, build the library and start a job that uses it:
```sh
stet release riskbands.stet --lib c -o hosts/go/lib
mkdir -p tmp/job && cd tmp/job
go mod init job
go mod edit -require riskbands@v0.0.0 -replace riskbands=../../hosts/go
```
Save this there as main.go:
```go
package main

import (
	"fmt"
	"log"
	"math"

	"riskbands"
)

func main() {
	waits := []float64{60, 5, math.NaN(), 120, 5, 30, 90}
	abandoned := []bool{false, false, true, true, false, true, true}

	banding, err := riskbands.FitAndRecode(waits, abandoned, riskbands.Limits{MinRows: 2})
	if err != nil {
		log.Fatal(err)
	}
	fmt.Println("cuts:", banding.Cuts, banding.Trend)
	fmt.Println("bands:", waits)

	later := []float64{4, 45, 70, 200, math.NaN()}
	drift, err := riskbands.MeasureDrift(later, banding)
	if err != nil {
		log.Fatal(err)
	}
	fmt.Printf("drift: %.2f\n", drift.Index)

	if err := riskbands.Recode(later, banding.Cuts); err != nil {
		log.Fatal(err)
	}
	fmt.Println("later bands:", later)
}
```
Then `go run .` prints:
```text
cuts: [5 60] rising
bands: [2 1 0 3 1 2 3]
drift: 0.12
later bands: [1 2 3 3 0]
```
A missing value is a NaN, and goes in band 0. Ordinary bands count up from 1, and each includes its upper cut point. `Fit` finds the bands without touching the column. For a fuller job, run `go run ./cmd/signups` in hosts/go.

| Limit | What it sets | If it's left out |
|-|-|-|
| `MinRows` | The fewest rows in an ordinary band | It's required |
| `MaxRows` | The most rows in an ordinary band | No limit |
| `MaxBands` | The most ordinary bands | 5 |
| `FineGroups` | The most fine groups | 100 |
| `Trend` | `Rising` or `Falling` | Whichever fits better |
| `MinEvents` | The fewest rows of each outcome in an ordinary band | No limit |
| `MinGap` | The least difference between neighbors' rates, in basis points, up to 10,000. So 250 is 2.5 percentage points | No limit |
| `MinChiSquare` | The least chi-square between neighbors | No limit |
| `CutStep` | The whole number that each cut point is a multiple of, up to 1,000,000,000 | No rounding |
| `MaxMemory` | The most bytes that the fit holds at a time, beside your column and outcomes | 2 GiB plus 32 bytes a row |

**On real data, set `MinChiSquare` to 9 and `MinEvents` to 5,** or noise will earn bands. Read the [cautions](#cautions) too.

## What's proved
These hold for every input to the Stet library.

- Equal values share a band, and a larger value is never in a lower one. Band 0 has all the missing values, and nothing else.
- Each band's counts are those of the rows that get its number, and the rows add up to the column's length.
- Every ordinary band meets `MinRows`, `MaxRows` and `MinEvents`, and there are no more than `MaxBands`. Every two neighbors meet `MinGap` and `MinChiSquare`, compared exactly.
- The ordinary bands' rates never go against the reported trend, or the one that you asked for. A fit reports no trend if they're all equal, and only then. Neighbors only have the same rate if they'd be over `MaxRows` as one, and never if `MinGap` or `MinChiSquare` is set.
- No other merging of the fine groups that meets the limits and keeps to a trend has a lower squared error, compared exactly. A tie goes to the fewer bands, and then to a rising trend.
- Without a `CutStep`, every cut point is a value from the column. With one, it's the highest value of the band below, rounded up to an exact multiple, and is at most 10^15 from zero.
- There are at most `FineGroups` groups. If there are no more distinct values than that, each has its own, so no other cut points among the values are better. A common value has its own group, and a group of several values has at most twice the other values' share, as [How it works](#how-it-works) defines them. With a `CutStep`, all this goes for the rounded values.
- A fit is refused for the reason that it gives. `ErrNoBandsFit` means that no merging of the fine groups meets the limits, so you never get it if one band would.
- `FitAndRecode` gives just what `Fit` does, and recodes by those cut points. A refused call leaves the column as it was, and recoding allocates no memory, so it can't run out halfway.
- Drift counts each later row once, in the band that recoding would give it. Each band's contribution comes from its own share of the rows, then and now, and the index is their sum. It's exactly zero if no share has changed.
- `MeasureEvidence` refuses the counts that are listed [below](#defending-a-cut), and no others. Each cut point's figures come from its own two bands.
- The library's own code has no overflow, bad index or integer division by zero.

The bands are only the best among the fine groups, so a cut inside a group could be better. Apart from recoding's use of memory, the proofs say nothing about time or memory, or about a call that runs out of it. They rely on the claims of Stet's own libraries, such as its sort and its big integers, and some of those are assumed.

## What's only tested
- All the Go code is only tested, including storing, calls from many goroutines at once, and which reason `Recode` and `MeasureDrift` give for a refusal.
- A band's contribution to drift follows the population stability index, is finite and is never negative, and a change in spread makes the index positive. A share under 0.0001 counts as 0.0001, so a change among only such bands leaves the index at zero.
- The evidence's figures are close to the exact ones, and never below a limit that's met.
- The pick among exactly tied bandings is always the same. Neither the order of the rows, nor stopping the search early, nor a limit on noise that the answer already meets changes it.
- The fine groups end where they should, within the sizes that are proved, and a cut point of zero is never -0.
- A fit keeps to `MaxMemory`, gives the same answer under any limit that's enough, and otherwise leaves the column as it was and gives its memory back. The formula for `MaxMemory` gives enough.
- A large `MaxBands` costs little if the best bands are few, the limits on noise add under a tenth of a second by default, and noise passes about as often as the table below says.

As a check on the claims themselves, tests/best.tests compares fits of up to 1,000 rows with trying every set of cut points. `stet prove` checks the proofs, and `stet test --scripts` runs the Stet tests, the Go tests and the example above. The other costs below were measured by hand, and telling a stop at `MaxMemory` from the system's refusal of memory was only tried by hand.

Three things are checked at run time. Each allocation of a fit has to be within `MaxMemory`, each figure of the evidence has to be finite, and a column that's to be recoded mustn't share memory with another argument. Otherwise the call stops with `ErrStopped`.

## Cautions
- A code such as -1 for a timeout is an ordinary value, and can hide the whole trend. Make it missing first.
- A U-shaped rate is reported as rising or falling, with no warning.
- A risky tail that's smaller than a fine group is blurred. Raise `FineGroups` to see it.
- Recoding twice, or with the empty cuts of a refused fit, overwrites the column with no error. The library can't tell band numbers from values, so also measure drift before you recode.
- With one band, drift only sees the share of missing values.
- A `FineGroups` near the number of rows can take minutes to be refused, and a call can't be canceled.

## Choosing the limits
A fit finds the best bands that meet all the limits together, so a new limit may move a cut. Meeting a limit exactly is enough. If no split qualifies, you get one band with no trend, or `ErrNoBandsFit` if `MaxRows` forces a split. If the rows that have a value hold fewer than `MinEvents` of either outcome, the error is `ErrTooFewEvents`. Differing lengths, invalid limits and too few rows are reported before either.

### Noise
Without `MinGap` or `MinChiSquare`, any difference in rate may earn a band. The textbook chi-square of 4 doesn't mean 95% confidence here, since a fit picks the best of many cuts, and in trials it split up to nearly half of the months that were pure noise. When outcomes are rare, two or three events in a small band can reach even 9, which is why `MinEvents` helps. **With both, noise still passes in 5% to 11% of months.** These are the shares that were split, of 5,000 made-up months of 20,000 rows in which waiting made no difference. A few hundred months may differ from them by about three points.

| Abandoned | `MinRows` | `FineGroups` | `MinChiSquare` 9 | With `MinEvents` 5 too |
|-|-|-|-|-|
| 0.2% | 20 | 1,000 | 25% | 9% |
| 0.2% | 20 | 100 | 9% | 7% |
| 0.2% | 1,000 | 100 | 6% | 6% |
| 2% | 20 | 1,000 | 13% | 11% |
| 15% | 20 | 1,000 | 11% | 11% |
| 15% | 1,000 | 100 | 5% | 5% |

### Round cut points
`CutStep` gives cut points that a team can say aloud. With a step of 15, 21.679 gives 30, 30 stays as it is, and -12.5 gives 0. The values are rounded up before they're grouped, so the counts and all the limits hold at the round cut points, and values that round alike always share a band. Those that round up to over 10^15 count as one value. Those that round up to under -10^15 count as the lowest of the others, so they never get a band of their own.

### A tight `MaxRows`
Bands only end where fine groups do, so a fit can return `ErrNoBandsFit` although some bands would meet the limits. For example, 3,000 distinct values make 100 groups of 30 rows, which can't be merged into three bands of 990 to 1,010. Raise `FineGroups`, here to 300, or loosen `MaxRows` or `MaxBands`. More groups won't help if one value has more than `MaxRows` rows. If that's a rounded value, lower the step.

## Defending a cut
`MeasureEvidence(banding)` returns a `Gap`, in basis points, and a `ChiSquare` for each cut point. For bands of n1 and n2 rows with e1 and e2 events, let N = n1 + n2 and E = e1 + e2. The chi-square is N × (e1×n2 − e2×n1)² / (n1 × n2 × E × (N − E)), or zero if the rates are equal. The error is `ErrInvalidCounts` if the bands don't match the cut points in number, an ordinary band is empty, a count is negative, or a band has more events than rows.

## Storing a banding
A `Banding` is plain data, which you can store with `json.Marshal` and use again. Reading one fails if a cut point, a band, or a band's rows or events is null, though a whole list may be null if it's empty. A band that leaves out `Rows` or `Events` is read with 0 for it, since some tools leave out zeros.

A record of your own may embed a `Banding` or a `Drift`. But give a single `Band` or `BandDrift` a named field, since Go would read nothing else of a record that embeds one.

## Costs
These times are for one core, and can be twice as long on another day or machine.

Ten million rows take about 0.3 s to fit, and a hundred million take 4 s to fit and recode, with or without a `CutStep`. A fit uses about 16 bytes a row, and reserves up to 24. Merging comes on top of that, and takes a few milliseconds by default. It grows with the number of bands and the square of `FineGroups`, and with `MinChiSquare` its time grows with up to the cube. These figures are for 1,000 groups, and one to ten million rows:

| Limits and rate | 5 bands | 20 bands |
|-|-|-|
| No `MinChiSquare` | 0.3 to 0.4 s | 2.5 s, up to 1.1 GB |
| `MinChiSquare` 9, and the rate keeps rising or keeps falling | 0.8 s | 4 s |
| The same, and it rises and then falls | 2.5 s | 17 s |
| The same, and it levels off after three tenths of the rows | 1 s | 15 to 25 s, or up to 40 s if it's uneven |
| The same, and it levels off after a tenth or less | Up to 12 s | Up to 80 s |
| Memory with `MinChiSquare` | Up to 350 MB | Up to 1 GB |

Lowering `FineGroups` helps most. At the default, each of these takes under half a second. With 5,000 groups, five bands need 3 to 6 GB, which is over the default limit.

**A fit that needs more than `MaxMemory` stops** with `ErrMemoryLimit`, which also matches `ErrStopped`, and never settles for coarser bands. Lower `FineGroups` or `MaxBands`, or raise the limit. For any column, it's enough to allow 24 × rows + 100 × `FineGroups`² × `MaxBands` + 1,000,000 bytes. Fits that run at once may each take that much, and glibc may keep up to 64 MiB a thread afterward. The Go package sets this limit, and the Stet calls have none.

**A large `MaxBands` costs little if the best bands are few.** Over 7, a fit costs about what it would with `MaxBands` set to the number that it finds. Up to 7, it takes at most a few times as long as the default. Three kinds of column cost more:
- The best bands may be many, when nothing limits their number. A smooth slope over 1,000 groups has use for hundreds, which gets `ErrMemoryLimit`, so set `MaxBands` to what you could use. The same goes if a few bands only win because `MaxBands` holds back the other trend.
- With `MinChiSquare`, the rate may have a long level stretch. With 1,000 groups, each band past about six may then add 4 s.
- Many bands may tie with the best few, or come within about 10^-19 per row and band of their squared error, and the fit then costs what the many would. Splitting a flat stretch doesn't count, though under `MaxRows` it may cost as much as twice the bands.

## How it works
groups.stet forms the fine groups. The *even share* is the number of rows that have a value, divided by `FineGroups` and rounded up. A value with more than twice that many rows, such as no wait at all, is *common*, and has a group of its own. The other values are spread evenly over the remaining groups. Their share is their own number of rows, divided by `FineGroups` less two for each common value, and rounded up.

search.stet merges the groups by dynamic programming, into the bands with the least squared error. merging.stet defines what it looks for, shortlist.stet says which plans it keeps, and floor.stet lets it stop early. stability.stet measures drift, which compares only how the rows are spread, and not their outcomes. riskbands.stet has the calls and their claims, and proofs/ has the lemmas.
