// A MaxBands that the best bands don't reach should cost little.

package riskbands

import (
	"fmt"
	"math"
	"math/rand/v2"
	"slices"
	"testing"
	"time"
)

// expectSpareBandsAreCheap fits with no limit on the bands, and with room for just those that were
// found, or the default if that's more. The two have to agree, and take a similar time.
func expectSpareBandsAreCheap(t *testing.T, column []float64, outcomes []bool, limits Limits) {
	t.Helper()
	timedFit := func(maxBands int) (Banding, time.Duration, error) {
		limits.MaxBands = maxBands
		start := time.Now()
		banding, err := Fit(column, outcomes, limits)
		return banding, time.Since(start), err
	}

	// A busy machine can slow any one call, so the best of a few tries counts.
	slowdown := math.Inf(1)
	for range 5 {
		unlimited, unlimitedTime, unlimitedErr := timedFit(math.MaxInt)
		limited, limitedTime, limitedErr := timedFit(max(len(unlimited.Bands)-1, 5))
		expectEqual(t, unlimited, limited)
		expectError(t, unlimitedErr, limitedErr)
		if slowdown = min(slowdown, float64(unlimitedTime)/float64(limitedTime)); slowdown < 10 {
			return
		}
	}
	t.Errorf("with %+v, lifting MaxBands gives the same answer %.0f times as slowly", limits, slowdown)
}

func TestUnlimitedBandsAreCheapIfMinRowsOnlyAllowsFive(t *testing.T) {
	column, outcomes := staircase(10_000)
	expectSpareBandsAreCheap(t, column, outcomes, Limits{MinRows: 1_900, FineGroups: 1_500})
}

// The data may be what keeps the bands few, or any of the limits, or no bands may fit at all.
func TestUnlimitedBandsAreCheapWheneverFewAreFound(t *testing.T) {
	const groups, rowsEach = 200, 20
	const rows = groups * rowsEach
	for seed := range uint64(40) {
		t.Run(fmt.Sprint("seed ", seed), func(t *testing.T) {
			random := rand.New(rand.NewPCG(seed, 0))

			// The rate has a few levels, in any order. Each group has its level exactly, or by chance.
			levels := random.Perm(rowsEach)[:1+random.IntN(4)]
			isExact := random.IntN(2) == 0
			column, outcomes := make([]float64, rows), make([]bool, rows)
			for row := range rows {
				draw := row % rowsEach
				if !isExact {
					draw = random.IntN(rowsEach)
				}
				column[row] = float64(row / rowsEach)
				outcomes[row] = draw < levels[row*len(levels)/rows]
			}

			limits := Limits{
				MinRows:    []int{1, rows / 50, rows / 5}[random.IntN(3)],
				MaxRows:    []int{0, 0, rows / 2, rows / 4}[random.IntN(4)],
				FineGroups: groups,
				Trend:      []Trend{NoTrend, Rising, Falling}[random.IntN(3)],
			}
			expectSpareBandsAreCheap(t, column, outcomes, limits)
			limits.MinChiSquare = 1 + random.IntN(9)
			expectSpareBandsAreCheap(t, column, outcomes, limits)
		})
	}
}

// A stretch in which the rate slopes has use for many bands, even if the whole column hasn't.
func TestUnlimitedBandsAreCheapEvenIfPartOfTheRateSlopes(t *testing.T) {
	const groups, rowsEach = 300, 400
	const rows = groups * rowsEach
	for seed := range uint64(40) {
		t.Run(fmt.Sprint("seed ", seed), func(t *testing.T) {
			random := rand.New(rand.NewPCG(seed, 1))

			// Each stretch climbs or is flat, and starts lower than the one before it.
			var waits []Band
			stretches, first := 2+random.IntN(2), rowsEach/2
			for stretch := range stretches {
				first -= random.IntN(first + 1)
				rise := (rowsEach/4 + random.IntN(rowsEach/4)) >> stretch
				if stretch > 0 && random.IntN(2) == 0 {
					rise = 0
				}
				for at := range groups / stretches {
					waits = append(waits, Band{rowsEach, first + rise*at*stretches/groups})
				}
			}
			if random.IntN(2) == 0 {
				slices.Reverse(waits)
			}

			column, outcomes := waitsFrom(1, waits).rows()
			limits := Limits{
				MinRows:    []int{1, 1, rows / 50}[random.IntN(3)],
				MaxRows:    []int{0, 0, rows / 2, rows / 4}[random.IntN(4)],
				FineGroups: groups,
				Trend:      []Trend{NoTrend, NoTrend, Rising, Falling}[random.IntN(4)],
			}
			expectSpareBandsAreCheap(t, column, outcomes, limits)
			limits.MinEvents, limits.MinGap, limits.MinChiSquare = random.IntN(6), random.IntN(50), random.IntN(2)
			expectSpareBandsAreCheap(t, column, outcomes, limits)
		})
	}
}

// climbAndDrop has 1,000 waits whose rates climb, until the longest are called back.
func climbAndDrop() []Band {
	waits := slices.Repeat([]Band{{1_000, 20}}, 1_000)
	for wait := range 700 {
		waits[wait].Events = 50 + wait
	}
	return waits
}

// Against the best trend, each further band gains something, for hundreds of bands.
func TestTwoBandsAreFoundWhateverMaxBandsIs(t *testing.T) {
	waits := climbAndDrop()
	for _, want := range []Banding{
		{Cuts{699}, []Band{{}, {700_000, 279_650}, {300_000, 6_000}}, Falling},
		{Cuts{299}, []Band{{}, {300_000, 6_000}, {700_000, 279_650}}, Rising},
	} {
		column, outcomes := waitsFrom(0, waits).rows()
		for _, least := range []int{0, 9} {
			for _, most := range []int{2, 5, 100, 1_000} {
				banding, err := Fit(column, outcomes, Limits{MinRows: 1_000, FineGroups: 1_000, MaxBands: most, MinChiSquare: least})
				if err != nil {
					t.Fatalf("with MaxBands %d and MinChiSquare %d: %v", most, least, err)
				}
				expectEqual(t, banding, want)
			}
			expectSpareBandsAreCheap(t, column, outcomes, Limits{MinRows: 1_000, FineGroups: 1_000, MinChiSquare: least})
		}
		slices.Reverse(waits)
	}
}
