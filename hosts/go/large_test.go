package riskbands

import (
	"fmt"
	"math"
	"math/rand/v2"
	"slices"
	"testing"
	"time"
)

func TestTenMillionRows(t *testing.T) {
	const rows = 10_000_000
	before, outcomes := staircase(rows)
	column := slices.Clone(before)
	banding, err := FitAndRecode(column, outcomes, Limits{MinRows: rows / 20, MaxBands: 4})
	if err != nil {
		t.Fatal(err)
	}

	// The fit finds the steps that were planted.
	var rounded []float64
	for _, cut := range banding.Cuts {
		rounded = append(rounded, math.Round(cut*1000))
	}
	expectEqual(t, rounded, []float64{200, 500, 900})

	recount := make([]Band, len(banding.Bands))
	for row, value := range before {
		number := MissingBand
		if !math.IsNaN(value) {
			below, _ := slices.BinarySearch(banding.Cuts, value)
			number = below + 1
		}
		if column[row] != float64(number) {
			t.Fatalf("row %d, which was %v, became %v and not %d", row, value, column[row], number)
		}
		recount[number].Rows++
		if outcomes[row] {
			recount[number].Events++
		}
	}
	expectEqual(t, banding.Bands, recount)

	drift, err := MeasureDrift(before, banding)
	expectError(t, err, nil)
	expectEqual(t, drift.Index, 0)
}

func TestTenMillionRowsWithAStepTakeNoMoreMemory(t *testing.T) {
	const rows = 10_000_000
	column, outcomes := staircase(rows)
	for row := range column {
		column[row] *= 1_000
	}
	before := slices.Clone(column)
	limits := Limits{MinRows: rows / 20, MaxBands: 4, CutStep: 20, MaxMemory: 24 * rows}
	banding, err := FitAndRecode(column, outcomes, limits)
	expectError(t, err, nil)
	expectEqual(t, banding.Cuts, Cuts{200, 500, 900})

	drift, err := MeasureDrift(before, banding)
	expectError(t, err, nil)
	expectEqual(t, drift.Index, 0)
}

// expectSpareBandsAreCheap fits with no limit on the bands, and with room for just those that were
// found, or the default if that's more. The two have to agree, and take a similar time.
func expectSpareBandsAreCheap(t *testing.T, column []float64, outcomes []bool, limits Limits) {
	t.Helper()
	timedFit := func(maxBands int) (Banding, time.Duration, error) {
		limits.MaxBands = maxBands
		start := time.Now()
		banding, err := Fit(column, outcomes, limits)
		return banding, time.Since(start), err
	}

	// A busy machine can slow any one call, so the best of a few tries counts.
	slowdown := math.Inf(1)
	for range 5 {
		unlimited, unlimitedTime, unlimitedErr := timedFit(math.MaxInt)
		limited, limitedTime, limitedErr := timedFit(max(len(unlimited.Bands)-1, 5))
		expectEqual(t, unlimited, limited)
		expectError(t, unlimitedErr, limitedErr)
		if slowdown = min(slowdown, float64(unlimitedTime)/float64(limitedTime)); slowdown < 10 {
			return
		}
	}
	t.Errorf("with %+v, lifting MaxBands gives the same answer %.0f times as slowly", limits, slowdown)
}

func TestUnlimitedBandsAreCheapIfMinRowsOnlyAllowsFive(t *testing.T) {
	column, outcomes := staircase(10_000)
	expectSpareBandsAreCheap(t, column, outcomes, Limits{MinRows: 1_900, FineGroups: 1_500})
}

// The data may be what keeps the bands few, or any of the limits, or no bands may fit at all.
func TestUnlimitedBandsAreCheapWheneverFewAreFound(t *testing.T) {
	const groups, rowsEach = 200, 20
	const rows = groups * rowsEach
	for seed := range uint64(40) {
		t.Run(fmt.Sprint("seed ", seed), func(t *testing.T) {
			random := rand.New(rand.NewPCG(seed, 0))

			// The rate has a few levels, in any order. Each group has its level exactly, or by chance.
			levels := random.Perm(rowsEach)[:1+random.IntN(4)]
			isExact := random.IntN(2) == 0
			column, outcomes := make([]float64, rows), make([]bool, rows)
			for row := range rows {
				draw := row % rowsEach
				if !isExact {
					draw = random.IntN(rowsEach)
				}
				column[row] = float64(row / rowsEach)
				outcomes[row] = draw < levels[row*len(levels)/rows]
			}

			limits := Limits{
				MinRows:    []int{1, rows / 50, rows / 5}[random.IntN(3)],
				MaxRows:    []int{0, 0, rows / 2, rows / 4}[random.IntN(4)],
				FineGroups: groups,
				Trend:      []Trend{NoTrend, Rising, Falling}[random.IntN(3)],
			}
			expectSpareBandsAreCheap(t, column, outcomes, limits)
			limits.MinChiSquare = 1 + random.IntN(9)
			expectSpareBandsAreCheap(t, column, outcomes, limits)
		})
	}
}

// A stretch in which the rate slopes has use for many bands, even if the whole column hasn't.
func TestUnlimitedBandsAreCheapEvenIfPartOfTheRateSlopes(t *testing.T) {
	const groups, rowsEach = 300, 400
	const rows = groups * rowsEach
	for seed := range uint64(40) {
		t.Run(fmt.Sprint("seed ", seed), func(t *testing.T) {
			random := rand.New(rand.NewPCG(seed, 1))

			// Each stretch climbs or is flat, and starts lower than the one before it.
			var waits []Band
			stretches, first := 2+random.IntN(2), rowsEach/2
			for stretch := range stretches {
				first -= random.IntN(first + 1)
				rise := (rowsEach/4 + random.IntN(rowsEach/4)) >> stretch
				if stretch > 0 && random.IntN(2) == 0 {
					rise = 0
				}
				for at := range groups / stretches {
					waits = append(waits, Band{rowsEach, first + rise*at*stretches/groups})
				}
			}
			if random.IntN(2) == 0 {
				slices.Reverse(waits)
			}

			column, outcomes := waitsFrom(1, waits).rows()
			limits := Limits{
				MinRows:    []int{1, 1, rows / 50}[random.IntN(3)],
				MaxRows:    []int{0, 0, rows / 2, rows / 4}[random.IntN(4)],
				FineGroups: groups,
				Trend:      []Trend{NoTrend, NoTrend, Rising, Falling}[random.IntN(4)],
			}
			expectSpareBandsAreCheap(t, column, outcomes, limits)
			limits.MinEvents, limits.MinGap, limits.MinChiSquare = random.IntN(6), random.IntN(50), random.IntN(2)
			expectSpareBandsAreCheap(t, column, outcomes, limits)
		})
	}
}

// climbAndDrop has 1,000 waits whose rates climb, until the longest are called back.
func climbAndDrop() []Band {
	waits := slices.Repeat([]Band{{1_000, 20}}, 1_000)
	for wait := range 700 {
		waits[wait].Events = 50 + wait
	}
	return waits
}

// Against the best trend, each further band gains something, for hundreds of bands.
func TestTwoBandsAreFoundWhateverMaxBandsIs(t *testing.T) {
	waits := climbAndDrop()
	for _, want := range []Banding{
		{Cuts{699}, []Band{{}, {700_000, 279_650}, {300_000, 6_000}}, Falling},
		{Cuts{299}, []Band{{}, {300_000, 6_000}, {700_000, 279_650}}, Rising},
	} {
		column, outcomes := waitsFrom(0, waits).rows()
		for _, least := range []int{0, 9} {
			for _, most := range []int{2, 5, 100, 1_000} {
				banding, err := Fit(column, outcomes, Limits{MinRows: 1_000, FineGroups: 1_000, MaxBands: most, MinChiSquare: least})
				if err != nil {
					t.Fatalf("with MaxBands %d and MinChiSquare %d: %v", most, least, err)
				}
				expectEqual(t, banding, want)
			}
			expectSpareBandsAreCheap(t, column, outcomes, Limits{MinRows: 1_000, FineGroups: 1_000, MinChiSquare: least})
		}
		slices.Reverse(waits)
	}
}

func TestTheTrendThatLosesWithFewBandsMayWinWithMore(t *testing.T) {
	waits := waitsFrom(1, []Band{{100, 80}, {100, 5}, {100, 10}, {100, 50}, {100, 60}, {100, 70}})
	for _, most := range []int{2, 3} {
		expectEqual(t, waits.fit(t, Limits{MaxBands: most}),
			Banding{Cuts{1}, []Band{{}, {100, 80}, {500, 195}}, Falling})
	}
	expectEqual(t, waits.fit(t, Limits{MaxBands: 1_000}),
		Banding{Cuts{3, 4, 5}, []Band{{}, {300, 95}, {100, 50}, {100, 60}, {100, 70}}, Rising})
}

func TestLimitsOnNoiseAddUnderATenthOfASecond(t *testing.T) {
	column, outcomes := tent(100, 100_000).rows()
	timedFit := func(limits Limits) time.Duration {
		start := time.Now()
		_, err := Fit(column, outcomes, limits)
		expectError(t, err, nil)
		return time.Since(start)
	}

	// A busy machine can slow any one call, so the best of a few tries counts.
	added := time.Hour
	for range 5 {
		strict := timedFit(Limits{MinRows: 1, MinEvents: 5, MinGap: 1, MinChiSquare: 9})
		if added = min(added, strict-timedFit(Limits{MinRows: 1})); added < 100*time.Millisecond {
			return
		}
	}
	t.Errorf("the limits add %v", added)
}

func BenchmarkChiSquare(b *testing.B) {
	column, outcomes := tent(1_000, 100).rows()
	for b.Loop() {
		if _, err := Fit(column, outcomes, Limits{MinRows: 1, FineGroups: 1_000, MinChiSquare: 9}); err != nil {
			b.Fatal(err)
		}
	}
}

// This is the rate that README.md gives 15 to 25 s and 1 GB for, which is too slow for a test.
func BenchmarkLevelingOff(b *testing.B) {
	waits := make([]Band, 1_000)
	for wait := range waits {
		waits[wait] = Band{10_000, 500 + 10*min(wait, 300)}
	}
	column, outcomes := waitsFrom(0, waits).rows()
	want := Cuts{14, 29, 44, 59, 74, 89, 104, 119, 134, 149, 164, 180, 196, 212, 228, 244, 260, 276, 292}
	limits := Limits{MinRows: 100, FineGroups: 1_000, MaxBands: 20, MinChiSquare: 9, MaxMemory: 1e9}
	for b.Loop() {
		banding, err := Fit(column, outcomes, limits)
		if err != nil || !slices.Equal(banding.Cuts, want) || banding.Trend != Rising {
			b.Fatal(banding, err)
		}
	}
}

// In each of these, most plans tie with another, so the search has to compare them exactly.
func BenchmarkTies(b *testing.B) {
	const groups, rowsEach = 400, 400
	for name, events := range map[string]func(group int) int{
		"no events":   func(int) int { return 0 },
		"one rate":    func(int) int { return 133 },
		"ten steps":   func(group int) int { return 7 + group/40*31 },
		"even slope":  func(group int) int { return group },
		"alternating": func(group int) int { return 100 + group%2*33 },
	} {
		b.Run(name, func(b *testing.B) {
			waits := make([]Band, groups)
			for group := range waits {
				waits[group] = Band{rowsEach, events(group)}
			}
			column, outcomes := waitsFrom(0, waits).rows()
			for b.Loop() {
				if _, err := Fit(column, outcomes, Limits{MinRows: 1, MaxBands: 20, FineGroups: groups}); err != nil {
					b.Fatal(err)
				}
			}
		})
	}
}

func BenchmarkFit(b *testing.B) {
	for _, size := range []struct{ rows, groups, bands int }{
		{1_000, 100, 5},
		{10_000_000, 100, 5},
		{100_000, 1_000, 10},
	} {
		b.Run(fmt.Sprintf("%+v", size), func(b *testing.B) {
			column, outcomes := staircase(size.rows)
			limits := Limits{MinRows: size.rows / 100, MaxBands: size.bands, FineGroups: size.groups}
			for b.Loop() {
				if _, err := Fit(column, outcomes, limits); err != nil {
					b.Fatal(err)
				}
			}
		})
	}
}
