package riskbands

import (
	"errors"
	"fmt"
	"math"
	"math/rand/v2"
	"slices"
	"strings"
	"sync"
	"testing"
)

func TestAFitThatNeedsGigabytesStopsByDefault(t *testing.T) {
	column, outcomes := slope(1_000).rows()
	_, err := Fit(column, outcomes, Limits{MinRows: 100, FineGroups: 1_000, MaxBands: 50})
	expectError(t, err, ErrStopped)
	expectError(t, err, ErrMemoryLimit)
}

func TestOnlyTheDefaultMemoryLimitGrowsWithTheRows(t *testing.T) {
	expectEqual(t, Limits{}.memoryFor(0), 2_147_483_648)
	expectEqual(t, Limits{}.memoryFor(1_000_000_000), 34_147_483_648)
	expectEqual(t, Limits{MaxMemory: 1_000}.memoryFor(1_000_000_000), 1_000)
}

func TestTheDefaultLeavesRoomForTwentyBandsOfAThousandGroups(t *testing.T) {
	column, outcomes := slope(1_000).rows()
	banding, err := Fit(column, outcomes, Limits{MinRows: 100, FineGroups: 1_000, MaxBands: 20})
	expectError(t, err, nil)
	var want Cuts
	for cut := 49.0; cut <= 949; cut += 50 {
		want = append(want, cut)
	}
	expectEqual(t, banding.Cuts, want)
}

// mostlyNoWait has 99,550 waits of 0 and 450 others. Those over 200 are abandoned.
func mostlyNoWait() (column []float64, outcomes []bool) {
	column = append(make([]float64, 99_550), slices.Repeat([]float64{200}, 50)...)
	for wait := range 400 {
		column = append(column, float64(wait+1))
	}
	for _, wait := range column {
		outcomes = append(outcomes, wait > 200)
	}
	return column, outcomes
}

func TestAColumnOfMostlyZerosKeepsToTwentyFourBytesARow(t *testing.T) {
	const rows = 8_400_000
	column, outcomes := make([]float64, rows), make([]bool, rows)
	for row := range rows {
		if row%10 == 0 {
			column[row] = float64(row % 997)
		}
		outcomes[row] = row%7 == 0
	}
	for _, most := range []int{0, 24*rows + 8_400_000} {
		banding, err := Fit(column, outcomes, Limits{MinRows: 500, MaxMemory: most})
		expectError(t, err, nil)
		expectEqual(t, banding.Cuts, Cuts{152, 833, 935, 986})
	}
}

// expectEnoughMemory fits within the MaxMemory that README.md says is enough.
func expectEnoughMemory(t *testing.T, column []float64, outcomes []bool, limits Limits) {
	t.Helper()
	limits.MaxMemory = 24*len(column) + 100*limits.FineGroups*limits.FineGroups*limits.MaxBands + 1_000_000
	if _, err := Fit(column, outcomes, limits); err != nil {
		t.Errorf("with %d rows and %+v: %v", len(column), limits, err)
	}
}

// What a sort takes depends on the values, and a list that grows has most to spare just past a
// power of two.
func TestTheMemoryInTheReadmeIsEnoughForAnyColumn(t *testing.T) {
	t.Parallel()
	random := rand.New(rand.NewPCG(17, 18))
	draws := []func() float64{
		random.Float64,
		func() float64 { return 0 },
		func() float64 { return float64(random.IntN(1_000)) },
		func() float64 { return 1e9 + 100*random.NormFloat64() },
		func() float64 { return math.Float64frombits(random.Uint64()) },
		func() float64 { return math.Float64frombits(random.Uint64() >> random.IntN(64)) },
	}
	for range 100 {
		rows := 1<<[]int{random.IntN(20), 20}[random.IntN(2)] + random.IntN(2_000)
		usual, unusual := draws[random.IntN(len(draws))], draws[random.IntN(len(draws))]
		oneIn := 1 << random.IntN(12)
		column, outcomes := make([]float64, rows), make([]bool, rows)
		for row := range column {
			column[row], outcomes[row] = usual(), random.IntN(2) == 0
			if random.IntN(oneIn) == 0 {
				column[row] = unusual()
			}
		}
		expectEnoughMemory(t, column, outcomes, Limits{MinRows: 1, FineGroups: 20, MaxBands: 5, CutStep: random.IntN(2)})
	}
}

func TestTheMemoryInTheReadmeIsEnoughForAnyMerging(t *testing.T) {
	t.Parallel()
	random := rand.New(rand.NewPCG(19, 20))
	for bands := 1; bands <= 36; bands++ {
		groups := 120 + random.IntN(120)
		column, outcomes := slope(groups).rows()
		for least := range 2 {
			expectEnoughMemory(t, column, outcomes, Limits{MinRows: 1, FineGroups: groups, MaxBands: bands, MinChiSquare: least})
		}
	}
}

func TestAFitThatStoppedForMemoryCanBeTriedAgain(t *testing.T) {
	column, outcomes := mostlyNoWait()
	before := slices.Clone(column)
	_, err := FitAndRecode(column, outcomes, Limits{MinRows: 100, MaxMemory: -1})
	expectError(t, err, ErrInvalidLimits)

	_, err = FitAndRecode(column, outcomes, Limits{MinRows: 100, MaxMemory: 1_000})
	expectError(t, err, ErrMemoryLimit)
	expectError(t, err, ErrStopped)
	if !strings.Contains(fmt.Sprint(err), "lower FineGroups or MaxBands, or raise MaxMemory") {
		t.Errorf("the error doesn't say what to do: %v", err)
	}
	if !slices.Equal(column, before) {
		t.Fatal("the column has changed")
	}

	banding, err := FitAndRecode(column, outcomes, Limits{MinRows: 100, MaxMemory: 100_000_000})
	expectError(t, err, nil)
	expectEqual(t, banding, Banding{Cuts: Cuts{200}, Bands: []Band{{}, {99_800, 0}, {200, 200}}, Trend: Rising})
}

func TestNoOtherErrorIsTheOneForMemory(t *testing.T) {
	column, outcomes := waitsFrom(1, []Band{{10, 1}, {10, 5}}).rows()
	_, err := Fit(column, outcomes, Limits{MinRows: 21, MaxMemory: 1})
	expectEqual(t, err, ErrTooFewRows)

	err = Recode(column, column[:1])
	expectError(t, err, ErrStopped)
	expectEqual(t, errors.Is(err, ErrMemoryLimit), false)
}

// The search for the least limit that's enough stops the fit at many points, and last of all where
// it holds the most.
func TestAnyMemoryLimitGivesTheSameAnswerOrChangesNothing(t *testing.T) {
	isSame := func(a, b float64) bool { return math.Float64bits(a) == math.Float64bits(b) }
	random := rand.New(rand.NewPCG(7, 8))
	for turn := range 350 {
		before, outcomes := staircase(10 + random.IntN([]int{20, 5_000}[random.IntN(2)]))
		clear(before[:random.IntN(len(before))])
		limits := Limits{
			MinRows:    1 + random.IntN(5),
			MaxRows:    []int{0, 0, len(before) / 2}[random.IntN(3)],
			MaxBands:   1 + random.IntN(8),
			FineGroups: 1 + random.IntN(60),
			Trend:      []Trend{NoTrend, Rising, Falling}[random.IntN(3)],
			MaxMemory:  math.MaxInt,
		}
		if turn >= 200 {
			limits.MinEvents, limits.MinGap, limits.MinChiSquare = random.IntN(3), random.IntN(500), random.IntN(5)
		}
		if turn >= 300 {
			limits.CutStep = 1 + random.IntN(20)
			for row := range before {
				before[row] *= 500
			}
		}
		recoded := slices.Clone(before)
		want, wantErr := FitAndRecode(recoded, outcomes, limits)
		if wantErr == ErrInvalidLimits || wantErr == ErrTooFewEvents {
			continue
		}

		tooLittle, enough := 0, 1<<22
		for enough-tooLittle > 1 {
			limits.MaxMemory = (tooLittle + enough) / 2
			column := slices.Clone(before)
			banding, err := FitAndRecode(column, outcomes, limits)
			if errors.Is(err, ErrMemoryLimit) {
				tooLittle = limits.MaxMemory
				expectEqual(t, banding, Banding{})
				expectEqual(t, slices.EqualFunc(column, before, isSame), true)
			} else {
				enough = limits.MaxMemory
				expectError(t, err, wantErr)
				expectEqual(t, banding, want)
				expectEqual(t, slices.EqualFunc(column, recoded, isSame), true)
			}
		}
		if tooLittle == 0 || enough == 1<<22 {
			t.Fatalf("with %+v, the least memory for %d rows is %d", limits, len(before), enough)
		}
	}
}

// Together, the fits that succeed hold far more than any one of them may.
func TestEachFitHasItsOwnMemoryLimit(t *testing.T) {
	column, outcomes := slope(100).rows()
	want, err := Fit(column, outcomes, Limits{MinRows: 1})
	expectError(t, err, nil)

	var group sync.WaitGroup
	for caller := range 16 {
		group.Add(1)
		go func() {
			defer group.Done()
			for turn := range 20 {
				if (caller+turn)%2 == 0 {
					_, err := Fit(column, outcomes, Limits{MinRows: 1, MaxMemory: 1_000_000})
					expectError(t, err, ErrMemoryLimit)
				} else {
					banding, err := Fit(column, outcomes, Limits{MinRows: 1, MaxMemory: 5_000_000})
					expectError(t, err, nil)
					expectEqual(t, banding, want)
				}
			}
		}()
	}
	group.Wait()
}
