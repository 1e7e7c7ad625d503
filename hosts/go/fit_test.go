package riskbands

import (
	"slices"
	"sync"
	"testing"
)

func TestFitAndRecode(t *testing.T) {
	column := []float64{60, 5, nan, 120, 5, 30, 90}
	outcomes := []bool{false, false, true, true, false, true, true}
	banding, err := FitAndRecode(column, outcomes, Limits{MinRows: 2})
	expectError(t, err, nil)
	expectEqual(t, banding, Banding{
		Cuts:  []float64{5, 60},
		Bands: []Band{{1, 1}, {2, 0}, {2, 1}, {2, 2}},
		Trend: Rising,
	})
	expectEqual(t, banding.Bands[2].Rate(), 0.5)
	expectEqual(t, column, []float64{2, 1, MissingBand, 3, 1, 2, 3})
}

func TestEachLimitReachesTheLibrary(t *testing.T) {
	column, outcomes := waitsFrom(1, []Band{{10, 10}, {10, 9}, {10, 6}, {10, 4}, {10, 2}, {10, 0}}).rows()
	before := slices.Clone(column)
	for _, each := range []struct {
		limits Limits
		cuts   []float64
		trend  Trend
	}{
		{Limits{MinRows: 1}, []float64{2, 3, 4, 5}, Falling},
		{Limits{MinRows: 1, MaxBands: 6, Trend: Falling}, []float64{1, 2, 3, 4, 5}, Falling},
		{Limits{MinRows: 11}, []float64{2, 4}, Falling},
		{Limits{MinRows: 1, FineGroups: 2}, []float64{3}, Falling},
		{Limits{MinRows: 1, Trend: Rising}, nil, NoTrend},
	} {
		banding, err := Fit(column, outcomes, each.limits)
		expectError(t, err, nil)
		expectEqual(t, banding.Cuts, each.cuts)
		expectEqual(t, banding.Trend, each.trend)
	}
	expectEqual(t, column, before)
}

func TestARequiredTrendIsKeptAgainstTheData(t *testing.T) {
	column, outcomes := waitsFrom(1, []Band{{10, 2}, {10, 1}, {10, 9}}).rows()
	for trend, want := range map[Trend]Banding{
		NoTrend: {Cuts: []float64{2}, Bands: []Band{{}, {20, 3}, {10, 9}}, Trend: Rising},
		Falling: {Bands: []Band{{}, {30, 12}}, Trend: NoTrend},
	} {
		banding, err := Fit(column, outcomes, Limits{MinRows: 1, Trend: trend})
		expectError(t, err, nil)
		expectEqual(t, banding, want)
	}
}

func TestFineGroupsDefaultsToOneHundred(t *testing.T) {
	// Only the first of 200 values is an event, and the first fine group has two of them.
	column, outcomes := make([]float64, 200), make([]bool, 200)
	for row := range column {
		column[row] = float64(row + 1)
	}
	outcomes[0] = true
	banding, err := Fit(column, outcomes, Limits{MinRows: 1})
	expectError(t, err, nil)
	expectEqual(t, banding.Cuts, []float64{2})
}

// Three falling bands, cut at 1 and 3, have exactly the same squared error as the two that win.
func TestATieGoesToFewerBands(t *testing.T) {
	column := []float64{1, 1, 1, 2, 2, 2, 3, 3, 3, 3, 3, 4}
	outcomes := []bool{true, true, false, false, false, false, true, true, true, true, false, false}
	banding, err := Fit(column, outcomes, Limits{MinRows: 1})
	expectError(t, err, nil)
	expectEqual(t, banding, Banding{Cuts: []float64{2}, Bands: []Band{{}, {6, 2}, {6, 4}}, Trend: Rising})
}

func TestTheTrendThatLosesWithFewBandsMayWinWithMore(t *testing.T) {
	waits := waitsFrom(1, []Band{{100, 80}, {100, 5}, {100, 10}, {100, 50}, {100, 60}, {100, 70}})
	for _, most := range []int{2, 3} {
		expectEqual(t, waits.fit(t, Limits{MaxBands: most}),
			Banding{Cuts{1}, []Band{{}, {100, 80}, {500, 195}}, Falling})
	}
	expectEqual(t, waits.fit(t, Limits{MaxBands: 1_000}),
		Banding{Cuts{3, 4, 5}, []Band{{}, {300, 95}, {100, 50}, {100, 60}, {100, 70}}, Rising})
}

func TestRefusedFitChangesNothing(t *testing.T) {
	column, outcomes := waitsFrom(1, []Band{{10, 1}, {10, 5}}).rows()
	before := slices.Clone(column)
	for limits, want := range map[Limits]error{
		{}:                           ErrInvalidLimits,
		{MinRows: 1, MaxRows: -1}:    ErrInvalidLimits,
		{MinRows: 1, MaxBands: -1}:   ErrInvalidLimits,
		{MinRows: 1, FineGroups: -1}: ErrInvalidLimits,
		{MinRows: 1, MaxMemory: -1}:  ErrInvalidLimits,
		{MinRows: 1, Trend: 3}:       ErrInvalidLimits,
		{MinRows: 21}:                ErrTooFewRows,
		{MinRows: 1, MaxRows: 9}:     ErrNoBandsFit,
	} {
		_, err := FitAndRecode(column, outcomes, limits)
		expectError(t, err, want)
	}
	_, err := FitAndRecode(column, nil, Limits{MinRows: 1})
	expectError(t, err, ErrLengthsDiffer)
	_, err = FitAndRecode(nil, nil, Limits{MinRows: 1})
	expectError(t, err, ErrTooFewRows)
	expectEqual(t, column, before)
}

func TestGoroutinesMayCallAtOnce(t *testing.T) {
	column, outcomes := waitsFrom(1, []Band{{10, 1}, {10, 4}, {10, 3}, {10, 8}}).rows()
	var group sync.WaitGroup
	for range 16 {
		group.Add(1)
		go func() {
			defer group.Done()
			for range 200 {
				banding, err := Fit(column, outcomes, Limits{MinRows: 1})
				expectError(t, err, nil)
				expectEqual(t, banding.Bands, []Band{{}, {10, 1}, {20, 7}, {10, 8}})

				// A call that stops mustn't disturb the others.
				own := []float64{1, 2}
				expectError(t, Recode(own, own), ErrStopped)
			}
		}()
	}
	group.Wait()
}
