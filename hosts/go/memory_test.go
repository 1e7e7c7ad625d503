package riskbands

import "testing"

// slope gives each wait from 0 up to the given number that many rows, of which as many as the wait
// are abandoned. Every band then gains something, so the search keeps the most plans that it can.
func slope(waits int) (column []float64, outcomes []bool) {
	for wait := range waits {
		for row := range waits {
			column = append(column, float64(wait))
			outcomes = append(outcomes, row < wait)
		}
	}
	return column, outcomes
}

func TestAFitThatNeedsGigabytesStopsByDefault(t *testing.T) {
	column, outcomes := slope(1_000)
	_, err := Fit(column, outcomes, Limits{MinRows: 100, FineGroups: 1_000, MaxBands: 50})
	expectError(t, err, ErrStopped)
}

func TestTheDefaultLeavesRoomForTwentyBandsOfAThousandGroups(t *testing.T) {
	column, outcomes := slope(1_000)
	banding, err := Fit(column, outcomes, Limits{MinRows: 100, FineGroups: 1_000, MaxBands: 20})
	expectError(t, err, nil)
	var want Cuts
	for cut := 49.0; cut <= 949; cut += 50 {
		want = append(want, cut)
	}
	expectEqual(t, banding.Cuts, want)
}
