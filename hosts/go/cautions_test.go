// These answers may surprise a user, so README.md warns of each.

package riskbands

import (
	"fmt"
	"slices"
	"testing"
)

func TestACodeForATimeoutHidesTheTrendUntilItIsMadeMissing(t *testing.T) {
	waits := waitCounts{{-1, 80, 72}, {10, 300, 15}, {30, 300, 45}, {60, 320, 96}}
	expectEqual(t, waits.fit(t, Limits{MinRows: 50}), Banding{Cuts{-1}, []Band{{}, {80, 72}, {920, 156}}, Falling})

	waits[0].wait = nan
	expectEqual(t, waits.fit(t, Limits{MinRows: 50}),
		Banding{Cuts{10, 30}, []Band{{80, 72}, {300, 15}, {300, 45}, {320, 96}}, Rising})
}

func TestOneEventDecidesTheTrendOfAUShapedRate(t *testing.T) {
	limits := Limits{MinRows: 1, MinChiSquare: 9}
	expectEqual(t, waitCounts{{0, 1_000, 400}, {1, 1_000, 50}, {2, 1_000, 401}}.fit(t, limits),
		Banding{Cuts{1}, []Band{{}, {2_000, 450}, {1_000, 401}}, Rising})
	expectEqual(t, waitCounts{{0, 1_000, 401}, {1, 1_000, 50}, {2, 1_000, 400}}.fit(t, limits),
		Banding{Cuts{0}, []Band{{}, {1_000, 401}, {2_000, 450}}, Falling})
}

func TestATailThatIsSmallerThanAFineGroupIsBlurred(t *testing.T) {
	waits := waitsFrom(0, append(slices.Repeat([]Band{{1, 0}}, 99_700), slices.Repeat([]Band{{1, 1}}, 300)...))
	expectEqual(t, waits.fit(t, Limits{MinRows: 100}),
		Banding{Cuts{98_999}, []Band{{}, {99_000, 0}, {1_000, 300}}, Rising})
	expectEqual(t, waits.fit(t, Limits{MinRows: 100, FineGroups: 1_000}),
		Banding{Cuts{99_699}, []Band{{}, {99_700, 0}, {300, 300}}, Rising})
}

func TestRecodingTwiceOverwritesTheBandNumbers(t *testing.T) {
	column, cuts := []float64{0, 5, 30, 70, nan}, Cuts{10, 50}
	expectError(t, Recode(column, cuts), nil)
	expectEqual(t, column, []float64{1, 1, 2, 3, 0})
	expectError(t, Recode(column, cuts), nil)
	expectEqual(t, column, []float64{1, 1, 1, 1, 1})
}

func TestTheEmptyCutsOfARefusedFitOverwriteTheColumn(t *testing.T) {
	column := []float64{5, 70, nan}
	banding, err := Fit(column, []bool{false, true, true}, Limits{MinRows: 3})
	expectError(t, err, ErrTooFewRows)
	expectError(t, Recode(column, banding.Cuts), nil)
	expectEqual(t, column, []float64{1, 1, 0})
}

func TestDriftFromOneBandOnlySeesMissingValues(t *testing.T) {
	banding := waitCounts{{0, 100, 10}, {1, 100, 10}, {2, 100, 10}}.fit(t, Limits{MinRows: 1})
	expectEqual(t, banding, Banding{nil, []Band{{}, {300, 30}}, NoTrend})

	later := []float64{3_600, 3_601, 3_602}
	drift, err := MeasureDrift(later, banding)
	expectError(t, err, nil)
	expectEqual(t, drift.Index, 0)

	drift, err = MeasureDrift(append(later, nan), banding)
	expectError(t, err, nil)
	expectEqual(t, fmt.Sprintf("%.3f", drift.Index), "2.027")
}
