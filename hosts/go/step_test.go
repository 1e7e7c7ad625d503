package riskbands

import (
	"fmt"
	"math"
	"slices"
	"testing"
)

func TestCutsAreRoundedUpToTheStep(t *testing.T) {
	waits := waitCounts{{12.4, 100, 5}, {21.679, 100, 10}, {40.369, 100, 20}, {88.269, 100, 40}}
	bands := []Band{{}, {100, 5}, {100, 10}, {100, 20}, {100, 40}}
	for step, cuts := range map[int]Cuts{0: {12.4, 21.679, 40.369}, 1: {13, 22, 41}, 5: {15, 25, 45}, 10: {20, 30, 50}} {
		expectEqual(t, waits.fit(t, Limits{CutStep: step}), Banding{cuts, bands, Rising})
	}
}

func TestAMultipleOfTheStepStaysAsItIs(t *testing.T) {
	waits := waitCounts{{30, 50, 10}, {60.001, 50, 20}, {200, 50, 40}}
	expectEqual(t, waits.fit(t, Limits{CutStep: 30}).Cuts, Cuts{30, 90})
}

func TestNegativeCutsGoTowardZeroAndNotToMinusZero(t *testing.T) {
	banding := waitCounts{{-12.5, 10, 8}, {-3, 10, 5}, {8, 10, 1}}.fit(t, Limits{CutStep: 5})
	expectEqual(t, fmt.Sprint(banding.Cuts), "[-10 0]")
	expectEqual(t, banding.Trend, Falling)
}

func TestRoundCutsAreStoredAndUsedLikeAnyOthers(t *testing.T) {
	column := []float64{3.2, nan, 47.5, 3.2, 47.5}
	banding, err := FitAndRecode(column, []bool{false, true, true, false, true}, Limits{MinRows: 1, CutStep: 15})
	expectError(t, err, nil)
	expectEqual(t, banding.Cuts, Cuts{15})
	expectEqual(t, column, []float64{1, 0, 2, 1, 2})

	stored := storeAndLoad(t, banding)
	later := []float64{4, 15, 15.001, nan}
	drift, err := MeasureDrift(later, stored)
	expectError(t, err, nil)
	expectEqual(t, []int{drift.Bands[0].Rows, drift.Bands[1].Rows, drift.Bands[2].Rows}, []int{1, 2, 1})
	expectError(t, Recode(later, stored.Cuts), nil)
	expectEqual(t, later, []float64{1, 1, 2, 0})
}

func TestARoundCutHasItsEvidence(t *testing.T) {
	waits := waitCounts{{3, 100, 10}, {7, 100, 10}, {41, 100, 40}, {44, 100, 40}}
	banding := waits.fit(t, Limits{CutStep: 10, MinChiSquare: 9})
	expectEqual(t, banding, Banding{Cuts{10}, []Band{{}, {200, 20}, {200, 80}}, Rising})
	expectEqual(t, evidenceFor(t, banding), []Evidence{{Gap: 3_000, ChiSquare: 48}})
}

func TestAStepMakesNoCutWhereTheRateIsFlat(t *testing.T) {
	banding := waitCounts{{3.2, 50, 10}, {47.5, 50, 10}}.fit(t, Limits{CutStep: 15})
	expectEqual(t, banding, Banding{nil, []Band{{}, {100, 20}}, NoTrend})
}

func TestFarValuesGoInTheFirstOrLastBand(t *testing.T) {
	for _, far := range []float64{math.Inf(1), math.MaxFloat64, 1e15 + 10} {
		banding := waitCounts{{-far, 10, 1}, {2.5, 10, 1}, {70, 10, 9}, {far, 10, 9}}.fit(t, Limits{CutStep: 10})
		expectEqual(t, banding, Banding{Cuts{10}, []Band{{}, {20, 2}, {20, 18}}, Rising})

		// A band can end just before the high ones, but not just after the low ones.
		banding = waitCounts{{-far, 10, 0}, {2.5, 10, 4}, {70, 10, 6}, {far, 10, 9}}.fit(t, Limits{CutStep: 10})
		expectEqual(t, banding, Banding{Cuts{10, 70}, []Band{{}, {20, 4}, {10, 6}, {10, 9}}, Rising})
		expectEqual(t, waitCounts{{-far, 10, 0}, {far, 10, 9}}.fit(t, Limits{CutStep: 10}).Cuts, nil)
	}

	banding := waitCounts{{-1e15 - 9, 10, 1}, {1e15, 10, 5}, {1e15 + 1, 10, 9}}.fit(t, Limits{CutStep: 10})
	expectEqual(t, banding.Cuts, Cuts{-1e15, 1e15})
}

func TestTheStepIsAtMostABillion(t *testing.T) {
	waits := waitCounts{{-5, 10, 1}, {5, 10, 9}}
	expectEqual(t, fmt.Sprint(waits.fit(t, Limits{CutStep: 1_000_000_000}).Cuts), "[0]")

	column, outcomes := waits.rows()
	before := slices.Clone(column)
	for _, step := range []int{-1, 1_000_000_001, math.MinInt, math.MaxInt} {
		_, err := FitAndRecode(column, outcomes, Limits{MinRows: 1, CutStep: step})
		expectError(t, err, ErrInvalidLimits)
		expectEqual(t, column, before)
	}
}

// Without a step the cut is at 21, and rounding that afterward would take 29 into the band below.
func TestTheLimitsHoldAtTheRoundCuts(t *testing.T) {
	waits := waitCounts{{10, 100, 10}, {21, 100, 10}, {29, 100, 50}, {40, 50, 25}}
	expectEqual(t, waits.fit(t, Limits{}).Cuts, Cuts{21})

	column, outcomes := waits.rows()
	banding, err := Fit(column, outcomes, Limits{MinRows: 100, CutStep: 15})
	expectError(t, err, nil)
	expectEqual(t, banding, Banding{Cuts{15}, []Band{{}, {100, 10}, {250, 85}}, Rising})

	_, err = Fit(column, outcomes, Limits{MinRows: 1, MaxRows: 199, CutStep: 15})
	expectError(t, err, ErrNoBandsFit)
}
