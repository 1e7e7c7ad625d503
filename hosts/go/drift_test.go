package riskbands

import (
	"math"
	"testing"
)

func TestDriftOfAStoredBanding(t *testing.T) {
	column, outcomes := waitsFrom(1, []Band{{10, 1}, {10, 5}}).rows()
	fitted, err := Fit(column, outcomes, Limits{MinRows: 1})
	expectError(t, err, nil)
	banding := storeAndLoad(t, fitted)

	drift, err := MeasureDrift(column, banding)
	expectError(t, err, nil)
	expectEqual(t, drift, Drift{Index: 0, Bands: []BandDrift{{0, 0}, {10, 0}, {10, 0}}})

	drift, err = MeasureDrift([]float64{1, 2, 2, 9}, banding)
	expectError(t, err, nil)
	expectEqual(t, []int{drift.Bands[1].Rows, drift.Bands[2].Rows}, []int{1, 3})
	expectNear(t, drift.Bands[1].Contribution, 0.25*math.Log(2))
	expectNear(t, drift.Index, 0.25*math.Log(3))
}

func TestDriftRefusesBadInput(t *testing.T) {
	_, err := MeasureDrift([]float64{1}, Banding{})
	expectError(t, err, ErrInvalidCounts)
	_, err = MeasureDrift([]float64{1}, Banding{Cuts: []float64{nan}})
	expectError(t, err, ErrInvalidCuts)
	_, err = MeasureDrift(nil, Banding{Bands: []Band{{}, {Rows: 1}}})
	expectError(t, err, ErrNoLaterRows)
}
