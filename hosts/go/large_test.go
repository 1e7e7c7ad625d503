package riskbands

import (
	"math"
	"slices"
	"testing"
)

func TestTenMillionRows(t *testing.T) {
	const rows = 10_000_000
	before, outcomes := staircase(rows)
	column := slices.Clone(before)
	banding, err := FitAndRecode(column, outcomes, Limits{MinRows: rows / 20, MaxBands: 4})
	if err != nil {
		t.Fatal(err)
	}

	// The fit finds the steps that were planted.
	var rounded []float64
	for _, cut := range banding.Cuts {
		rounded = append(rounded, math.Round(cut*1000))
	}
	expectEqual(t, rounded, []float64{200, 500, 900})

	recount := make([]Band, len(banding.Bands))
	for row, value := range before {
		number := MissingBand
		if !math.IsNaN(value) {
			below, _ := slices.BinarySearch(banding.Cuts, value)
			number = below + 1
		}
		if column[row] != float64(number) {
			t.Fatalf("row %d, which was %v, became %v and not %d", row, value, column[row], number)
		}
		recount[number].Rows++
		if outcomes[row] {
			recount[number].Events++
		}
	}
	expectEqual(t, banding.Bands, recount)

	drift, err := MeasureDrift(before, banding)
	expectError(t, err, nil)
	expectEqual(t, drift.Index, 0)
}

func TestTenMillionRowsWithAStepTakeNoMoreMemory(t *testing.T) {
	const rows = 10_000_000
	column, outcomes := staircase(rows)
	for row := range column {
		column[row] *= 1_000
	}
	before := slices.Clone(column)
	limits := Limits{MinRows: rows / 20, MaxBands: 4, CutStep: 20, MaxMemory: 24 * rows}
	banding, err := FitAndRecode(column, outcomes, limits)
	expectError(t, err, nil)
	expectEqual(t, banding.Cuts, Cuts{200, 500, 900})

	drift, err := MeasureDrift(before, banding)
	expectError(t, err, nil)
	expectEqual(t, drift.Index, 0)
}
