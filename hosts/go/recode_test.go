package riskbands

import (
	"math"
	"testing"
)

func TestRecodeOverwritesOnlyItsSlice(t *testing.T) {
	column := []float64{99, 10, nan, 10.5, math.Inf(1), 99}
	expectError(t, Recode(column[1:5], []float64{10, 30}), nil)
	expectEqual(t, column, []float64{99, 1, MissingBand, 2, 3, 99})
}

func TestRecodeAcceptsNilSlices(t *testing.T) {
	expectError(t, Recode(nil, nil), nil)
}

func TestRefusedRecodeChangesNothing(t *testing.T) {
	column := []float64{5, 6, 7}
	expectError(t, Recode(column, []float64{2, 1}), ErrInvalidCuts)
	expectError(t, Recode(column, column[:2]), ErrStopped)
	expectEqual(t, column, []float64{5, 6, 7})
}
