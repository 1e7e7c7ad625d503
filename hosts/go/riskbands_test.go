package riskbands

import (
	"errors"
	"math"
	"reflect"
	"testing"
)

var nan = math.NaN()

func expectEqual[T any](t *testing.T, got, want T) {
	t.Helper()
	if !reflect.DeepEqual(got, want) {
		t.Errorf("got %+v, want %+v", got, want)
	}
}

func expectError(t *testing.T, got, want error) {
	t.Helper()
	if !errors.Is(got, want) {
		t.Errorf("got error %v, want %v", got, want)
	}
}

func TestRecodeOverwritesOnlyItsSlice(t *testing.T) {
	column := []float64{99, 10, nan, 10.5, math.Inf(1), 99}
	expectError(t, Recode(column[1:5], []float64{10, 30}), nil)
	expectEqual(t, column, []float64{99, 1, MissingBand, 2, 3, 99})
}

func TestRecodeAcceptsNilSlices(t *testing.T) {
	expectError(t, Recode(nil, nil), nil)
}

func TestRefusedRecodeChangesNothing(t *testing.T) {
	column := []float64{5, 6, 7}
	expectError(t, Recode(column, []float64{2, 1}), ErrInvalidCuts)
	expectError(t, Recode(column, column[:2]), ErrStopped)
	expectEqual(t, column, []float64{5, 6, 7})
}
