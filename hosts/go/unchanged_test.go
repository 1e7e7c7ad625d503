package riskbands

import (
	"crypto/sha256"
	"fmt"
	"math/rand/v2"
	"testing"
)

// columnOf makes the waits 1, 2, 3 and so on, each with its own numbers of rows and events.
func columnOf(waits ...Band) (column []float64, outcomes []bool) {
	for at, wait := range waits {
		for row := range wait.Rows {
			column = append(column, float64(at+1))
			outcomes = append(outcomes, row < wait.Events)
		}
	}
	return column, outcomes
}

// The proofs leave the choice open if two bandings tie on error, number and trend, as they often do
// in these small columns. The digest is of what the library gave before it had MinEvents, MinGap
// and MinChiSquare.
func TestFitsWithNoLimitOnNoiseGiveWhatTheyAlwaysHave(t *testing.T) {
	random := rand.New(rand.NewPCG(9, 10))
	digest := sha256.New()
	for range 20_000 {
		waits := make([]Band, 1+random.IntN(16))
		rowsEach := 1 + random.IntN(4)
		for at := range waits {
			waits[at] = Band{rowsEach, random.IntN(rowsEach + 1)}
		}
		column, outcomes := columnOf(waits...)
		banding, err := Fit(column, outcomes, Limits{
			MinRows:    1 + random.IntN(3),
			MaxRows:    []int{0, 0, 3 + len(column)/2}[random.IntN(3)],
			MaxBands:   random.IntN(5),
			FineGroups: []int{0, 0, 6}[random.IntN(3)],
			Trend:      []Trend{NoTrend, Rising, Falling}[random.IntN(3)],
		})
		fmt.Fprintln(digest, banding, err == ErrTooFewRows, err == ErrNoBandsFit)
	}
	expectEqual(t, fmt.Sprintf("%x", digest.Sum(nil)[:8]), "6fbf222aadb36966")
}
