package riskbands

import (
	"crypto/sha256"
	"fmt"
	"math/rand/v2"
	"slices"
	"testing"
)

// The proofs leave the choice open if two bandings tie on error, number and trend, as they often do
// in these small columns. The digest is of what the library gave before it had MinEvents, MinGap
// and MinChiSquare.
func TestFitsWithNoLimitOnNoiseGiveWhatTheyAlwaysHave(t *testing.T) {
	random := rand.New(rand.NewPCG(9, 10))
	digest := sha256.New()
	for range 20_000 {
		waits := make([]Band, 1+random.IntN(16))
		rowsEach := 1 + random.IntN(4)
		for at := range waits {
			waits[at] = Band{rowsEach, random.IntN(rowsEach + 1)}
		}
		column, outcomes := waitsFrom(1, waits).rows()
		banding, err := Fit(column, outcomes, Limits{
			MinRows:    1 + random.IntN(3),
			MaxRows:    []int{0, 0, 3 + len(column)/2}[random.IntN(3)],
			MaxBands:   random.IntN(5),
			FineGroups: []int{0, 0, 6}[random.IntN(3)],
			Trend:      []Trend{NoTrend, Rising, Falling}[random.IntN(3)],
		})
		fmt.Fprintln(digest, banding, err == ErrTooFewRows, err == ErrNoBandsFit)
	}
	expectEqual(t, fmt.Sprintf("%x", digest.Sum(nil)[:8]), "6fbf222aadb36966")
}

// The digest is of what the library gave when it searched both trends until no plan gained.
func TestFitsWithRoomForManyBandsGiveWhatTheyAlwaysHave(t *testing.T) {
	random := rand.New(rand.NewPCG(15, 16))
	digest := sha256.New()
	for range 20_000 {
		waits := make([]Band, 6+random.IntN(20))
		rowsEach, noise := 1+random.IntN(12), 1+random.IntN(12)
		climb := random.IntN(len(waits) + 1)
		for at := range waits {
			waits[at] = Band{rowsEach, (at*rowsEach/(climb+1) + random.IntN(noise)) % (rowsEach + 1)}
		}
		if random.IntN(2) == 0 {
			slices.Reverse(waits)
		}
		column, outcomes := waitsFrom(1, waits).rows()
		limits := Limits{
			MinRows:  1 + random.IntN(2*rowsEach),
			MaxRows:  []int{0, 0, 2*rowsEach + random.IntN(len(column)/2)}[random.IntN(3)],
			MaxBands: []int{6, 7, 8, 1_000}[random.IntN(4)],
			Trend:    []Trend{NoTrend, NoTrend, Rising, Falling}[random.IntN(4)],
		}
		if random.IntN(2) == 0 {
			limits.MinEvents, limits.MinGap, limits.MinChiSquare = random.IntN(2), 500*random.IntN(2), random.IntN(3)
		}
		banding, err := Fit(column, outcomes, limits)
		fmt.Fprintln(digest, banding, err == ErrTooFewEvents, err == ErrNoBandsFit)
	}
	expectEqual(t, fmt.Sprintf("%x", digest.Sum(nil)[:8]), "5e954a6b60346c23")
}
