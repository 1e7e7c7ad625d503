// How the tests make their columns.

package riskbands

import (
	"math"
	"math/rand/v2"
	"slices"
	"testing"
)

var nan = math.NaN()

// A waitCount is one value of a column, with its numbers of rows and events.
type waitCount struct {
	wait         float64
	rows, events int
}

type waitCounts []waitCount

// waitsFrom gives the counts to the waits first, first + 1, first + 2 and so on.
func waitsFrom(first int, counts []Band) (waits waitCounts) {
	for at, count := range counts {
		waits = append(waits, waitCount{float64(first + at), count.Rows, count.Events})
	}
	return waits
}

// rows makes each wait's rows in turn, with its events first.
func (waits waitCounts) rows() (column []float64, outcomes []bool) {
	for _, each := range waits {
		for row := range each.rows {
			column = append(column, each.wait)
			outcomes = append(outcomes, row < each.events)
		}
	}
	return column, outcomes
}

// fit expects the fit to succeed. If MinRows is left out, it's 1.
func (waits waitCounts) fit(t *testing.T, limits Limits) Banding {
	t.Helper()
	column, outcomes := waits.rows()
	limits.MinRows = max(limits.MinRows, 1)
	banding, err := Fit(column, outcomes, limits)
	expectError(t, err, nil)
	return banding
}

// slope has that many waits, counting from 0, and that many rows for each. As many as the wait are
// abandoned. Every band then gains something, so the search keeps the most plans that it can.
func slope(waits int) waitCounts {
	counts := make([]Band, waits)
	for wait := range counts {
		counts[wait] = Band{waits, wait}
	}
	return waitsFrom(0, counts)
}

// tent has rates that rise evenly and then fall. It's among the slowest shapes for a limit on
// chi-square, since the search keeps many plans, and many bands can follow none of them.
func tent(groups, rowsEach int) waitCounts {
	counts := make([]Band, groups)
	for at := range counts {
		counts[at] = Band{rowsEach, 2 * min(at, groups-at) * rowsEach / groups}
	}
	return waitsFrom(1, counts)
}

// staircase makes distinct values below 1, of which 2% are missing. The outcome rate is 0.1 up to
// 0.2, and then steps up at 0.2, 0.5 and 0.9.
func staircase(rows int) (column []float64, outcomes []bool) {
	random := rand.New(rand.NewPCG(3, 4))
	column, outcomes = make([]float64, rows), make([]bool, rows)
	for row := range rows {
		column[row] = random.Float64()
		step, _ := slices.BinarySearch([]float64{0.2, 0.5, 0.9}, column[row])
		outcomes[row] = random.Float64() < 0.1+0.2*float64(step)
		if random.IntN(50) == 0 {
			column[row] = nan
		}
	}
	return column, outcomes
}
