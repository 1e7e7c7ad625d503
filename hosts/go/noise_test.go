package riskbands

import (
	"fmt"
	"math"
	"math/rand/v2"
	"slices"
	"strings"
	"testing"
	"time"
)

func TestMeetingALimitExactlyIsEnough(t *testing.T) {
	for trend, counts := range map[Trend][]Band{Rising: {{50, 20}, {50, 30}}, Falling: {{50, 30}, {50, 20}}} {
		waits := waitsFrom(1, counts)
		split := waits.fit(t, Limits{MinEvents: 20, MinGap: 2_000, MinChiSquare: 4})
		expectEqual(t, split, Banding{Cuts{1}, []Band{{}, counts[0], counts[1]}, trend})
		expectEqual(t, evidenceFor(t, split), []Evidence{{Gap: 2_000, ChiSquare: 4}})

		for _, limits := range []Limits{{MinEvents: 21}, {MinGap: 2_001}, {MinGap: 10_000}, {MinChiSquare: 5}, {MinChiSquare: math.MaxInt}} {
			whole := waits.fit(t, limits)
			expectEqual(t, whole, Banding{nil, []Band{{}, {100, 50}}, NoTrend})
			expectEqual(t, evidenceFor(t, whole), nil)
		}
	}
}

func TestEachOrdinaryBandNeedsBothOutcomes(t *testing.T) {
	column, outcomes := waitCounts{{1, 100, 0}, {2, 100, 5}, {3, 100, 40}, {4, 100, 98}, {nan, 3, 0}}.rows()
	banding, err := Fit(column, outcomes, Limits{MinRows: 1, MinEvents: 5})
	expectError(t, err, nil)
	expectEqual(t, banding, Banding{Cuts{2}, []Band{{3, 0}, {200, 5}, {200, 138}}, Rising})

	banding, err = Fit(column, outcomes, Limits{MinRows: 1, MinEvents: 6})
	expectError(t, err, nil)
	expectEqual(t, banding, Banding{nil, []Band{{3, 0}, {400, 143}}, NoTrend})
}

func TestMissingValuesDoNotMakeUpForTooFewEvents(t *testing.T) {
	for _, waits := range []waitCounts{
		{{1, 100, 2}, {2, 100, 2}, {nan, 50, 50}},
		{{1, 100, 98}, {2, 100, 98}, {nan, 50, 0}},
	} {
		column, outcomes := waits.rows()
		before := slices.Clone(column)
		for limits, want := range map[Limits]error{
			{MinRows: 1, MinEvents: 5}:                   ErrTooFewEvents,
			{MinRows: 1, MinEvents: math.MaxInt}:         ErrTooFewEvents,
			{MinRows: 1, MinEvents: 5, MaxRows: 99}:      ErrTooFewEvents,
			{MinRows: 1, MinEvents: 5, MaxMemory: 1}:     ErrTooFewEvents,
			{MinRows: 201, MinEvents: 5}:                 ErrTooFewRows,
			{MinRows: 1, MinEvents: -1}:                  ErrInvalidLimits,
			{MinRows: 1, MinEvents: 5, MinGap: -1}:       ErrInvalidLimits,
			{MinRows: 1, MinEvents: 5, MinGap: 10_001}:   ErrInvalidLimits,
			{MinRows: 1, MinEvents: 5, MinChiSquare: -1}: ErrInvalidLimits,
		} {
			_, err := FitAndRecode(column, outcomes, limits)
			expectError(t, err, want)
		}
		_, err := FitAndRecode(column, outcomes[1:], Limits{MinRows: 1, MinEvents: 5})
		expectError(t, err, ErrLengthsDiffer)
		expectEqual(t, slices.Compare(column, before), 0)

		_, err = Fit(column, outcomes, Limits{MinRows: 1, MinEvents: 4})
		expectError(t, err, nil)
	}
}

func TestSmallStepsAreMergedAway(t *testing.T) {
	waits := waitsFrom(1, []Band{{1_000, 115}, {1_000, 120}, {1_000, 125}, {1_000, 300}, {1_000, 310}})
	expectEqual(t, waits.fit(t, Limits{}).Cuts, Cuts{1, 2, 3, 4})
	expectEqual(t, waits.fit(t, Limits{MinGap: 100}).Cuts, Cuts{3, 4})

	banding := waits.fit(t, Limits{MinChiSquare: 9})
	expectEqual(t, banding, Banding{Cuts{3}, []Band{{}, {3_000, 360}, {2_000, 610}}, Rising})
	evidence := evidenceFor(t, banding)[0]
	expectEqual(t, evidence.Gap, 1_850)
	expectEqual(t, fmt.Sprintf("%.2f", evidence.ChiSquare), "262.66")
}

func TestAChiSquareMayMoveACut(t *testing.T) {
	waits := waitsFrom(1, []Band{{50, 10}, {200, 85}, {20, 15}, {100, 65}})
	expectEqual(t, waits.fit(t, Limits{}).Cuts, Cuts{1, 2})

	banding := waits.fit(t, Limits{MinChiSquare: 9})
	expectEqual(t, banding, Banding{Cuts{1, 3}, []Band{{}, {50, 10}, {220, 100}, {100, 65}}, Rising})
}

// For the first three waits alone, it would be better to cut at 2.
func TestAWorseStartIsKeptIfOnlyItLeavesEnoughChiSquare(t *testing.T) {
	waits := waitsFrom(1, []Band{{200, 20}, {500, 90}, {200, 55}, {500, 165}})
	banding := waits.fit(t, Limits{MinChiSquare: 9})
	expectEqual(t, banding, Banding{Cuts{1, 3}, []Band{{}, {200, 20}, {700, 145}, {500, 165}}, Rising})
}

func TestNoLimitGivesWayToMaxRows(t *testing.T) {
	waits := waitsFrom(1, []Band{{100, 0}, {100, 0}})
	forced := waits.fit(t, Limits{MaxRows: 100})
	expectEqual(t, forced, Banding{Cuts{1}, []Band{{}, {100, 0}, {100, 0}}, NoTrend})
	expectEqual(t, evidenceFor(t, forced), []Evidence{{Gap: 0, ChiSquare: 0}})

	column, outcomes := waits.rows()
	_, err := Fit(column, outcomes, Limits{MinRows: 1, MaxRows: 100, MinGap: 1})
	expectError(t, err, ErrNoBandsFit)
	_, err = Fit(column, outcomes, Limits{MinRows: 1, MaxRows: 100, MinChiSquare: 1})
	expectError(t, err, ErrNoBandsFit)

	column, outcomes = waitsFrom(1, []Band{{100, 0}, {100, 50}}).rows()
	_, err = Fit(column, outcomes, Limits{MinRows: 1, MaxRows: 100, MinEvents: 1})
	expectError(t, err, ErrNoBandsFit)
	for _, name := range []string{"MaxRows", "MinEvents", "MinGap", "MinChiSquare"} {
		if !strings.Contains(fmt.Sprint(err), name) {
			t.Errorf("the error doesn't name %s: %v", name, err)
		}
	}
}

func TestOneEventInFourMillionRowsDecides(t *testing.T) {
	upper := Band{2_000_000, 1_001_500}
	split := waitsFrom(1, []Band{{2_000_000, 998_500}, upper}).fit(t, Limits{MinGap: 15, MinChiSquare: 9})
	expectEqual(t, split.Cuts, Cuts{1})
	expectEqual(t, evidenceFor(t, split), []Evidence{{Gap: 15, ChiSquare: 9}})
	for _, limits := range []Limits{{MinGap: 15}, {MinChiSquare: 9}} {
		expectEqual(t, waitsFrom(1, []Band{{2_000_000, 998_501}, upper}).fit(t, limits).Cuts, nil)
	}
}

// With no limit on noise, nearly every one of these months gets bands that aren't there.
func TestAChiSquareOfNineSeldomSplitsNoise(t *testing.T) {
	random := rand.New(rand.NewPCG(11, 12))
	column, outcomes := make([]float64, 20_000), make([]bool, 20_000)
	for steps := range 2 {
		wrongMonths := map[int]int{}
		for range 50 {
			for row := range column {
				column[row] = random.Float64()
				outcomes[row] = random.Float64() < 0.2+0.1*float64(steps)*math.Round(column[row])
			}
			for _, least := range []int{0, 4, 9} {
				banding, err := Fit(column, outcomes, Limits{MinRows: 1_000, MinChiSquare: least})
				expectError(t, err, nil)
				if len(banding.Cuts) != steps {
					wrongMonths[least]++
				}
			}
		}
		t.Log(wrongMonths)
		if wrongMonths[0] < 45 || wrongMonths[4] < 15 || wrongMonths[9] > 10 {
			t.Errorf("with %d true steps, the months that each limit got wrong are %v", steps, wrongMonths)
		}
	}
}

// These are the first and last rows of the table in README.md, with fewer months.
func TestNoisePassesAboutAsOftenAsTheReadmeSays(t *testing.T) {
	t.Parallel()
	const months = 300
	column, outcomes := make([]float64, 20_000), make([]bool, 20_000)
	for _, each := range []struct {
		rate   float64
		limits Limits
		share  float64
	}{
		{0.002, Limits{MinRows: 20, FineGroups: 1_000, MinChiSquare: 9}, 0.25},
		{0.002, Limits{MinRows: 20, FineGroups: 1_000, MinChiSquare: 9, MinEvents: 5}, 0.09},
		{0.15, Limits{MinRows: 1_000, MinChiSquare: 9, MinEvents: 5}, 0.05},
	} {
		random := rand.New(rand.NewPCG(23, 24))
		split := 0.0
		for range months {
			for row := range column {
				column[row], outcomes[row] = random.Float64(), random.Float64() < each.rate
			}
			banding, err := Fit(column, outcomes, each.limits)
			expectError(t, err, nil)
			split += float64(min(len(banding.Cuts), 1))
		}

		// Chance alone moves the count by up to about two standard deviations.
		if math.Abs(split-each.share*months) > 2*math.Sqrt(months*each.share*(1-each.share)) {
			t.Errorf("with %+v, %v of %d months were split", each, split, months)
		}
	}
}

func TestLimitsOnNoiseAddUnderATenthOfASecond(t *testing.T) {
	column, outcomes := tent(100, 100_000).rows()
	timedFit := func(limits Limits) time.Duration {
		start := time.Now()
		_, err := Fit(column, outcomes, limits)
		expectError(t, err, nil)
		return time.Since(start)
	}

	// A busy machine can slow any one call, so the best of a few tries counts.
	added := time.Hour
	for range 5 {
		strict := timedFit(Limits{MinRows: 1, MinEvents: 5, MinGap: 1, MinChiSquare: 9})
		if added = min(added, strict-timedFit(Limits{MinRows: 1})); added < 100*time.Millisecond {
			return
		}
	}
	t.Errorf("the limits add %v", added)
}
