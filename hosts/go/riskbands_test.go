package riskbands

import (
	"encoding/json"
	"errors"
	"math"
	"math/rand/v2"
	"reflect"
	"regexp"
	"slices"
	"strings"
	"sync"
	"testing"
)

func expectEqual[T any](t *testing.T, got, want T) {
	t.Helper()
	if !reflect.DeepEqual(got, want) {
		t.Errorf("got %+v, want %+v", got, want)
	}
}

func expectNear(t *testing.T, got, want float64) {
	t.Helper()
	if !(math.Abs(got-want) <= 1e-12) {
		t.Errorf("got %v, want %v", got, want)
	}
}

func expectError(t *testing.T, got, want error) {
	t.Helper()
	if !errors.Is(got, want) {
		t.Errorf("got error %v, want %v", got, want)
	}
}

func TestRecodeOverwritesOnlyItsSlice(t *testing.T) {
	column := []float64{99, 10, nan, 10.5, math.Inf(1), 99}
	expectError(t, Recode(column[1:5], []float64{10, 30}), nil)
	expectEqual(t, column, []float64{99, 1, MissingBand, 2, 3, 99})
}

func TestRecodeAcceptsNilSlices(t *testing.T) {
	expectError(t, Recode(nil, nil), nil)
}

func TestRefusedRecodeChangesNothing(t *testing.T) {
	column := []float64{5, 6, 7}
	expectError(t, Recode(column, []float64{2, 1}), ErrInvalidCuts)
	expectError(t, Recode(column, column[:2]), ErrStopped)
	expectEqual(t, column, []float64{5, 6, 7})
}

func TestFitAndRecode(t *testing.T) {
	column := []float64{60, 5, nan, 120, 5, 30, 90}
	outcomes := []bool{false, false, true, true, false, true, true}
	banding, err := FitAndRecode(column, outcomes, Limits{MinRows: 2})
	expectError(t, err, nil)
	expectEqual(t, banding, Banding{
		Cuts:  []float64{5, 60},
		Bands: []Band{{1, 1}, {2, 0}, {2, 1}, {2, 2}},
		Trend: Rising,
	})
	expectEqual(t, banding.Bands[2].Rate(), 0.5)
	expectEqual(t, column, []float64{2, 1, MissingBand, 3, 1, 2, 3})
}

func TestEachLimitReachesTheLibrary(t *testing.T) {
	column, outcomes := waitsFrom(1, []Band{{10, 10}, {10, 9}, {10, 6}, {10, 4}, {10, 2}, {10, 0}}).rows()
	before := slices.Clone(column)
	for _, each := range []struct {
		limits Limits
		cuts   []float64
		trend  Trend
	}{
		{Limits{MinRows: 1}, []float64{2, 3, 4, 5}, Falling},
		{Limits{MinRows: 1, MaxBands: 6, Trend: Falling}, []float64{1, 2, 3, 4, 5}, Falling},
		{Limits{MinRows: 11}, []float64{2, 4}, Falling},
		{Limits{MinRows: 1, FineGroups: 2}, []float64{3}, Falling},
		{Limits{MinRows: 1, Trend: Rising}, nil, NoTrend},
	} {
		banding, err := Fit(column, outcomes, each.limits)
		expectError(t, err, nil)
		expectEqual(t, banding.Cuts, each.cuts)
		expectEqual(t, banding.Trend, each.trend)
	}
	expectEqual(t, column, before)
}

func TestARequiredTrendIsKeptAgainstTheData(t *testing.T) {
	column, outcomes := waitsFrom(1, []Band{{10, 2}, {10, 1}, {10, 9}}).rows()
	for trend, want := range map[Trend]Banding{
		NoTrend: {Cuts: []float64{2}, Bands: []Band{{}, {20, 3}, {10, 9}}, Trend: Rising},
		Falling: {Bands: []Band{{}, {30, 12}}, Trend: NoTrend},
	} {
		banding, err := Fit(column, outcomes, Limits{MinRows: 1, Trend: trend})
		expectError(t, err, nil)
		expectEqual(t, banding, want)
	}
}

func TestFineGroupsDefaultsToOneHundred(t *testing.T) {
	// Only the first of 200 values is an event, and the first fine group has two of them.
	column, outcomes := make([]float64, 200), make([]bool, 200)
	for row := range column {
		column[row] = float64(row + 1)
	}
	outcomes[0] = true
	banding, err := Fit(column, outcomes, Limits{MinRows: 1})
	expectError(t, err, nil)
	expectEqual(t, banding.Cuts, []float64{2})
}

// Three falling bands, cut at 1 and 3, have exactly the same squared error as the two that win.
func TestATieGoesToFewerBands(t *testing.T) {
	column := []float64{1, 1, 1, 2, 2, 2, 3, 3, 3, 3, 3, 4}
	outcomes := []bool{true, true, false, false, false, false, true, true, true, true, false, false}
	banding, err := Fit(column, outcomes, Limits{MinRows: 1})
	expectError(t, err, nil)
	expectEqual(t, banding, Banding{Cuts: []float64{2}, Bands: []Band{{}, {6, 2}, {6, 4}}, Trend: Rising})
}

func TestRefusedFitChangesNothing(t *testing.T) {
	column, outcomes := waitsFrom(1, []Band{{10, 1}, {10, 5}}).rows()
	before := slices.Clone(column)
	for limits, want := range map[Limits]error{
		{}:                           ErrInvalidLimits,
		{MinRows: 1, MaxRows: -1}:    ErrInvalidLimits,
		{MinRows: 1, MaxBands: -1}:   ErrInvalidLimits,
		{MinRows: 1, FineGroups: -1}: ErrInvalidLimits,
		{MinRows: 1, MaxMemory: -1}:  ErrInvalidLimits,
		{MinRows: 1, Trend: 3}:       ErrInvalidLimits,
		{MinRows: 21}:                ErrTooFewRows,
		{MinRows: 1, MaxRows: 9}:     ErrNoBandsFit,
	} {
		_, err := FitAndRecode(column, outcomes, limits)
		expectError(t, err, want)
	}
	_, err := FitAndRecode(column, nil, Limits{MinRows: 1})
	expectError(t, err, ErrLengthsDiffer)
	_, err = FitAndRecode(nil, nil, Limits{MinRows: 1})
	expectError(t, err, ErrTooFewRows)
	expectEqual(t, column, before)
}

func TestGoroutinesMayCallAtOnce(t *testing.T) {
	column, outcomes := waitsFrom(1, []Band{{10, 1}, {10, 4}, {10, 3}, {10, 8}}).rows()
	var group sync.WaitGroup
	for range 16 {
		group.Add(1)
		go func() {
			defer group.Done()
			for range 200 {
				banding, err := Fit(column, outcomes, Limits{MinRows: 1})
				expectError(t, err, nil)
				expectEqual(t, banding.Bands, []Band{{}, {10, 1}, {20, 7}, {10, 8}})

				// A call that stops mustn't disturb the others.
				own := []float64{1, 2}
				expectError(t, Recode(own, own), ErrStopped)
			}
		}()
	}
	group.Wait()
}

func storeAndLoad[T any](t *testing.T, value T) (loaded T) {
	t.Helper()
	stored, err := json.Marshal(value)
	if err != nil {
		t.Fatalf("storing %+v: %v", value, err)
	}
	if err := json.Unmarshal(stored, &loaded); err != nil {
		t.Fatalf("loading %s: %v", stored, err)
	}
	return loaded
}

// The logarithm of no wait at all is -infinity.
func TestBandsOfLogWaitsCanBeStored(t *testing.T) {
	column, outcomes := waitsFrom(1, []Band{{10, 0}, {10, 3}, {10, 8}}).rows()
	for row := range column {
		column[row] = math.Log(column[row] - 1)
	}
	banding, err := FitAndRecode(column, outcomes, Limits{MinRows: 10})
	expectError(t, err, nil)
	expectEqual(t, storeAndLoad(t, banding).Cuts, []float64{math.Inf(-1), 0})
}

func TestCutsAreStoredAsNumbersUnlessInfinite(t *testing.T) {
	for text, cuts := range map[string]Cuts{
		`null`:                       nil,
		`[0.1,31,1e+300]`:            {0.1, 31, 1e300},
		`["-Infinity",0,"Infinity"]`: {math.Inf(-1), 0, math.Inf(1)},
	} {
		stored, err := json.Marshal(cuts)
		expectError(t, err, nil)
		expectEqual(t, string(stored), text)
		expectEqual(t, storeAndLoad(t, cuts), cuts)
	}
	for _, text := range []string{`["31"]`, `["NaN"]`, `[1e999]`, `31`} {
		if json.Unmarshal([]byte(text), new(Cuts)) == nil {
			t.Errorf("%s was loaded as cut points", text)
		}
	}
}

func TestEveryResultComesBackFromJSONAsItWas(t *testing.T) {
	// A job may well keep the banding in a record of its own.
	type record struct {
		Name string
		Banding
		Drift Drift
	}

	random := rand.New(rand.NewPCG(5, 6))
	for range 2000 {
		values := []float64{
			nan, math.Inf(-1), math.Inf(1), -math.MaxFloat64, math.MaxFloat64, math.Copysign(0, -1),
			math.SmallestNonzeroFloat64, 0.1, math.Float64frombits(random.Uint64()),
		}
		column, outcomes := []float64{1}, []bool{true}
		for range random.IntN(30) {
			column = append(column, values[random.IntN(len(values))])
			outcomes = append(outcomes, random.IntN(2) == 0)
		}

		banding, err := Fit(column, outcomes, Limits{MinRows: 1})
		expectError(t, err, nil)
		drift, err := MeasureDrift(values, banding)
		expectError(t, err, nil)
		kept := record{"wait", banding, drift}
		expectEqual(t, storeAndLoad(t, kept), kept)
	}
}

const storedBanding = `{"Cuts":[10,50],"Bands":[{"Rows":0,"Events":0},{"Rows":100,"Events":5},` +
	`{"Rows":100,"Events":20},{"Rows":100,"Events":60}],"Trend":1}`

// loadEdited reads storedBanding with one part of it replaced.
func loadEdited(part, replacement string) (banding Banding, err error) {
	err = json.Unmarshal([]byte(strings.Replace(storedBanding, part, replacement, 1)), &banding)
	return banding, err
}

func TestANullCutIsRefused(t *testing.T) {
	banding, err := loadEdited("", "")
	expectError(t, err, nil)
	waits := []float64{0, 5, 30, 70}
	expectError(t, Recode(waits, banding.Cuts), nil)
	expectEqual(t, waits, []float64{1, 1, 2, 3})

	for _, cuts := range []string{`[null,50]`, `[-5,null]`} {
		if banding, err := loadEdited(`[10,50]`, cuts); err == nil {
			t.Errorf("%s was loaded as %v", cuts, banding.Cuts)
		}
	}
}

func TestANullBandOrCountIsRefused(t *testing.T) {
	banding, err := loadEdited("", "")
	expectError(t, err, nil)
	drift, err := MeasureDrift(slices.Repeat([]float64{5, 30, 70}, 100), banding)
	expectError(t, err, nil)
	expectEqual(t, drift.Index, 0)

	for _, band := range []string{`{"Rows":null,"Events":20}`, `{"Rows":100,"Events":null}`, `null`, `{"rows": null }`} {
		if banding, err := loadEdited(`{"Rows":100,"Events":20}`, band); err == nil {
			t.Errorf("%s was loaded as %v", band, banding.Bands[2])
		}
	}
}

func TestWhatTheLibraryStoresStillOpens(t *testing.T) {
	banding, err := loadEdited(`[10,50]`, `["-Infinity",0]`)
	expectError(t, err, nil)
	expectEqual(t, banding, Banding{Cuts{math.Inf(-1), 0}, []Band{{}, {100, 5}, {100, 20}, {100, 60}}, Rising})

	for text, want := range map[string]Banding{
		`{"Cuts":null,"Bands":[{"Rows":0,"Events":0},{"Rows":300,"Events":30}],"Trend":0}`: {Bands: []Band{{}, {300, 30}}},
		`{"Cuts":null,"Bands":null,"Trend":0}`:                                             {},
	} {
		var loaded Banding
		expectError(t, json.Unmarshal([]byte(text), &loaded), nil)
		expectEqual(t, loaded, want)
	}
}

// This finds the places in the stored text, so it also covers a field that's added later.
func TestNoStoredCutOrCountCanBeNull(t *testing.T) {
	type record struct {
		Banding
		Drift Drift
	}

	numbers, bands := regexp.MustCompile(`"-Infinity"|-?\d[-+.e\d]*`), regexp.MustCompile(`\{[^{}]*\}`)
	beforeOtherFigure := regexp.MustCompile(`"(Trend|Index|Contribution)":$`)
	random := rand.New(rand.NewPCG(13, 14))
	for range 100 {
		column, outcomes := make([]float64, 40), make([]bool, 40)
		for row := range column {
			column[row] = math.Log(float64(random.IntN(8)))
			outcomes[row] = random.IntN(2) == 0
		}
		banding, err := Fit(column, outcomes, Limits{MinRows: 1})
		expectError(t, err, nil)
		drift, err := MeasureDrift(column[:20], banding)
		expectError(t, err, nil)
		stored, err := json.Marshal(record{banding, drift})
		expectError(t, err, nil)

		for _, place := range append(numbers.FindAllIndex(stored, -1), bands.FindAllIndex(stored, -1)...) {
			before, after := stored[:place[0]], stored[place[1]:]
			damaged := slices.Concat(before, []byte(" null "), after)
			opens := json.Unmarshal(damaged, new(record)) == nil
			if !json.Valid(damaged) || opens != beforeOtherFigure.Match(before) {
				t.Fatalf("opens is %v for %s", opens, damaged)
			}
		}
	}
}

func TestDriftOfAStoredBanding(t *testing.T) {
	column, outcomes := waitsFrom(1, []Band{{10, 1}, {10, 5}}).rows()
	fitted, err := Fit(column, outcomes, Limits{MinRows: 1})
	expectError(t, err, nil)
	banding := storeAndLoad(t, fitted)

	drift, err := MeasureDrift(column, banding)
	expectError(t, err, nil)
	expectEqual(t, drift, Drift{Index: 0, Bands: []BandDrift{{0, 0}, {10, 0}, {10, 0}}})

	drift, err = MeasureDrift([]float64{1, 2, 2, 9}, banding)
	expectError(t, err, nil)
	expectEqual(t, []int{drift.Bands[1].Rows, drift.Bands[2].Rows}, []int{1, 3})
	expectNear(t, drift.Bands[1].Contribution, 0.25*math.Log(2))
	expectNear(t, drift.Index, 0.25*math.Log(3))
}

func TestDriftRefusesBadInput(t *testing.T) {
	_, err := MeasureDrift([]float64{1}, Banding{})
	expectError(t, err, ErrInvalidCounts)
	_, err = MeasureDrift([]float64{1}, Banding{Cuts: []float64{nan}})
	expectError(t, err, ErrInvalidCuts)
	_, err = MeasureDrift(nil, Banding{Bands: []Band{{}, {Rows: 1}}})
	expectError(t, err, ErrNoLaterRows)
}
