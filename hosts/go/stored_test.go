package riskbands

import (
	"encoding/json"
	"math"
	"math/rand/v2"
	"regexp"
	"slices"
	"strings"
	"testing"
)

func storeAndLoad[T any](t *testing.T, value T) (loaded T) {
	t.Helper()
	stored, err := json.Marshal(value)
	if err != nil {
		t.Fatalf("storing %+v: %v", value, err)
	}
	if err := json.Unmarshal(stored, &loaded); err != nil {
		t.Fatalf("loading %s: %v", stored, err)
	}
	return loaded
}

// The logarithm of no wait at all is -infinity.
func TestBandsOfLogWaitsCanBeStored(t *testing.T) {
	column, outcomes := waitsFrom(1, []Band{{10, 0}, {10, 3}, {10, 8}}).rows()
	for row := range column {
		column[row] = math.Log(column[row] - 1)
	}
	banding, err := FitAndRecode(column, outcomes, Limits{MinRows: 10})
	expectError(t, err, nil)
	expectEqual(t, storeAndLoad(t, banding).Cuts, []float64{math.Inf(-1), 0})
}

func TestCutsAreStoredAsNumbersUnlessInfinite(t *testing.T) {
	for text, cuts := range map[string]Cuts{
		`null`:                       nil,
		`[0.1,31,1e+300]`:            {0.1, 31, 1e300},
		`["-Infinity",0,"Infinity"]`: {math.Inf(-1), 0, math.Inf(1)},
	} {
		stored, err := json.Marshal(cuts)
		expectError(t, err, nil)
		expectEqual(t, string(stored), text)
		expectEqual(t, storeAndLoad(t, cuts), cuts)
	}
	for _, text := range []string{`["31"]`, `["NaN"]`, `[1e999]`, `31`} {
		if json.Unmarshal([]byte(text), new(Cuts)) == nil {
			t.Errorf("%s was loaded as cut points", text)
		}
	}
}

func TestEveryResultComesBackFromJSONAsItWas(t *testing.T) {
	// A job may well keep the banding in a record of its own.
	type record struct {
		Name string
		Banding
		Drift Drift
	}

	random := rand.New(rand.NewPCG(5, 6))
	for range 2000 {
		values := []float64{
			nan, math.Inf(-1), math.Inf(1), -math.MaxFloat64, math.MaxFloat64, math.Copysign(0, -1),
			math.SmallestNonzeroFloat64, 0.1, math.Float64frombits(random.Uint64()),
		}
		column, outcomes := []float64{1}, []bool{true}
		for range random.IntN(30) {
			column = append(column, values[random.IntN(len(values))])
			outcomes = append(outcomes, random.IntN(2) == 0)
		}

		banding, err := Fit(column, outcomes, Limits{MinRows: 1})
		expectError(t, err, nil)
		drift, err := MeasureDrift(values, banding)
		expectError(t, err, nil)
		kept := record{"wait", banding, drift}
		expectEqual(t, storeAndLoad(t, kept), kept)
	}
}

const storedBanding = `{"Cuts":[10,50],"Bands":[{"Rows":0,"Events":0},{"Rows":100,"Events":5},` +
	`{"Rows":100,"Events":20},{"Rows":100,"Events":60}],"Trend":1}`

// loadEdited reads storedBanding with one part of it replaced.
func loadEdited(part, replacement string) (banding Banding, err error) {
	err = json.Unmarshal([]byte(strings.Replace(storedBanding, part, replacement, 1)), &banding)
	return banding, err
}

func TestANullCutIsRefused(t *testing.T) {
	banding, err := loadEdited("", "")
	expectError(t, err, nil)
	waits := []float64{0, 5, 30, 70}
	expectError(t, Recode(waits, banding.Cuts), nil)
	expectEqual(t, waits, []float64{1, 1, 2, 3})

	for _, cuts := range []string{`[null,50]`, `[-5,null]`} {
		if banding, err := loadEdited(`[10,50]`, cuts); err == nil {
			t.Errorf("%s was loaded as %v", cuts, banding.Cuts)
		}
	}
}

func TestANullBandOrCountIsRefused(t *testing.T) {
	banding, err := loadEdited("", "")
	expectError(t, err, nil)
	drift, err := MeasureDrift(slices.Repeat([]float64{5, 30, 70}, 100), banding)
	expectError(t, err, nil)
	expectEqual(t, drift.Index, 0)

	for _, band := range []string{`{"Rows":null,"Events":20}`, `{"Rows":100,"Events":null}`, `null`, `{"rows": null }`} {
		if banding, err := loadEdited(`{"Rows":100,"Events":20}`, band); err == nil {
			t.Errorf("%s was loaded as %v", band, banding.Bands[2])
		}
	}
}

// Some tools leave out zeros.
func TestACountThatIsLeftOutIsReadAsZero(t *testing.T) {
	const stored = `{"Cuts":[10,50],"Bands":[{},{"Rows":100,"Events":5},{"Rows":100},{"Rows":100,"Events":60}],"Trend":null}`
	var noEvents, noRows Banding
	expectError(t, json.Unmarshal([]byte(stored), &noEvents), nil)
	expectEqual(t, noEvents, Banding{Cuts{10, 50}, []Band{{}, {100, 5}, {100, 0}, {100, 60}}, NoTrend})

	expectError(t, json.Unmarshal([]byte(strings.Replace(stored, `{"Rows":100}`, `{"Events":20}`, 1)), &noRows), nil)
	expectEqual(t, noRows, Banding{Cuts{10, 50}, []Band{{}, {100, 5}, {0, 20}, {100, 60}}, NoTrend})
	_, err := MeasureEvidence(noRows)
	expectError(t, err, ErrInvalidCounts)
}

func TestWhatTheLibraryStoresStillOpens(t *testing.T) {
	banding, err := loadEdited(`[10,50]`, `["-Infinity",0]`)
	expectError(t, err, nil)
	expectEqual(t, banding, Banding{Cuts{math.Inf(-1), 0}, []Band{{}, {100, 5}, {100, 20}, {100, 60}}, Rising})

	for text, want := range map[string]Banding{
		`{"Cuts":null,"Bands":[{"Rows":0,"Events":0},{"Rows":300,"Events":30}],"Trend":0}`: {Bands: []Band{{}, {300, 30}}},
		`{"Cuts":null,"Bands":null,"Trend":0}`:                                             {},
	} {
		var loaded Banding
		expectError(t, json.Unmarshal([]byte(text), &loaded), nil)
		expectEqual(t, loaded, want)
	}
}

// This finds the places in the stored text, so it also covers a field that's added later.
func TestNoStoredCutOrCountCanBeNull(t *testing.T) {
	type record struct {
		Banding
		Drift Drift
	}

	numbers, bands := regexp.MustCompile(`"-Infinity"|-?\d[-+.e\d]*`), regexp.MustCompile(`\{[^{}]*\}`)
	beforeOtherFigure := regexp.MustCompile(`"(Trend|Index|Contribution)":$`)
	random := rand.New(rand.NewPCG(13, 14))
	for range 100 {
		column, outcomes := make([]float64, 40), make([]bool, 40)
		for row := range column {
			column[row] = math.Log(float64(random.IntN(8)))
			outcomes[row] = random.IntN(2) == 0
		}
		banding, err := Fit(column, outcomes, Limits{MinRows: 1})
		expectError(t, err, nil)
		drift, err := MeasureDrift(column[:20], banding)
		expectError(t, err, nil)
		stored, err := json.Marshal(record{banding, drift})
		expectError(t, err, nil)

		for _, place := range append(numbers.FindAllIndex(stored, -1), bands.FindAllIndex(stored, -1)...) {
			before, after := stored[:place[0]], stored[place[1]:]
			damaged := slices.Concat(before, []byte(" null "), after)
			opens := json.Unmarshal(damaged, new(record)) == nil
			if !json.Valid(damaged) || opens != beforeOtherFigure.Match(before) {
				t.Fatalf("opens is %v for %s", opens, damaged)
			}
		}
	}
}
