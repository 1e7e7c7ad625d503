package riskbands

import (
	"encoding/json"
	"math"
	"testing"
)

func evidenceFor(t *testing.T, banding Banding) []Evidence {
	t.Helper()
	evidence, err := MeasureEvidence(banding)
	expectError(t, err, nil)
	return evidence
}

func TestEvidenceForAStoredBanding(t *testing.T) {
	stored := `{"Cuts":["-Infinity",30],"Trend":1,"Bands":[{"Rows":7,"Events":7},
		{"Rows":50,"Events":20},{"Rows":50,"Events":30},{"Rows":30,"Events":30}]}`
	var banding Banding
	expectError(t, json.Unmarshal([]byte(stored), &banding), nil)
	expectEqual(t, evidenceFor(t, banding), []Evidence{{2_000, 4}, {4_000, 16}})
}

func TestEvidenceTakesAnySoundCounts(t *testing.T) {
	const most = math.MaxInt64
	banding := Banding{Cuts: Cuts{2, 1}, Bands: []Band{{most, most}, {most, 0}, {most, most}, {1, 1}}}
	expectEqual(t, evidenceFor(t, banding), []Evidence{{10_000, 1 << 64}, {0, 0}})
}

func TestEvidenceRefusesUnsoundCounts(t *testing.T) {
	sound := Band{5, 2}
	for _, banding := range []Banding{
		{},
		{Bands: []Band{{}}},
		{Bands: []Band{{}, {}}},
		{Bands: []Band{{}, sound, sound}},
		{Cuts: Cuts{1}, Bands: []Band{{}, sound}},
		{Cuts: Cuts{1}, Bands: []Band{{}, {}, sound}},
		{Cuts: Cuts{1}, Bands: []Band{{}, sound, {}}},
	} {
		_, err := MeasureEvidence(banding)
		expectError(t, err, ErrInvalidCounts)
	}
	for _, unsound := range []Band{{-1, 0}, {5, -1}, {-2, -3}, {5, 6}, {0, 1}} {
		for number := range 3 {
			bands := []Band{sound, sound, sound}
			bands[number] = unsound
			_, err := MeasureEvidence(Banding{Cuts: Cuts{1}, Bands: bands})
			expectError(t, err, ErrInvalidCounts)
		}
	}
}
