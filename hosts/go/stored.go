// How results are stored as JSON. Banding and Drift have no methods for that, since a job's record
// that embeds one would then be stored without its own fields.

package riskbands

import (
	"encoding/json"
	"fmt"
	"math"
)

// Cuts are a banding's cut points. They may be infinite, and JSON has no number for that, so
// there it's the string "-Infinity" or "Infinity". The rest are plain numbers.
type Cuts []float64

// MarshalJSON implements json.Marshaler.
func (cuts Cuts) MarshalJSON() ([]byte, error) {
	return json.Marshal(convertAll[jsonCut](cuts))
}

// UnmarshalJSON implements json.Unmarshaler. The whole list may be null, but a cut point may not.
func (cuts *Cuts) UnmarshalJSON(data []byte) error {
	var stored []jsonCut
	if err := json.Unmarshal(data, &stored); err != nil {
		return err
	}
	*cuts = convertAll[float64](stored)
	return nil
}

type jsonCut float64

const negativeInfinity, positiveInfinity = `"-Infinity"`, `"Infinity"`

func (cut jsonCut) MarshalJSON() ([]byte, error) {
	switch float64(cut) {
	case math.Inf(-1):
		return []byte(negativeInfinity), nil
	case math.Inf(1):
		return []byte(positiveInfinity), nil
	}
	return json.Marshal(float64(cut))
}

func (cut *jsonCut) UnmarshalJSON(data []byte) error {
	switch string(data) {
	case negativeInfinity:
		*cut = jsonCut(math.Inf(-1))
	case positiveInfinity:
		*cut = jsonCut(math.Inf(1))
	default:
		return unmarshalNotNull(data, (*float64)(cut), "cut point")
	}
	return nil
}

// UnmarshalJSON implements json.Unmarshaler. Neither the band nor one of its counts may be null.
//
// A record that embeds a Band gets this method too, and only the band is then read. So give the
// field a name.
func (band *Band) UnmarshalJSON(data []byte) error {
	stored := struct{ Rows, Events jsonCount }{jsonCount(band.Rows), jsonCount(band.Events)}
	if err := unmarshalNotNull(data, &stored, "band"); err != nil {
		return err
	}
	*band = Band{Rows: int(stored.Rows), Events: int(stored.Events)}
	return nil
}

// UnmarshalJSON is like that of Band.
func (band *BandDrift) UnmarshalJSON(data []byte) error {
	stored := struct {
		Rows         jsonCount
		Contribution float64
	}{jsonCount(band.Rows), band.Contribution}
	if err := unmarshalNotNull(data, &stored, "band"); err != nil {
		return err
	}
	*band = BandDrift{Rows: int(stored.Rows), Contribution: stored.Contribution}
	return nil
}

type jsonCount int

func (count *jsonCount) UnmarshalJSON(data []byte) error {
	return unmarshalNotNull(data, (*int)(count), "count")
}

// unmarshalNotNull refuses a null, which json.Unmarshal would skip, leaving a zero.
func unmarshalNotNull(data []byte, into any, name string) error {
	if string(data) == "null" {
		return fmt.Errorf("riskbands: a stored %s is null", name)
	}
	return json.Unmarshal(data, into)
}

func convertAll[To, From ~float64](values []From) []To {
	var converted []To
	for _, value := range values {
		converted = append(converted, To(value))
	}
	return converted
}
