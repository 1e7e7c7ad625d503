package riskbands

import (
	"encoding/json"
	"math"
)

// Cuts are a banding's cut points. They may be infinite, and JSON has no number for that, so
// there it's the string "-Infinity" or "Infinity". The rest are plain numbers.
type Cuts []float64

// MarshalJSON implements json.Marshaler.
func (cuts Cuts) MarshalJSON() ([]byte, error) {
	return json.Marshal(convertAll[jsonCut](cuts))
}

// UnmarshalJSON implements json.Unmarshaler.
func (cuts *Cuts) UnmarshalJSON(data []byte) error {
	var stored []jsonCut
	if err := json.Unmarshal(data, &stored); err != nil {
		return err
	}
	*cuts = convertAll[float64](stored)
	return nil
}

type jsonCut float64

const negativeInfinity, positiveInfinity = `"-Infinity"`, `"Infinity"`

func (cut jsonCut) MarshalJSON() ([]byte, error) {
	switch float64(cut) {
	case math.Inf(-1):
		return []byte(negativeInfinity), nil
	case math.Inf(1):
		return []byte(positiveInfinity), nil
	}
	return json.Marshal(float64(cut))
}

func (cut *jsonCut) UnmarshalJSON(data []byte) error {
	switch string(data) {
	case negativeInfinity:
		*cut = jsonCut(math.Inf(-1))
	case positiveInfinity:
		*cut = jsonCut(math.Inf(1))
	default:
		return json.Unmarshal(data, (*float64)(cut))
	}
	return nil
}

func convertAll[To, From ~float64](values []From) []To {
	var converted []To
	for _, value := range values {
		converted = append(converted, To(value))
	}
	return converted
}
