// Package riskbands turns a numeric column into a few bands whose outcome rates steadily rise or
// fall. A missing value is a NaN.
//
// Columns are used where they lie, and nothing is kept after a call. Any number of goroutines may
// call at once, as long as no column is used while it's being recoded.
package riskbands

import "errors"

// MissingBand is the number of the band for missing values. Ordinary bands are numbered from 1.
const MissingBand = 0

// A call that returns one of these errors has changed nothing.
var (
	ErrInvalidCuts = errors.New("riskbands: the cut points must be strictly ascending numbers")
)

// ErrStopped means that the library couldn't finish a call, as when it runs out of memory or a
// column shares memory with another argument.
var ErrStopped = errors.New("riskbands: the call stopped")
