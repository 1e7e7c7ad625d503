// Package riskbands turns a numeric column into a few bands whose outcome rates steadily rise or
// fall. A missing value is a NaN.
//
// Columns are used where they lie, and nothing is kept after a call. Any number of goroutines may
// call at once, as long as no column is used while it's being recoded.
package riskbands

import (
	"cmp"
	"errors"
	"fmt"
)

// MissingBand is the number of the band for missing values. Ordinary bands are numbered from 1.
const MissingBand = 0

// Trend says which way the outcome rate goes as the values grow.
type Trend int

const (
	// NoTrend in Limits lets the data decide. In a Banding, it means that all the ordinary bands
	// have the same rate.
	NoTrend Trend = iota
	Rising
	Falling
)

func (trend Trend) String() string {
	switch trend {
	case NoTrend:
		return "no trend"
	case Rising:
		return "rising"
	case Falling:
		return "falling"
	}
	return fmt.Sprintf("Trend(%d)", int(trend))
}

// Limits says what the ordinary bands have to be like. Only MinRows has to be set.
type Limits struct {
	MinRows  int // The fewest rows in a band, which is at least 1.
	MaxRows  int // The most rows in a band. Zero means no limit.
	MaxBands int // The most bands. Zero means 5.

	// FineGroups is the most groups to form before merging. Zero means 100. More give finer cut
	// points, but the time to merge them grows with the square of their number.
	FineGroups int

	Trend Trend

	// MinEvents is the fewest rows in a band whose outcome is true, and also the fewest whose outcome
	// is false. Zero means no limit.
	MinEvents int

	// MinGap is the least difference between the rates of neighboring bands, in basis points, so 250
	// means 2.5 percentage points. It's at most 10,000, and zero means no limit.
	MinGap int

	// MinChiSquare is the least chi-square between neighboring bands. Zero means no limit, and 9 is a
	// good choice, with a MinEvents of 5. Noise still passes those in about 5% to 11% of fits. The
	// textbook 4 doesn't mean 95% confidence, since a fit picks the best of many cuts.
	MinChiSquare int

	// CutStep makes each cut point a whole multiple of it, and at most 10^15 from zero. It's in the
	// column's own units, and is at most 1,000,000,000. Zero means that cut points aren't rounded.
	CutStep int

	// MaxMemory is the most bytes that the fit may hold at a time, beside the column and the
	// outcomes. Zero means 2 GiB plus 32 bytes for each row of the column.
	MaxMemory int
}

// memoryFor returns the most bytes that a fit of that many rows may hold.
func (limits Limits) memoryFor(rows int) int {
	return cmp.Or(limits.MaxMemory, 2<<30+32*rows)
}

// Band counts the rows in a band, and how many of them had the outcome true.
type Band struct {
	Rows   int
	Events int
}

// Rate returns the share of the band's rows that had the outcome true, or NaN if it has no rows.
func (band Band) Rate() float64 {
	return float64(band.Events) / float64(band.Rows)
}

// Banding is the result of a fit. It's plain data, which the job may store and use again later.
type Banding struct {
	Cuts  Cuts   // The highest value of each ordinary band but the last, rounded up if there's a CutStep.
	Bands []Band // Bands[n] is band number n, so Bands[MissingBand] comes first.
	Trend Trend
}

// Evidence says how much the two bands beside a cut point differ. Its figures are rounded, but are
// never below a MinGap or a MinChiSquare that the bands meet.
type Evidence struct {
	Gap       float64 // The difference between the rates in basis points, which is never negative.
	ChiSquare float64
}

// Drift says how far a later column's spread over the bands is from that of the fitted one.
type Drift struct {
	// Index is the population stability index. By a common rule of thumb, under 0.1 is stable and
	// over 0.25 calls for new bands.
	Index float64
	Bands []BandDrift // Bands[n] is for band number n.
}

// BandDrift is one band's part in a Drift.
type BandDrift struct {
	Rows         int     // How many of the later rows are in the band.
	Contribution float64 // The contributions add up to the Index.
}

// A call that returns one of these errors has changed nothing.
var (
	ErrLengthsDiffer = errors.New("riskbands: the column and the outcomes differ in length")
	ErrInvalidLimits = errors.New("riskbands: MinRows must be at least 1 and at most MaxRows, " +
		"no limit may be negative, MinGap must be at most 10,000, CutStep must be at most 1,000,000,000, " +
		"and Trend must be one of the constants")
	ErrTooFewRows   = errors.New("riskbands: fewer than MinRows values are present")
	ErrTooFewEvents = errors.New("riskbands: the rows that have a value hold fewer than MinEvents of one outcome")
	ErrNoBandsFit   = errors.New("riskbands: the fine groups can't be merged into bands within the limits; " +
		"try raising MaxRows, MaxBands or FineGroups, or lowering MinEvents, MinGap, MinChiSquare or CutStep")
	ErrInvalidCuts   = errors.New("riskbands: the cut points must be strictly ascending numbers")
	ErrInvalidCounts = errors.New("riskbands: the banding needs a count for each band, " +
		"with none negative; drift needs a total from 1 to math.MaxInt64, " +
		"and evidence needs rows in each ordinary band, and no more events than rows in any band")
	ErrNoLaterRows = errors.New("riskbands: the later column is empty")
)

// ErrStopped means that the library couldn't finish a call, as when it runs out of memory or a
// column shares memory with another argument.
var ErrStopped = errors.New("riskbands: the call stopped")

// ErrMemoryLimit means that a fit needed more than MaxMemory. The fit has changed nothing, and has
// given its memory back. This error also counts as ErrStopped.
var ErrMemoryLimit = fmt.Errorf("%w: the fit needs more memory than its limit; "+
	"lower FineGroups or MaxBands, or raise MaxMemory", ErrStopped)
