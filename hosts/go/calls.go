// All use of C is in this file, since cgo rejects the header's slice types if two files name them.

package riskbands

// #cgo LDFLAGS: ${SRCDIR}/lib/libriskbands.a
// #include <stdlib.h>
// #include "allocator.h"
// #include "lib/riskbands.h"
import "C"

import (
	"cmp"
	"embed"
	"fmt"
	"runtime"
	"unsafe"
)

// Go's build cache ignores an archive in LDFLAGS, but notices when an embedded file changes.
// And `go mod vendor` only copies a subfolder's files if they're embedded.
//
//go:embed lib
var _ embed.FS

func init() {
	C.riskbands_watch_requests()
}

// Fit finds the bands that best predict the outcomes, among those that meet the limits.
func Fit(column []float64, outcomes []bool, limits Limits) (Banding, error) {
	return fitBy(limits, len(column), func(heap *C.riskbands_Heap, limits *C.riskbands_Limits, result *fitResult) status {
		return C.riskbands_try_fit(heap, lendFloats(column), lendBools(outcomes), limits, result)
	})
}

// FitAndRecode is like Fit, and then overwrites each value with the number of its band.
func FitAndRecode(column []float64, outcomes []bool, limits Limits) (Banding, error) {
	return fitBy(limits, len(column), func(heap *C.riskbands_Heap, limits *C.riskbands_Limits, result *fitResult) status {
		return C.riskbands_try_fit_and_recode(heap, lendColumn(column), lendBools(outcomes), limits, result)
	})
}

// Recode overwrites each value with the number of its band. Band n holds the values that are
// above cuts[n-2], up to and including cuts[n-1]. The first and last bands are open-ended.
func Recode(column, cuts []float64) error {
	var result C.riskbands_NothingOrProblem
	return call(func(heap *C.riskbands_Heap) status {
		return C.riskbands_try_recode(heap, lendColumn(column), lendFloats(cuts), &result)
	}, func() error {
		if result.kind != C.riskbands_NothingOrProblem_ok {
			return problemAt(unsafe.Pointer(&result.anon0))
		}
		return nil
	})
}

// MeasureEvidence returns the evidence for each of the banding's cut points, in the same order.
// It only needs the counts, so it works for a banding that was stored.
func MeasureEvidence(banding Banding) ([]Evidence, error) {
	var counts []C.riskbands_Counts
	for _, band := range banding.Bands {
		counts = append(counts, C.riskbands_Counts{rows: C.int64_t(band.Rows), events: C.int64_t(band.Events)})
	}
	bands := C.riskbands_CountsSlice{data: unsafe.SliceData(counts), size: C.size_t(len(counts))}

	var result C.riskbands_EvidenceListOrProblem
	var evidence []Evidence
	err := call(func(heap *C.riskbands_Heap) status {
		return C.riskbands_try_cut_evidence(heap, lendFloats(banding.Cuts), bands, &result)
	}, func() error {
		if result.kind != C.riskbands_EvidenceListOrProblem_ok {
			return problemAt(unsafe.Pointer(&result.anon0))
		}
		evidence = evidenceFromC((*C.riskbands_EvidenceList)(unsafe.Pointer(&result.anon0)))
		return nil
	})
	return evidence, err
}

// MeasureDrift compares a later column with the one that the banding was fitted to. The column has
// to hold values and not band numbers, so measure it before you recode it.
func MeasureDrift(later []float64, banding Banding) (Drift, error) {
	var counts []C.int64_t
	for _, band := range banding.Bands {
		counts = append(counts, C.int64_t(band.Rows))
	}
	fittedRows := C.riskbands_IntSlice{data: unsafe.SliceData(counts), size: C.size_t(len(counts))}

	var result C.riskbands_DriftOrProblem
	var drift Drift
	err := call(func(heap *C.riskbands_Heap) status {
		return C.riskbands_try_drift(heap, lendFloats(later), lendFloats(banding.Cuts), fittedRows, &result)
	}, func() error {
		if result.kind != C.riskbands_DriftOrProblem_ok {
			return problemAt(unsafe.Pointer(&result.anon0))
		}
		drift = driftFromC((*C.riskbands_Drift)(unsafe.Pointer(&result.anon0)))
		return nil
	})
	return drift, err
}

type (
	status    = C.riskbands_TryStatus
	fitResult = C.riskbands_BandingOrProblem
)

// A fit that asks for no more bytes than this in all leaves them with malloc, since returning them
// to the system would only slow the next one.
const smallFit = 64 << 20

// fitBy runs a fit of that many rows within its memory limit.
func fitBy(limits Limits, rows int, export func(*C.riskbands_Heap, *C.riskbands_Limits, *fitResult) status) (Banding, error) {
	cLimits, err := limitsToC(limits)
	if err != nil {
		return Banding{}, err
	}

	var result fitResult
	var banding Banding
	var ending status
	var requests C.riskbands_Requests
	err = call(func(heap *C.riskbands_Heap) status {
		heap.limit = C.size_t(limits.memoryFor(rows))
		C.riskbands_take_requests() // Those so far were other calls'.
		ending = export(heap, &cLimits, &result)
		requests = C.riskbands_take_requests()
		return ending
	}, func() error {
		if result.kind != C.riskbands_BandingOrProblem_ok {
			return problemAt(unsafe.Pointer(&result.anon0))
		}
		banding = bandingFromC((*C.riskbands_Banding)(unsafe.Pointer(&result.anon0)))
		return nil
	})

	ranOut := ending == C.riskbands_OUT_OF_MEMORY
	if ranOut || requests.bytes > smallFit {
		C.riskbands_return_freed_memory()
	}

	// The status is the same if the system refused memory, but then a higher limit wouldn't help.
	if ranOut && !bool(requests.was_refused) {
		return Banding{}, ErrMemoryLimit
	}
	return banding, err
}

var trends = map[Trend]C.riskbands_TrendOrNone{
	NoTrend: {},
	Rising:  {is_some: true, value: C.riskbands_Trend_rising},
	Falling: {is_some: true, value: C.riskbands_Trend_falling},
}

func limitsToC(limits Limits) (C.riskbands_Limits, error) {
	trend, isKnown := trends[limits.Trend]
	if !isKnown || limits.MaxMemory < 0 {
		return C.riskbands_Limits{}, ErrInvalidLimits
	}
	return C.riskbands_Limits{
		min_rows:       C.int64_t(limits.MinRows),
		max_rows:       C.riskbands_IntOrNone{is_some: limits.MaxRows != 0, value: C.int64_t(limits.MaxRows)},
		max_bands:      C.int64_t(cmp.Or(limits.MaxBands, C.riskbands_default_max_bands)),
		fine_groups:    C.int64_t(cmp.Or(limits.FineGroups, C.riskbands_default_fine_groups)),
		trend:          trend,
		min_events:     C.int64_t(limits.MinEvents),
		min_gap:        C.int64_t(limits.MinGap),
		min_chi_square: C.int64_t(limits.MinChiSquare),
		cut_step:       C.int64_t(limits.CutStep),
	}, nil
}

func bandingFromC(found *C.riskbands_Banding) Banding {
	var banding Banding
	for _, cut := range unsafe.Slice(found.cuts.data, found.cuts.size) {
		banding.Cuts = append(banding.Cuts, float64(cut))
	}
	for _, band := range unsafe.Slice(found.bands.data, found.bands.size) {
		banding.Bands = append(banding.Bands, Band{Rows: int(band.rows), Events: int(band.events)})
	}
	switch {
	case !bool(found.trend.is_some):
		banding.Trend = NoTrend
	case found.trend.value == C.riskbands_Trend_rising:
		banding.Trend = Rising
	default:
		banding.Trend = Falling
	}
	return banding
}

func evidenceFromC(found *C.riskbands_EvidenceList) []Evidence {
	var evidence []Evidence
	for _, cut := range unsafe.Slice(found.data, found.size) {
		evidence = append(evidence, Evidence{Gap: float64(cut.gap), ChiSquare: float64(cut.chi_square)})
	}
	return evidence
}

func driftFromC(found *C.riskbands_Drift) Drift {
	drift := Drift{Index: float64(found.index)}
	for _, band := range unsafe.Slice(found.bands.data, found.bands.size) {
		drift.Bands = append(drift.Bands, BandDrift{Rows: int(band.rows), Contribution: float64(band.contribution)})
	}
	return drift
}

var problems = map[C.riskbands_Problem]error{
	C.riskbands_Problem_lengths_differ: ErrLengthsDiffer,
	C.riskbands_Problem_invalid_limits: ErrInvalidLimits,
	C.riskbands_Problem_too_few_rows:   ErrTooFewRows,
	C.riskbands_Problem_too_few_events: ErrTooFewEvents,
	C.riskbands_Problem_no_bands_fit:   ErrNoBandsFit,
	C.riskbands_Problem_invalid_cuts:   ErrInvalidCuts,
	C.riskbands_Problem_invalid_counts: ErrInvalidCounts,
	C.riskbands_Problem_no_later_rows:  ErrNoLaterRows,
}

// problemAt returns the error for the Problem in a result's union.
func problemAt(union unsafe.Pointer) error {
	problem := *(*C.riskbands_Problem)(union)
	err, isKnown := problems[problem]
	if !isKnown {
		panic(fmt.Sprintf("riskbands: problem %d has no Go error", problem))
	}
	return err
}

// call runs an export with a heap of its own. If the export returns, call runs read, which has to
// copy all that it keeps of the result, since the heap is then freed.
func call(export func(*C.riskbands_Heap) status, read func() error) error {
	// The reason for a stop is kept by the thread, and so are the requests for memory.
	runtime.LockOSThread()
	defer runtime.UnlockOSThread()

	// The library points to its heap, so that can't be in Go's memory.
	heap := (*C.riskbands_Heap)(C.malloc(C.sizeof_riskbands_Heap))
	defer C.free(unsafe.Pointer(heap))
	*heap = C.riskbands_Heap{}
	defer C.riskbands_free_heap(heap)

	if export(heap) != C.riskbands_RETURNED {
		return fmt.Errorf("%w: %s", ErrStopped, C.GoString(C.riskbands_stopped()))
	}
	return read()
}

// lendFloats lets the library read values where they lie.
func lendFloats(values []float64) C.riskbands_F64Slice {
	return C.riskbands_F64Slice{
		data: (*C.double)(unsafe.SliceData(values)),
		size: C.size_t(len(values)),
	}
}

func lendBools(values []bool) C.riskbands_BoolSlice {
	return C.riskbands_BoolSlice{
		data: (*C.bool)(unsafe.SliceData(values)),
		size: C.size_t(len(values)),
	}
}

// lendColumn lets the library overwrite a column where it lies.
func lendColumn(column []float64) C.riskbands_MutableF64Slice {
	return C.riskbands_MutableF64Slice{
		data: (*C.double)(unsafe.SliceData(column)),
		size: C.size_t(len(column)),
	}
}
