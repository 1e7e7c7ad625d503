// All use of C is in this file, since cgo rejects the header's slice types if two files name them.

package riskbands

// #cgo LDFLAGS: ${SRCDIR}/lib/libriskbands.a
// #include <stdlib.h>
// #include "lib/riskbands.h"
import "C"

import (
	_ "embed"
	"fmt"
	"runtime"
	"unsafe"
)

// Go's build cache ignores an archive in LDFLAGS, but notices when an embedded file changes.
//
//go:embed lib/libriskbands.a
var _ string

// Recode overwrites each value with the number of its band. Band n holds the values that are
// above cuts[n-2], up to and including cuts[n-1]. The first and last bands are open-ended.
func Recode(column, cuts []float64) error {
	var result C.riskbands_NothingOrProblem
	return call(func(heap *C.riskbands_Heap) C.riskbands_TryStatus {
		return C.riskbands_try_recode(heap, lendColumn(column), lendFloats(cuts), &result)
	}, func() error {
		if result.kind != C.riskbands_NothingOrProblem_ok {
			return problemAt(unsafe.Pointer(&result.anon0))
		}
		return nil
	})
}

var problems = map[C.riskbands_Problem]error{
	C.riskbands_Problem_invalid_cuts: ErrInvalidCuts,
}

// problemAt returns the error for the Problem in a result's union.
func problemAt(union unsafe.Pointer) error {
	problem := *(*C.riskbands_Problem)(union)
	err, isKnown := problems[problem]
	if !isKnown {
		panic(fmt.Sprintf("riskbands: problem %d has no Go error", problem))
	}
	return err
}

// call runs an export with a heap of its own. If the export returns, call runs read, which has to
// copy all that it keeps of the result, since the heap is then freed.
func call(export func(*C.riskbands_Heap) C.riskbands_TryStatus, read func() error) error {
	// The reason for a stop is kept by the thread.
	runtime.LockOSThread()
	defer runtime.UnlockOSThread()

	// The library points to its heap, so that can't be in Go's memory.
	heap := (*C.riskbands_Heap)(C.malloc(C.sizeof_riskbands_Heap))
	defer C.free(unsafe.Pointer(heap))
	*heap = C.riskbands_Heap{}
	defer C.riskbands_free_heap(heap)

	if export(heap) != C.riskbands_RETURNED {
		return fmt.Errorf("%w: %s", ErrStopped, C.GoString(C.riskbands_stopped()))
	}
	return read()
}

// lendFloats lets the library read values where they lie.
func lendFloats(values []float64) C.riskbands_F64Slice {
	return C.riskbands_F64Slice{
		data: (*C.double)(unsafe.SliceData(values)),
		size: C.size_t(len(values)),
	}
}

// lendColumn lets the library overwrite a column where it lies.
func lendColumn(column []float64) C.riskbands_MutableF64Slice {
	return C.riskbands_MutableF64Slice{
		data: (*C.double)(unsafe.SliceData(column)),
		size: C.size_t(len(column)),
	}
}
