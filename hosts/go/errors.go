package restate

// #include "lib/restate.h"
import "C"

import (
	"fmt"
	"unsafe"
)

// Reason says why a call was refused. Each one's comment names the fields of Error that it sets.
// BadIndexLevel and ConflictingLevels are also the reasons for bad and conflicting changes.
type Reason int

const (
	UnevenColumns     Reason = C.restate_Problem_uneven_columns
	BadClosingMonth   Reason = C.restate_Problem_bad_closing_month
	BadDate           Reason = C.restate_Problem_bad_date           // Row
	BadQuantity       Reason = C.restate_Problem_bad_quantity       // Row
	NegativeAmount    Reason = C.restate_Problem_negative_amount    // Row
	AfterClosing      Reason = C.restate_Problem_after_closing      // Row
	BadSeries         Reason = C.restate_Problem_bad_series         // Series
	BadIndexMonth     Reason = C.restate_Problem_bad_index_month    // Series, Position
	BadIndexLevel     Reason = C.restate_Problem_bad_index_level    // Series, Position
	ConflictingLevels Reason = C.restate_Problem_conflicting_levels // Series, Position
	NoLink            Reason = C.restate_Problem_no_link            // Series, Month
	MissingMonth      Reason = C.restate_Problem_missing_month      // Month
	NotHeld           Reason = C.restate_Problem_not_held           // Row
	Overflow          Reason = C.restate_Problem_overflow           // Row
	BadOriginal       Reason = C.restate_Problem_bad_original       // Row
	TooManyReturned   Reason = C.restate_Problem_too_many_returned  // Row
	SameStart         Reason = C.restate_Problem_same_start         // Series, Month

	BadKind Reason = -1 // Row
	// Stopped means that an output column shared memory with another column, or that memory ran out.
	Stopped Reason = -2
)

// Error is a refused call. Rows, series and positions in a series are counted from 0.
type Error struct {
	Reason   Reason
	Row      int
	Series   int
	Position int
	Month    int64
	message  string
}

func (e *Error) Error() string { return "restate: " + e.message }

func outOfMemory() *Error { return &Error{Reason: Stopped, message: "out of memory"} }

func stopped() *Error {
	return &Error{Reason: Stopped, message: "the call was stopped: " + C.GoString(C.restate_stopped())}
}

func refused(heap *C.restate_Heap, problem *C.restate_Problem, kinds []Kind) *Error {
	// The text is freed along with the heap.
	var text C.restate_Text
	if C.restate_try_describe(heap, problem, &text) != C.restate_RETURNED {
		return stopped()
	}

	e := &Error{Reason: Reason(problem.kind), message: C.GoStringN(text.data, C.int(text.size))}
	details := unsafe.Pointer(&problem.anon0)
	switch e.Reason {
	case BadDate, BadQuantity, NegativeAmount, AfterClosing, NotHeld, Overflow, BadOriginal, TooManyReturned:
		e.Row = int(*(*C.int64_t)(details))
	case BadSeries:
		e.Series = int(*(*C.int64_t)(details))
	case BadIndexMonth, BadIndexLevel, ConflictingLevels:
		entry := (*C.restate_Entry)(details)
		e.Series, e.Position = int(entry.series), int(entry.position)
	case NoLink, SameStart:
		link := (*C.restate_Link)(details)
		e.Series, e.Month = int(link.series), int64(link.month)
	case MissingMonth:
		e.Month = int64(*(*C.int64_t)(details))
	}

	// The library words this reason for a sale, since a problem doesn't say what kind its row is.
	if e.Reason == NotHeld && kinds[e.Row] == SupplierReturn {
		e.message = fmt.Sprintf("row %d: the return is for more than is in stock on its date", e.Row)
	}
	return e
}
