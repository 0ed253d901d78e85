// Package restate restates purchases, sales and returns in one month's money, to separate real margin
// from inflation. The work is done by a Stet library, which has to be built into lib/ first.
package restate

// #cgo LDFLAGS: ${SRCDIR}/lib/librestate.a
// #include <stdlib.h>
// #include "lib/restate.h"
import "C"

import (
	"embed"
	"fmt"
	"runtime"
	"unsafe"
)

// Go only knows of the files in lib/ if they're embedded. This makes its cache notice each new build,
// and `go mod vendor` copy them. The linker leaves the unused copy out of the program.
//
//go:embed lib
var _ embed.FS

// Kind says which way a movement takes goods, and who is on the other side.
type Kind uint8

const (
	Purchase       Kind = C.restate_Kind_purchase
	Sale           Kind = C.restate_Kind_sale
	CustomerReturn Kind = C.restate_Kind_customer_return
	SupplierReturn Kind = C.restate_Kind_supplier_return
)

// Movements are purchases, sales and returns, with one row for each, in any order.
type Movements struct {
	Products   []int64 // Any number that identifies the product.
	Dates      []int64 // YYYYMMDD.
	Kinds      []Kind
	Quantities []int64 // Positive, or 0 for a customer's credit note, and in one unit for each product.
	Amounts    []int64 // Cents paid, received or refunded for the whole row, in its own month's money.

	// For a return, the row of the sale or purchase that it reverses, counted from 0. Other rows
	// ignore it, and books without returns may leave it out.
	//
	// Start this column at -1, so that a forgotten original is refused. A 0 means row 0, so a return
	// that's left at 0 reverses that row if it can, with no warning.
	Originals []int64
}

// Series is a price index on one base. It gives either a level or a change for each of its months.
type Series struct {
	Months []int64 // YYYYMM, in any order.

	// Positive. Only the ratios between levels matter, so drop the decimal point, keeping the same
	// number of places throughout the series.
	Levels []int64

	// In hundredths of a percent, from the calendar month before, and above -10000. So 25.5% is 2550.
	// A series of changes has the month before its earliest change as its first month.
	Changes []int64
}

// Columns are what Restate fills, with a row for each movement, in cents of the closing month.
// A return's cost is minus the value of its goods, and its margin is what it gained or lost.
type Columns struct {
	RestatedCosts []int64 // What a purchase cost, or what the goods in a sale cost.
	RealMargins   []int64 // What a sale brought in, less its cost. It's 0 for a purchase.
	StockValues   []int64 // The value of what's left of a purchase. It's 0 for other rows.
}

// NewColumns returns columns for that many movements.
func NewColumns(rows int) Columns {
	return Columns{make([]int64, rows), make([]int64, rows), make([]int64, rows)}
}

// Restate fills out in the money of the closing month, which is YYYYMM. The series come oldest
// first, and each one's first month has to be in the one before it too. They can't both begin in
// that month, unless the one before lists no other.
//
// If it returns an error, that's an *Error, and out is untouched. It keeps no reference to its
// arguments. Goroutines may call it at once, and share movements and series, but not columns.
func Restate(movements Movements, series []Series, closing int64, out Columns) error {
	// The library would stop at an unknown kind too, but it couldn't say in which row.
	for row, kind := range movements.Kinds {
		if kind > SupplierReturn {
			message := fmt.Sprintf("row %d: the kind isn't Purchase, Sale, CustomerReturn or SupplierReturn", row)
			return &Error{Reason: BadKind, Row: row, message: message}
		}
	}

	// The reason that a call stopped belongs to the thread, so stay on one.
	runtime.LockOSThread()
	defer runtime.UnlockOSThread()

	// The library keeps pointers to its heap, so that has to be in C's memory.
	heap := (*C.restate_Heap)(C.calloc(1, C.sizeof_restate_Heap))
	if heap == nil {
		return outOfMemory()
	}
	defer C.free(unsafe.Pointer(heap))
	defer C.restate_free_heap(heap)

	// The columns are read in place, through structs, and cgo only allows that if they're pinned.
	var pins runtime.Pinner
	defer pins.Unpin()

	// This is in C's memory so that cgo doesn't look through it. It would panic at a column that's
	// an array in a struct, if any other field of that struct held a pointer.
	cMovements := (*C.restate_Movements)(C.calloc(1, C.sizeof_restate_Movements))
	if cMovements == nil {
		return outOfMemory()
	}
	defer C.free(unsafe.Pointer(cMovements))

	*cMovements = C.restate_Movements{
		products:   numbers(&pins, movements.Products),
		dates:      numbers(&pins, movements.Dates),
		kinds:      C.restate_KindSlice{(*C.restate_Kind)(pin(&pins, movements.Kinds)), size(movements.Kinds)},
		quantities: numbers(&pins, movements.Quantities),
		amounts:    C.restate_Decimal2Slice(cents(&pins, movements.Amounts)),
		originals:  numbers(&pins, movements.Originals),
	}
	cSeries := make([]C.restate_Series, len(series))
	for i, one := range series {
		cSeries[i] = C.restate_Series{
			months:  numbers(&pins, one.Months),
			levels:  numbers(&pins, one.Levels),
			changes: numbers(&pins, one.Changes),
		}
	}

	var result C.restate_NothingOrProblem
	status := C.restate_try_restate(
		heap, cMovements, C.restate_SeriesSlice{pin(&pins, cSeries), size(cSeries)}, C.int64_t(closing),
		cents(&pins, out.RestatedCosts), cents(&pins, out.RealMargins), cents(&pins, out.StockValues),
		&result)
	if status != C.restate_RETURNED {
		return stopped()
	}
	if result.kind != C.restate_NothingOrProblem_ok {
		return refused(heap, (*C.restate_Problem)(unsafe.Pointer(&result.anon0)), movements.Kinds)
	}
	return nil
}

func numbers(pins *runtime.Pinner, column []int64) C.restate_IntSlice {
	return C.restate_IntSlice{(*C.int64_t)(pin(pins, column)), size(column)}
}

func cents(pins *runtime.Pinner, column []int64) C.restate_MutableDecimal2Slice {
	return C.restate_MutableDecimal2Slice{(*C.restate_Decimal2)(pin(pins, column)), size(column)}
}

func pin[T any](pins *runtime.Pinner, items []T) *T {
	if len(items) == 0 {
		return nil
	}
	pins.Pin(&items[0])
	return &items[0]
}

func size[T any](items []T) C.size_t { return C.size_t(len(items)) }
