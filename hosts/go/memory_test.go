package restate

import (
	"fmt"
	"reflect"
	"syscall"
	"testing"
	"unsafe"
)

// A job may read its rows into a batch of fixed arrays, and pass the part that it filled.
func TestColumnInAStructWithPointers(t *testing.T) {
	batch := &struct {
		line    []byte
		amounts [1000]int64
	}{line: make([]byte, 80)}

	j := smallJob()
	j.Amounts = batch.amounts[:copy(batch.amounts[:], j.Amounts)]
	if err := j.run(); err != nil {
		t.Fatal(err)
	}
	if want := []int64{3000_00, 3300_00, 4320_00}; !reflect.DeepEqual(j.out.RestatedCosts, want) {
		t.Errorf("got %v, want %v", j.out.RestatedCosts, want)
	}
}

// room holds any one column of the small job, with a return.
type room [4]int64

type record struct {
	line []byte
	room room
}

var (
	globalRoom   room
	globalRecord record
)

// places returns room in each kind of memory that a job can have.
func places(t *testing.T) map[string]*room {
	mapped, err := syscall.Mmap(-1, 0, 4096, syscall.PROT_READ|syscall.PROT_WRITE, syscall.MAP_ANON|syscall.MAP_PRIVATE)
	if err != nil {
		t.Fatal(err)
	}
	t.Cleanup(func() { syscall.Munmap(mapped) })

	records := make([]record, 10_000)
	records[0].line = make([]byte, 80)
	return map[string]*room{
		"part of a longer slice":        &make([]room, 3)[1],
		"a struct with pointers":        &(&record{line: make([]byte, 80)}).room,
		"a slice of such structs":       &records[5000].room,
		"a global array":                &globalRoom,
		"a global struct with pointers": &globalRecord.room,
		"memory that isn't Go's":        (*room)(unsafe.Pointer(&mapped[0])),
	}
}

func move[T int64 | Kind](column *[]T, to *room) {
	moved := unsafe.Slice((*T)(unsafe.Pointer(to)), len(*column))
	copy(moved, *column)
	*column = moved
}

// Only the numbers in a column matter, and never where the job keeps them.
func TestEveryColumnInEveryKindOfMemory(t *testing.T) {
	columns := map[string]func(j *job, to *room){
		"Products":      func(j *job, to *room) { move(&j.Products, to) },
		"Dates":         func(j *job, to *room) { move(&j.Dates, to) },
		"Kinds":         func(j *job, to *room) { move(&j.Kinds, to) },
		"Quantities":    func(j *job, to *room) { move(&j.Quantities, to) },
		"Amounts":       func(j *job, to *room) { move(&j.Amounts, to) },
		"Originals":     func(j *job, to *room) { move(&j.Originals, to) },
		"Months":        func(j *job, to *room) { move(&j.series[0].Months, to) },
		"Levels":        func(j *job, to *room) { move(&j.series[1].Levels, to) },
		"Changes":       func(j *job, to *room) { move(&j.series[0].Changes, to) },
		"RestatedCosts": func(j *job, to *room) { move(&j.out.RestatedCosts, to) },
		"RealMargins":   func(j *job, to *room) { move(&j.out.RealMargins, to) },
		"StockValues":   func(j *job, to *room) { move(&j.out.StockValues, to) },
	}
	for place, to := range places(t) {
		for column, moveColumn := range columns {
			// The job holds 20 units, so the second of these is refused.
			for _, sold := range []int64{14, 21} {
				plain, moved := smallJob(), smallJob()
				plain.Quantities[2], moved.Quantities[2] = sold, sold
				plain.addReturn(CustomerReturn, 1, 100_00, 2)
				moved.addReturn(CustomerReturn, 1, 100_00, 2)
				if column == "Changes" {
					plain.useChanges()
					moved.useChanges()
				}
				moveColumn(&moved, to)
				if got, want := outcome(moved), outcome(plain); got != want {
					t.Errorf("%s in %s: got %s, want %s", column, place, got, want)
				}
			}
		}
	}
}

// outcome runs a job, and describes how the call ended and what it left.
func outcome(j job) (text string) {
	defer func() {
		if reason := recover(); reason != nil {
			text = fmt.Sprint("a panic: ", reason)
		}
	}()
	err := j.run()
	return fmt.Sprint(err, j)
}
