package restate

import (
	"reflect"
	"testing"
)

// A job may read its rows into a batch of fixed arrays, and pass the part that it filled.
func TestColumnInAStructWithPointers(t *testing.T) {
	batch := &struct {
		line    []byte
		amounts [1000]int64
	}{line: make([]byte, 80)}

	j := smallJob()
	j.Amounts = batch.amounts[:copy(batch.amounts[:], j.Amounts)]
	if err := j.run(); err != nil {
		t.Fatal(err)
	}
	if want := []int64{3000_00, 3300_00, 4320_00}; !reflect.DeepEqual(j.out.RestatedCosts, want) {
		t.Errorf("got %v, want %v", j.out.RestatedCosts, want)
	}
}
