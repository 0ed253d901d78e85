package restate_test

import (
	"fmt"
	"log"

	"restate"
)

// This is the example in README.md.
func ExampleRestate() {
	movements := restate.Movements{
		Products:   []int64{7, 7, 7},
		Dates:      []int64{20240115, 20240320, 20240410},
		Kinds:      []restate.Kind{restate.Purchase, restate.Sale, restate.CustomerReturn},
		Quantities: []int64{10, 4, 1},
		Amounts:    []int64{1000_00, 600_00, 150_00}, // Cents, for the whole row.
		Originals:  []int64{-1, -1, 1},               // The return reverses row 1.
	}
	series := []restate.Series{ // Oldest first. March links the two.
		{Months: []int64{202401, 202402, 202403}, Levels: []int64{400, 500, 800}},
		{Months: []int64{202403, 202404, 202405}, Levels: []int64{100, 120, 150}},
	}
	out := restate.NewColumns(len(movements.Products))
	if err := restate.Restate(movements, series, 202405, out); err != nil {
		log.Fatal(err) // out is untouched.
	}
	fmt.Println(out.RestatedCosts, out.RealMargins, out.StockValues)
	// Output: [300000 120000 -30000] [0 -30000 11250] [210000 0 0]
}
