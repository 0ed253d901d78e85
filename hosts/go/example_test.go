package restate_test

import (
	"fmt"
	"log"

	"restate"
)

// This is the example in README.md.
func ExampleRestate() {
	movements := restate.Movements{
		Products:   []int64{7, 7, 7},
		Dates:      []int64{20240115, 20240320, 20240410},
		Kinds:      []restate.Kind{restate.Purchase, restate.Sale, restate.CustomerReturn},
		Quantities: []int64{10, 4, 1},
		Amounts:    []int64{1000_00, 600_00, 150_00}, // Cents, for the whole row.
		Originals:  []int64{-1, -1, 1},               // The return reverses row 1.
	}
	series := []restate.Series{ // Oldest first. March links the two.
		{Months: []int64{202401, 202402, 202403}, Levels: []int64{400, 500, 800}},
		{Months: []int64{202403, 202404, 202405}, Levels: []int64{100, 120, 150}},
	}
	out := restate.NewColumns(len(movements.Products))
	if err := restate.Restate(movements, series, 202405, out); err != nil {
		log.Fatal(err) // out is untouched.
	}
	fmt.Println(out.RestatedCosts, out.RealMargins, out.StockValues)
	// Output: [300000 120000 -30000] [0 -30000 11250] [210000 0 0]
}

// This is the series of changes in README.md.
func ExampleRestate_changes() {
	movements := restate.Movements{
		Products:   []int64{7},
		Dates:      []int64{20231215},
		Kinds:      []restate.Kind{restate.Purchase},
		Quantities: []int64{1},
		Amounts:    []int64{10_000_000_00},
	}
	series := []restate.Series{{ // It begins in December 2023.
		Months:  []int64{202401, 202402, 202403, 202404, 202405},
		Changes: []int64{2060, 1320, 1100, 880, 420}, // 20.6%, 13.2% and so on.
	}}
	out := restate.NewColumns(1)
	if err := restate.Restate(movements, series, 202405, out); err != nil {
		log.Fatal(err)
	}
	fmt.Println(out.RestatedCosts)
	// Output: [1717961108]
}
