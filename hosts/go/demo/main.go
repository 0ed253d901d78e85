// Demo closes an importer's books for May 2024. The figures are made up.
package main

import (
	"fmt"
	"io"
	"log"
	"os"
	"text/tabwriter"

	"restate"
)

const drills, saws = 0, 1

var productNames = []string{drills: "drills", saws: "saws"}

var movements = restate.Movements{
	Products:   []int64{drills, saws, drills, drills, saws},
	Dates:      []int64{20240110, 20240205, 20240312, 20240418, 20240520},
	Kinds:      []restate.Kind{restate.Purchase, restate.Purchase, restate.Purchase, restate.Sale, restate.Sale},
	Quantities: []int64{10, 6, 10, 12, 2},
	Amounts:    []int64{1000_00, 900_00, 1400_00, 1600_00, 500_00},
}

// The index was given a new base in March, which both series list. Levels have one decimal place.
var series = []restate.Series{
	{Months: []int64{202401, 202402, 202403}, Levels: []int64{400_0, 480_0, 552_0}},
	{Months: []int64{202403, 202404, 202405}, Levels: []int64{100_0, 108_8, 113_4}},
}

func main() {
	if err := report(os.Stdout); err != nil {
		log.Fatal(err)
	}
}

func report(w io.Writer) error {
	out := restate.NewColumns(len(movements.Products))
	if err := restate.Restate(movements, series, 202405, out); err != nil {
		return err
	}

	table := tabwriter.NewWriter(w, 0, 0, 2, ' ', tabwriter.AlignRight)
	fmt.Fprintln(table, "date\tmovement\tin the books\trestated cost\treal margin\tstock value\t")
	for row, product := range movements.Products {
		verb := "buy"
		if movements.Kinds[row] == restate.Sale {
			verb = "sell"
		}
		fmt.Fprintf(table, "%d\t%s %d %s\t%s\t%s\t%s\t%s\t\n",
			movements.Dates[row], verb, movements.Quantities[row], productNames[product],
			pesos(movements.Amounts[row]), pesos(out.RestatedCosts[row]),
			pesos(out.RealMargins[row]), pesos(out.StockValues[row]))
	}
	return table.Flush()
}

func pesos(cents int64) string {
	if cents < 0 {
		return "-" + pesos(-cents)
	}
	return fmt.Sprintf("%d.%02d", cents/100, cents%100)
}
