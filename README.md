# restate
When prices rise fast, the books can show a profit on goods that were sold at a real loss. This library takes columns of dated purchases and sales, splices your price index series, matches each sale to the oldest purchases, and restates everything in one closing month's money. It's written in Stet, for an accounting job in Go.

## Try it
You need Stet, Go 1.22 or later, and a C compiler.

```sh
stet release restate.stet --lib c -o hosts/go/lib
cd hosts/go
go run ./demo
```
```text
      date        movement  in the books  restated cost  real margin  stock value
  20240110   buy 10 drills       1000.00        1564.92         0.00         0.00
  20240205      buy 6 saws        900.00        1173.69         0.00       782.46
  20240312   buy 10 drills       1400.00        1587.60         0.00      1270.08
  20240418  sell 12 drills       1600.00        1882.44      -214.79         0.00
  20240520     sell 2 saws        500.00         391.23       108.77         0.00
```
In the books, the 12 drills cost 1280.00 and made 320.00. In May's money they lost 214.79. `go test ./...` runs the Go tests.

## Call it from Go
Build the library as above. Then, in your job's module, run `go mod edit -require restate@v0.0.0 -replace restate=DIR`, where DIR is the path of hosts/go, and import `"restate"`.

```go
movements := restate.Movements{
	Products:   []int64{7, 7},
	Dates:      []int64{20240115, 20240320},
	Kinds:      []restate.Kind{restate.Purchase, restate.Sale},
	Quantities: []int64{10, 4},
	Amounts:    []int64{1000_00, 600_00}, // Cents, for the whole row.
}
series := []restate.Series{ // Oldest first. March links the two.
	{Months: []int64{202401, 202402, 202403}, Levels: []int64{400, 500, 800}},
	{Months: []int64{202403, 202404, 202405}, Levels: []int64{100, 120, 150}},
}
out := restate.NewColumns(len(movements.Products))
if err := restate.Restate(movements, series, 202405, out); err != nil {
	log.Fatal(err) // out is untouched.
}
fmt.Println(out.RestatedCosts, out.RealMargins, out.StockValues)
// [300000 120000] [0 -30000] [180000 0]
```

Each output column has a row for each movement, in cents of the closing month:

| Column | For a purchase | For a sale |
|-|-|-|
| `RestatedCosts` | what it cost | what the goods cost |
| `RealMargins` | 0 | what it brought in, less that cost |
| `StockValues` | what's left of it at closing | 0 |

- **Movements** may be in any order, but none may be after the closing month. Pass each product's whole history, or enter its opening stock as purchases with their original dates. For fractions of a unit, count in a smaller one, such as grams.
- **Each series** takes over at its own first month, which the series before it has to list too. If a new series begins in January on a base of December = 100, add that December. Levels are whole numbers: drop the decimal point, keeping the same number of places throughout a series.
- **An error** is a `*restate.Error`, whose `Reason` and other fields say which row, series or month is at fault. [errors.go](hosts/go/errors.go) lists them.
- **Size.** A million movements took about 0.6 s, and ten million about 6 s and under 2 GB, counting the columns.

[NOTES.md](NOTES.md) has the smaller rules, and the questions that the specification leaves open.

## What's proved
These hold for every input to `restate` in [restate.stet](restate.stet), which is the function that Go calls.
- For each product, the restated cost of goods sold plus the remaining stock equals the restated purchases, to the cent.
- A refused call leaves all three columns untouched. No call panics, unless memory runs out.
- A call only succeeds if the closing month and every movement's month are listed by the series in force then. A month that's reported as missing isn't listed by it.
- A purchase's restated cost, and a sale's cost plus its margin, are the exact spliced value to the nearest cent.
- A call only succeeds if no product's stock ends any day below zero. If a sale is reported as not held, its product's stock does end that day below zero.
- No value is taken from a purchase while an older one of that product has any left.
- No cost is negative, and what's left of a purchase is worth between nothing and what it cost.

The proofs rely on Stet's own libraries, such as its big integers and its sort.

## What's only tested
- How a product's cost is divided among its sales and its stock. All three columns are compared with a model that moves one unit at a time, on 3,000 random sets of books.
- That malformed dates and series are refused, that an overflow is only reported for a figure that doesn't fit, and that good books are accepted.
- The Go wrapper: its errors, calls from several goroutines, a million movements checked against Go's exact fractions, and a chain of 1,200 series.

Each call checks at run time that no output column shares memory with another column.
