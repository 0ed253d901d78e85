# restate
When prices rise fast, the books can show a profit on goods that were sold at a real loss. This library takes columns of dated purchases, sales and returns, splices your price index series, matches each sale to the oldest purchases, and restates everything in one closing month's money. It's written in Stet, for an accounting job in Go.

## Try it
You need Stet, Go 1.22 or later, and a C compiler.

```sh
stet release restate.stet --lib c -o hosts/go/lib
cd hosts/go
go run ./demo
```
```text
      date        movement  in the books  restated cost  real margin  stock value
  20240110   buy 10 drills       1000.00        1564.92         0.00         0.00
  20240205      buy 6 saws        900.00        1173.69         0.00       782.46
  20240312   buy 10 drills       1400.00        1587.60         0.00      1270.08
  20240418  sell 12 drills       1600.00        1882.44      -214.79         0.00
  20240520     sell 2 saws        500.00         391.23       108.77         0.00
```
In the books, the 12 drills cost 1280.00 and made 320.00. In May's money they lost 214.79. `go test ./...` runs the Go tests.

The library is linked by cgo, so a job can't be built with `-linkmode=internal`. The path of hosts/go may have a space, but cgo rejects some other characters, as in `año (1)`.

## Call it from Go
Build the library as above. Then, in your job's module, run `go mod edit -require restate@v0.0.0 -replace restate=DIR`, where DIR is the path of hosts/go. This program restates a purchase, a sale and a return in the money of May 2024.

```go
package main

import (
	"fmt"
	"log"

	"restate"
)

func main() {
	movements := restate.Movements{
		Products:   []int64{7, 7, 7},
		Dates:      []int64{20240115, 20240320, 20240410},
		Kinds:      []restate.Kind{restate.Purchase, restate.Sale, restate.CustomerReturn},
		Quantities: []int64{10, 4, 1},
		Amounts:    []int64{1000_00, 600_00, 150_00}, // Cents, for the whole row.
		Originals:  []int64{-1, -1, 1},               // The return reverses row 1.
	}
	series := []restate.Series{ // Oldest first. March links the two.
		{Months: []int64{202401, 202402, 202403}, Levels: []int64{400, 500, 800}},
		{Months: []int64{202403, 202404, 202405}, Levels: []int64{100, 120, 150}},
	}
	out := restate.NewColumns(len(movements.Products))
	if err := restate.Restate(movements, series, 202405, out); err != nil {
		log.Fatal(err) // out is untouched.
	}
	fmt.Println(out.RestatedCosts, out.RealMargins, out.StockValues)
}
```
```text
[300000 120000 -30000] [0 -30000 11250] [210000 0 0]
```
In May's money, the unit that came back is worth 300.00, and its refund of 150.00 in April is 187.50. So the return's cost is -300.00, and its margin is 112.50.

### Movements
Each movement is one row of the columns. Its date is written YYYYMMDD, and its amount is in cents, for the whole row. The rows may be in any order, but none may be after the closing month. For fractions of a unit, count in a smaller one, such as grams. Books without returns may leave out `Originals`. If yours have any, read [Returns](#returns) before you fill it.

### The price index
Pass the series oldest first, with their months written YYYYMM. A series gives either a level or a [change](#monthly-percentages) for each month. Levels are whole numbers, so drop the decimal point, keeping the same number of places throughout a series.

Each series takes over at its own first month, which the series before it has to list too. If a new series begins in January on a base of December = 100, add that December. If two series begin in the same month, the call is refused with `SameStart`, unless the first of them lists no other month.

A month is never guessed. If the closing month or a movement's month isn't listed, the call is refused with `MissingMonth`.

### Results
Each output column has a row for each movement, in cents of the closing month.

| Kind | `RestatedCosts` | `RealMargins` | `StockValues` |
|-|-|-|-|
| `Purchase` | what it cost | 0 | what's left of it at closing |
| `Sale` | what the goods cost | what it brought in, less that cost | 0 |
| `CustomerReturn` | minus the rise in the stock's value | that rise, less the refund | 0 |
| `SupplierReturn` | minus the fall in the stock's value | the refund, less that fall | 0 |

**Goods sold** are the sum of `RestatedCosts` over the sales and the customer returns. **Purchases** are its sum over the purchases and the supplier returns. For each product, goods sold plus `StockValues` equal purchases.

### Errors
A refused call leaves the output columns untouched. Its error is a `*restate.Error`, whose `Reason` and other fields say which row, series or month is at fault. [errors.go](hosts/go/errors.go) lists the reasons.

[NOTES.md](NOTES.md) has the smaller rules, such as the order in which one day's rows count.

## Monthly percentages
A series may give each month's change, in hundredths of a percent. So 25.5% is 2550, and a fall of 1% is -100. Changes are compounded exactly, and no level is rounded. To try them, make this the body of `main` above.

```go
movements := restate.Movements{
	Products:   []int64{7},
	Dates:      []int64{20231215},
	Kinds:      []restate.Kind{restate.Purchase},
	Quantities: []int64{1},
	Amounts:    []int64{10_000_000_00},
}
series := []restate.Series{{ // It begins in December 2023.
	Months:  []int64{202401, 202402, 202403, 202404, 202405},
	Changes: []int64{2060, 1320, 1100, 880, 420}, // 20.6%, 13.2% and so on.
}}
out := restate.NewColumns(1)
if err := restate.Restate(movements, series, 202405, out); err != nil {
	log.Fatal(err)
}
fmt.Println(out.RestatedCosts)
```
```text
[1717961108]
```
**A series of changes begins in the month before its earliest change,** so that's the month that the series before it has to list. Changes from February therefore begin in January, and can't follow levels for January to May. A call may mix series of changes and of levels, but one series can't have both.

**Give every month a change,** even if it's 0. A series may skip a month, but the call is refused with `MissingMonth` if that month is needed. While the series is in force, that's a movement's own month, the closing month, and each month between them.

## Returns
A return's amount is what was refunded, and its original is the row of the sale or purchase that it reverses, counted from 0. Other rows ignore `Originals`. A customer return puts units back into the purchases that its sale took them from, the last taken first. With a quantity of 0, it's a credit note. A supplier return takes what's left of its own purchase, and any more from the oldest held.

**Start `Originals` at -1 in every row,** so that a return whose original you forget to set is refused, with `BadOriginal`. Go fills a new column with zeros, and a 0 means row 0. If the return could reverse that row, the library can't tell that you forgot, and gives you wrong figures with no warning.

**A full refund from a supplier can show a loss,** or a gain, even with no inflation. If sales have already been charged for that purchase's units, the return is charged for other ones, since it never changes an earlier row. So read its margin together with the sales before it. Buy one unit for 100 and one for 900, sell one for 500, and send the first purchase back for 100. The sale's margin is 400 and the return's is -800, which come to the -400 of selling the dearer unit. A customer's later return can also put stock back on a purchase that was sent back in full. Here, undoing the sale gives the first purchase a stock value of 100.

## Opening stock
Opening stock may stand in for a product's history. Enter it as purchases with their original dates.

**It can't take a return of goods that had gone before the opening,** since its rows can't say what those cost. So a customer's return of a sale from before it is refused, with `BadOriginal`, and so is a supplier return of more than was left of an opening purchase, with `TooManyReturned`. Pass the whole history of just the products that have such returns, and keep opening stock for the rest. Don't enter the return as a purchase instead, since that values the goods at the refund, and loses the return's margin.

## Size
- **A million movements took about 0.6 s,** and ten million about 8 s and under 2 GB, counting the columns.
- **Returns add a little.** A million movements with a tenth of them returns took about 0.8 s. Books that were made to be slow, such as those whose whole stock keeps being sold and returned, took up to 1.6 s in the tests, and the slowest that anyone has found took 3.5 s.
- **Thousands of series are slow.** Time and memory grow with the square of their number or faster: 4,800 with 19-digit levels took 9 s and 0.6 GB.
- **A very long series of changes slows every row,** even if the movements are all in one month. A million movements took about 0.9 s with 20 years of changes, and 3 s with a century, but 40,000 rows in one month took 9 s with 90,000 changes.
- **It also costs more for each month that has movements.** Time and memory grow with the number of changes times the number of such months, or faster: 12,000 of each took 19 s and 0.7 GB. Changes for all 9,000 years of the calendar took 3 s, with movements in ten months.

## What's proved
These hold for every input to `restate` in [restate.stet](restate.stet), which is the function that Go calls. A product's rows take *turns* by date, and within a day in the order that [NOTES.md](NOTES.md) gives. The series *in force* in a month is the last one that has begun by then.

**The figures**
- For each product, the restated costs of sales and customer returns, plus the remaining stock, equal the restated costs of purchases and supplier returns, to the cent.
- Returns against a row never total more than its quantity, and no purchase ever has more left than was bought, or less than nothing.
- What was paid, received or refunded in each row is restated to the nearest cent, and no level or link is rounded. A margin is the difference between that and the value of the row's goods. [price_index_rules.stet](src/price_index_rules.stet) says what splicing and compounding mean.
- If one series is in force from an amount's month until closing, the amount follows that series alone: its levels for those two months, or its change for each month after the amount's own. That still holds if the next series takes over in the closing month, so its new base doesn't show as inflation.
- In a call that succeeds, each series that lists two months or more is in force in its own first month, so none is ignored because another begins with it.
- A sale takes the oldest units held at its turn, and a return moves the units [described above](#returns). Each one's cost comes from the change in the stock's value. What's left of a purchase is its units' share of its cost, to the nearest cent. [ledger.stet](src/ledger.stet) gives the rule, which fixes every cost, margin and stock value.
- A sale or a return values its units, on average, between the lowest and the highest restated cost per unit of that product's purchases up to that day. The lowest is rounded down to a cent, and the highest up.
- A return's cost is never positive, and no other cost is negative. What's left of a purchase is worth between nothing and what it cost.

**Refusals**
- A refused call leaves all three columns untouched.
- A call succeeds if and only if it has none of these problems: columns of different lengths; a bad closing month, date, quantity, amount or original; a movement after closing; a malformed or unlinked series; a series that begins in the same month as the one before it, where that one lists another month too; a missing month; a sale or supplier return of more than is held at its turn; too many units returned; or an overflow. A refusal names a problem that's really there, at the row, series or month that it gives. [books.stet](src/books.stet) leads to each one's definition.
- A month is missing if it's the closing month or a movement's, and the series in force then doesn't list it. It's also missing if it comes between a movement and closing, and the series in force then gives changes, but doesn't list it. So no month is guessed.
- An overflow is a restated amount, or the value that one sale or return moves, of more than 2^63 - 1 cents.
- A call only succeeds if no product's stock ends any day below zero. That isn't always enough in books with returns, where a sale can be short at its turn, before a return later that day.
- A row that's reported as not held, or as returning too many, is the first such row in turn, of the lowest-numbered product that has one.

**Also, in books without returns**
- Each sale costs what its own units did, where a product's nth unit sold is its nth unit bought. [costing.stet](src/costing.stet) gives that simpler rule, which fixes the same figures.
- No value is taken from a purchase while an older one of that product has any left.
- If a sale is reported as not held, its product's stock does end that day below zero, and it's the first sale whose last unit hadn't been bought.

Every call ends, and none panics, unless memory runs out.

### Where the proofs stop
- A sale's or a return's cost and margin aren't promised to the nearest cent. Each purchase is rounded first, and those roundings add up in a row that draws on many. [NOTES.md](NOTES.md) has an example.
- The proofs don't cover a call that Go reports as `BadKind` or `Stopped`. That the columns are untouched after an unknown kind or shared memory is only tested, and running out of memory isn't tested.
- They rely on Stet's own libraries, such as its big integers, its calendar and its sort. Some of that code is assumed to work as its authors say.
- They say nothing of time or memory, of the Go wrapper, or of an error's wording.
- If books have problems of several kinds, they don't say which is reported.

## What's only tested
- Tests check that the proved rules are the ones that were meant. All three columns are compared with a model that moves one unit at a time, on 6,000 random sets of books without returns and 12,000 with returns added, and on more with `stet test --for 5m`. Half of them have dates from the years 1000 to 9999, and quantities and amounts up to the limit.
- Series of changes, alone and mixed with levels, are compared with that model on 6,000 more, many of which have gaps. Examples check which of several skipped months is named.
- A refusal's message doesn't speak only of levels to a caller who passed changes, or the other way round.
- Taking a return out of the books doesn't change the cost or margin of a row that comes before it.
- The built library is called from Go. All three columns are compared with a model in Go's big integers, on a million movements and on 20,000 small sets of books with numbers of any size, both with and without returns. A million rows have to take less than 20 s. One test has a chain of 1,200 series. Others have a million movements with 20 years of changes, and a series with a change for every month up to the year 9999.
- The Go wrapper's tests cover each error's fields and wording, calls from several goroutines, and each column in each kind of memory, such as a struct's array or a mapping.
- A job in a module of its own is built and run, with and without `go mod vendor`.

## What's checked at run time
Each call checks that no output column shares memory with another column or a series, and that each kind is one of the four. The proofs take both for granted.

## Working on it
[AGENTS.md](AGENTS.md) says where things are in the code, and how to prove and test a change.
