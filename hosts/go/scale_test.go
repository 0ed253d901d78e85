package restate

import (
	"flag"
	"math"
	"math/big"
	"math/rand"
	"reflect"
	"slices"
	"sync"
	"testing"
	"time"
)

var rows = flag.Int("rows", 1_000_000, "how many movements TestLargeBooks restates")

const (
	monthsPerSeries = 60
	seriesCount     = 4
	lastMonth       = monthsPerSeries * seriesCount
)

// monthSince returns the nth month after January of a year.
func monthSince(year, n int) int64 { return int64((year+n/12)*100 + n%12 + 1) }

// month returns the nth month after January 2005, when most of these books begin.
func month(n int) int64 { return monthSince(2005, n) }

// inflation makes twenty years of series whose levels have 12 decimal places, so that a spliced
// ratio is far beyond 128 bits. It also returns the exact growth from each month to the last, which
// it works out by chaining monthly changes, and not by splicing.
func inflation(rng *rand.Rand) ([]Series, map[int64]*big.Rat) {
	series := make([]Series, seriesCount)
	changes := make([]*big.Rat, 0, lastMonth)
	for s := range series {
		level := 100e12 + rng.Int63n(100e12)
		series[s] = Series{Months: []int64{month(s * monthsPerSeries)}, Levels: []int64{level}}
		for n := 1; n <= monthsPerSeries; n++ {
			next := level + rng.Int63n(level/12) - level/100
			changes = append(changes, big.NewRat(next, level))
			series[s].Months = append(series[s].Months, month(s*monthsPerSeries+n))
			series[s].Levels = append(series[s].Levels, next)
			level = next
		}
	}

	growth := map[int64]*big.Rat{month(lastMonth): big.NewRat(1, 1)}
	for n := lastMonth - 1; n >= 0; n-- {
		growth[month(n)] = new(big.Rat).Mul(changes[n], growth[month(n+1)])
	}
	return series, growth
}

// randomJob makes shuffled books in which no sale is for more than is held.
func randomJob(size, products int, seed int64) (job, map[int64]*big.Rat) {
	rng := rand.New(rand.NewSource(seed))
	series, growth := inflation(rng)
	column := func() []int64 { return make([]int64, size) }
	m := Movements{column(), column(), make([]Kind, size), column(), column(), nil}
	held := make([]int64, products)
	for n, row := range rng.Perm(size) {
		day := n * (lastMonth + 1) * 28 / size
		product := rng.Intn(products)
		m.Products[row], m.Dates[row] = int64(product), month(day/28)*100+int64(day%28+1)
		m.Amounts[row] = rng.Int63n(10_000_000_00)
		if quantity := 1 + rng.Int63n(1000); quantity <= held[product] && rng.Intn(2) == 0 {
			m.Kinds[row], m.Quantities[row] = Sale, quantity
			held[product] -= quantity
		} else {
			m.Kinds[row], m.Quantities[row] = Purchase, quantity
			held[product] += quantity
		}
	}
	return job{m, series, month(lastMonth), NewColumns(size)}, growth
}

// jobWithReturns makes good books in which about a tenth of the rows are returns, of rows of any
// age. A sale may be for as much as `reach` purchases.
func jobWithReturns(size, products int, reach, seed int64) (job, map[int64]*big.Rat) {
	rng := rand.New(rand.NewSource(seed))
	series, growth := inflation(rng)
	j := job{series: series, closing: month(lastMonth), out: NewColumns(size)}
	held, returnable := make([]int64, products), make([]int64, size)

	// A row may not count on what a later step of its day brings in, so this waits for the next day.
	var comingBack []int
	for row := 0; row < size; row++ {
		day := row * (lastMonth + 1) * 28 / size
		date, amount := month(day/28)*100+int64(day%28+1), rng.Int63n(10_000_000_00)
		if row > 0 && j.Dates[row-1] < date {
			for _, back := range comingBack {
				held[j.Products[back]] += j.Quantities[back]
			}
			comingBack = nil
		}

		if row > 0 && rng.Intn(9) == 0 {
			original := row - 1 - rng.Intn(row)>>rng.Intn(20)
			product, quantity := j.Products[original], rng.Int63n(returnable[original]+1)
			if kind := j.Kinds[original]; kind == Sale || kind == Purchase && 0 < quantity && quantity <= held[product] {
				j.add(reversing(kind), product, date, quantity, amount, original)
				returnable[original] -= quantity
				if kind == Sale {
					comingBack = append(comingBack, row)
				} else {
					held[product] -= quantity
				}
				continue
			}
		}

		product, kind, quantity := int64(rng.Intn(products)), Purchase, 1+rng.Int63n(1000)
		if sold := 1 + rng.Int63n(1000*reach); sold <= held[product] && rng.Int63n(1+reach) == 0 {
			kind, quantity = Sale, sold
			held[product] -= sold
		} else {
			held[product] += quantity
		}
		j.add(kind, product, date, quantity, amount, -1)
		returnable[row] = quantity
	}
	return j, growth
}

// expectBalanced runs a large job, which may take seconds, and can't lose a cent.
func expectBalanced(t *testing.T, j job) {
	t.Helper()
	start := time.Now()
	if err := j.run(); err != nil {
		t.Fatal(err)
	}
	took := time.Since(start)

	unaccounted, returns := map[int64]int64{}, 0
	for row, product := range j.Products {
		kind := j.Kinds[row]
		if kind == Sale || kind == CustomerReturn {
			unaccounted[product] -= j.out.RestatedCosts[row]
		} else {
			unaccounted[product] += j.out.RestatedCosts[row] - j.out.StockValues[row]
		}
		if kind == CustomerReturn || kind == SupplierReturn {
			returns++
		}
	}
	for product, cents := range unaccounted {
		if cents != 0 {
			t.Fatalf("product %d is out by %d cents", product, cents)
		}
	}

	t.Logf("%d rows of %d products, with %d returns, took %v", len(j.Products), len(unaccounted), returns, took)
	if limit := time.Duration(len(j.Products)) * 20 * time.Microsecond; took > limit {
		t.Errorf("that's more than %v", limit)
	}
}

func TestLargeBooks(t *testing.T) {
	for _, products := range []int{1, 50_000} {
		j, growth := randomJob(*rows, products, 1)
		expectBalanced(t, j)
		for row, amount := range j.Amounts {
			cost, margin, factor := j.out.RestatedCosts[row], j.out.RealMargins[row], growth[j.Dates[row]/100]
			if restated := nearest(amount, factor.Num(), factor.Denom()).Int64(); cost+margin != restated {
				t.Fatalf("row %d has cost %d and margin %d, but is worth %d", row, cost, margin, restated)
			}
		}
		if want, refusal := modeled(j, growth); refusal != nil || !reflect.DeepEqual(j.out, want) {
			t.Fatalf("with %d products, the columns aren't the model's", products)
		}
	}
}

func TestLargeBooksWithReturns(t *testing.T) {
	for _, shape := range [][2]int{{1, 1}, {1, 30}, {50_000, 1}} {
		j, growth := jobWithReturns(*rows, shape[0], int64(shape[1]), 5)
		expectBalanced(t, j)
		if want, refusal := modeled(j, growth); refusal != nil || !reflect.DeepEqual(j.out, want) {
			t.Fatalf("%v: the columns aren't the model's", shape)
		}
	}
}

// churn makes books of one product, in which nearly every purchase is sold and comes back, over and
// over. A tenth of the rows are returns. If `combed`, there are many small sales first, and every
// other one is returned, so that the stock is full of gaps.
func churn(size int, combed bool, seed int64) (job, map[int64]*big.Rat) {
	rng := rand.New(rand.NewSource(seed))
	series, growth := inflation(rng)
	j := job{series: series, closing: month(lastMonth), out: NewColumns(size)}
	held := int64(0)
	add := func(kind Kind, day, quantity int64, original int) int {
		j.add(kind, 1, j.closing*100+day, quantity, rng.Int63n(1000_00), original)
		return len(j.Kinds) - 1
	}

	teeth := 0
	if combed {
		teeth = size / 25
	}
	for ; len(j.Kinds) < size*8/10-teeth; held += 3 {
		add(Purchase, 1, 3, -1)
	}
	for n := 0; n < teeth; n++ {
		add(CustomerReturn, 3, 2, add(Sale, 2, 2, -1))
		add(Sale, 2, 2, -1)
		held -= 2
	}
	for len(j.Kinds) < size {
		quantity := held - rng.Int63n(held/2)
		if sale := add(Sale, 4, quantity, -1); len(j.Kinds) < size {
			kept := rng.Int63n(2)
			add(CustomerReturn, 4, quantity-kept, sale)
			held -= kept
		}
	}
	return j, growth
}

// Moving one purchase at a time, as the model does, would take hours for a million of these rows.
func TestGoodsThatKeepComingBack(t *testing.T) {
	for _, combed := range []bool{false, true} {
		if small, growth := churn(3000, combed, 6); compared(t, small, growth) != "filled" {
			t.Fatal("good books were refused")
		}

		j, _ := churn(*rows, combed, 7)
		expectBalanced(t, j)
	}
}

// Books of this size tie their goods into bundles that are many levels deep.
func TestManyBooksWithReturns(t *testing.T) {
	for seed := int64(0); seed < 200; seed++ {
		if j, growth := jobWithReturns(2000, 1, 1+seed%40, seed); compared(t, j, growth) != "filled" {
			t.Fatalf("seed %d: good books were refused", seed)
		}
	}
}

// The goroutines share their inputs, and some of their calls are refused or stopped.
func TestCallsAtOnce(t *testing.T) {
	alone, _ := randomJob(2000, 20, 2)
	if err := alone.run(); err != nil {
		t.Fatal(err)
	}

	var group sync.WaitGroup
	for n := 0; n < 8; n++ {
		group.Add(1)
		go func() {
			defer group.Done()
			for round := 0; round < 20; round++ {
				good := alone
				good.out = NewColumns(len(good.Products))
				refused, overlapping := good, good
				refused.closing = month(lastMonth + 1)
				overlapping.out.RealMargins = good.out.StockValues
				if good.run() != nil || refused.run() == nil || overlapping.run() == nil {
					t.Error("a call ended differently among others")
				}
				if !reflect.DeepEqual(good.out, alone.out) {
					t.Error("a call gave different columns among others")
				}
			}
		}()
	}
	group.Wait()
}

// A century with a new base every month, in which prices go up and then come back down.
func TestLongChainOfSeries(t *testing.T) {
	const count = 1200
	series := make([]Series, count)
	m := Movements{}
	for n := range series {
		levels := []int64{math.MaxInt64 - 1e16 - int64(min(n, count-1-n)), math.MaxInt64}
		if n >= count/2 {
			slices.Reverse(levels)
		}
		series[n] = Series{Months: []int64{month(n), month(n + 1)}, Levels: levels}
		m.Products = append(m.Products, 1)
		m.Dates = append(m.Dates, month(n)*100+1)
		m.Kinds = append(m.Kinds, Purchase)
		m.Quantities = append(m.Quantities, 1)
		m.Amounts = append(m.Amounts, math.MaxInt64)
	}

	out := NewColumns(count)
	if err := Restate(m, series, month(count), out); err != nil {
		t.Fatal(err)
	}
	if out.RestatedCosts[0] != math.MaxInt64 {
		t.Errorf("the first month's money changed its value, to %d", out.RestatedCosts[0])
	}
	for n := 1; n < count; n++ {
		if cost := out.RestatedCosts[n]; cost == math.MaxInt64 || cost != out.RestatedCosts[count-n] {
			t.Fatalf("month %d has cost %d, and its mirror image %d", n, cost, out.RestatedCosts[count-n])
		}
	}
}
