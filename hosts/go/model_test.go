package restate

import (
	"container/heap"
	"errors"
	"math"
	"math/big"
	"math/rand"
	"reflect"
	"slices"
	"testing"
)

// nearest rounds a times b over c, with a half going up.
func nearest(a int64, b, c *big.Int) *big.Int {
	n := new(big.Int).Mul(big.NewInt(a), b)
	n.Add(n.Lsh(n, 1), c)
	return n.Rsh(n.Div(n, c), 1)
}

// turn returns numbers that put a row in its place among the rest.
func (j job) turn(row int) [5]int64 {
	step, group, within := int64(0), int64(row), int64(0)
	switch j.Kinds[row] {
	case Sale:
		step = 2
	case CustomerReturn:
		step = 1
		if sale := j.Originals[row]; j.Dates[sale] == j.Dates[row] {
			step, group, within = 2, sale, 1+int64(row)
		}
	case SupplierReturn:
		step = 3
	}
	return [5]int64{j.Products[row], j.Dates[row], step, group, within}
}

// queue is a heap of purchases' turns. It may hold one twice, or one that has nothing left.
type queue []int

func (q queue) Len() int           { return len(q) }
func (q queue) Less(a, b int) bool { return q[a] < q[b] }
func (q queue) Swap(a, b int)      { q[a], q[b] = q[b], q[a] }
func (q *queue) Push(turn any)     { *q = append(*q, turn.(int)) }
func (q *queue) Pop() any          { *q = (*q)[:len(*q)-1]; return nil }

// modeled works out a job's columns in Go's big integers, one purchase at a time. It stops at the
// first overflow, short row or return of too many, and expects the rest of the job to be good.
func modeled(j job, growth map[int64]*big.Rat) (Columns, *Error) {
	out := NewColumns(len(j.Products))
	restated := make([]int64, len(j.Products))
	order := make([]int, len(j.Products))
	for row, amount := range j.Amounts {
		factor := growth[j.Dates[row]/100]
		cents := nearest(amount, factor.Num(), factor.Denom())
		if !cents.IsInt64() {
			return out, &Error{Reason: Overflow, Row: row}
		}
		restated[row], order[row] = cents.Int64(), row
	}

	keys := make([][5]int64, len(order))
	for row := range keys {
		keys[row] = j.turn(row)
	}
	slices.SortFunc(order, func(a, b int) int { return slices.Compare(keys[a][:], keys[b][:]) })

	type draw struct {
		lot   int
		units int64
	}
	var held queue
	turns, draws := make([]int, len(order)), make([][]draw, len(order))
	left, returnable := slices.Clone(j.Quantities), slices.Clone(j.Quantities)
	for turn, row := range order {
		if turn > 0 && j.Products[order[turn-1]] != j.Products[row] {
			held = nil
		}
		kind, original := j.Kinds[row], -1
		if kind == Purchase {
			out.RestatedCosts[row], out.StockValues[row], turns[row] = restated[row], restated[row], turn
			heap.Push(&held, turn)
			continue
		}
		if kind != Sale {
			original = int(j.Originals[row])
			if returnable[original] -= j.Quantities[row]; returnable[original] < 0 {
				return out, &Error{Reason: TooManyReturned, Row: row}
			}
		}

		moved := int64(0)
		for wanted := j.Quantities[row]; wanted > 0; {
			var lot int
			var units int64
			if kind == CustomerReturn {
				last := &draws[original][len(draws[original])-1]
				lot, units = last.lot, min(last.units, wanted)
				if last.units -= units; last.units == 0 {
					draws[original] = draws[original][:len(draws[original])-1]
				}
				left[lot] += units
				heap.Push(&held, turns[lot])
			} else {
				for len(held) > 0 && left[order[held[0]]] == 0 {
					heap.Pop(&held)
				}
				if len(held) == 0 {
					return out, &Error{Reason: NotHeld, Row: row}
				}
				if lot = order[held[0]]; kind == SupplierReturn && left[original] > 0 {
					lot = original
				}
				units = min(left[lot], wanted)
				left[lot] -= units
				draws[row] = append(draws[row], draw{lot, units})
			}
			wanted -= units
			worth := nearest(restated[lot], big.NewInt(left[lot]), big.NewInt(j.Quantities[lot])).Int64()
			change := max(out.StockValues[lot]-worth, worth-out.StockValues[lot])
			if change > math.MaxInt64-moved {
				return out, &Error{Reason: Overflow, Row: row}
			}
			moved += change
			out.StockValues[lot] = worth
		}

		out.RestatedCosts[row], out.RealMargins[row] = -moved, restated[row]-moved
		if kind == Sale {
			out.RestatedCosts[row] = moved
		} else if kind == CustomerReturn {
			out.RealMargins[row] = moved - restated[row]
		}
	}
	return out, nil
}

// add appends a row to a job that has originals.
func (j *job) add(kind Kind, product, date, quantity, amount int64, original int) {
	j.Products, j.Dates, j.Kinds = append(j.Products, product), append(j.Dates, date), append(j.Kinds, kind)
	j.Quantities, j.Amounts = append(j.Quantities, quantity), append(j.Amounts, amount)
	j.Originals = append(j.Originals, int64(original))
}

// reversing returns the kind of return that reverses a purchase or a sale.
func reversing(kind Kind) Kind {
	if kind == Sale {
		return CustomerReturn
	}
	return SupplierReturn
}

// compared runs a job, expects what the model gives, and says how the call ended.
func compared(t *testing.T, j job, growth map[int64]*big.Rat) string {
	t.Helper()
	j.out = NewColumns(len(j.Products))
	want, refusal := modeled(j, growth)
	err := j.run()
	if refusal == nil {
		if err != nil || !reflect.DeepEqual(j.out, want) {
			t.Fatalf("%v: got %v and %v, want %v", j.Movements, j.out, err, want)
		}
		return "filled"
	}
	var got *Error
	if !errors.As(err, &got) || got.Reason != refusal.Reason || got.Row != refusal.Row {
		t.Fatalf("%v: got %v, want %#v", j.Movements, err, refusal)
	}
	return map[Reason]string{Overflow: "overflow", NotHeld: "not held", TooManyReturned: "too many"}[got.Reason]
}

// anySize returns a positive number, which is often tiny, and often close to the largest.
func anySize(rng *rand.Rand) int64 {
	small := rng.Int63n(math.MaxInt64) >> rng.Intn(63)
	return []int64{1 + small, math.MaxInt64 - small, 1 + rng.Int63n(math.MaxInt64)}[rng.Intn(3)]
}

// The model in Stet moves one unit at a time, so it can't take a few units from a huge purchase.
func TestQuantitiesAndAmountsOfAnySize(t *testing.T) {
	rng := rand.New(rand.NewSource(3))
	series, growth := inflation(rng)
	outcomes, withReturns := map[string]int{}, map[string]int{}
	returnsRng := rand.New(rand.NewSource(4))
	for round := 0; round < 20_000; round++ {
		j := job{series: series, closing: month(lastMonth), out: NewColumns(1 + rng.Intn(10))}
		for range j.out.RestatedCosts {
			// Purchases tend to come first. An amount is made smaller as far as prices have risen since.
			kind, age := Purchase, rng.Intn(lastMonth+1)>>rng.Intn(8)
			if rng.Intn(3) == 0 {
				kind, age = Sale, age/16
			}
			factor := growth[month(lastMonth-age)]
			amount := nearest(anySize(rng), factor.Denom(), factor.Num())
			if !amount.IsInt64() {
				amount.SetInt64(math.MaxInt64)
			}
			j.Products = append(j.Products, []int64{math.MinInt64, math.MaxInt64}[rng.Intn(8)/7])
			j.Dates = append(j.Dates, month(lastMonth-age)*100+1)
			j.Kinds = append(j.Kinds, kind)
			j.Quantities = append(j.Quantities, anySize(rng))
			j.Amounts = append(j.Amounts, amount.Int64())
		}

		outcome := compared(t, j, growth)
		if outcome != "filled" || slices.Contains(j.Kinds, Sale) {
			outcomes[outcome]++
		}
		if outcome != "filled" {
			continue
		}

		size := len(j.Products)
		j.Originals = make([]int64, size)
		for n := 1 + returnsRng.Intn(6); n > 0; n-- {
			row := returnsRng.Intn(size)
			quantity := 1 + returnsRng.Int63n(j.Quantities[row])>>returnsRng.Intn(3)
			j.add(reversing(j.Kinds[row]), j.Products[row], j.closing*100+1+returnsRng.Int63n(2), quantity, anySize(returnsRng), row)
		}
		withReturns[compared(t, j, growth)]++
	}

	// The comparison shows little unless every outcome is common.
	if min(outcomes["filled"], outcomes["overflow"], outcomes["not held"]) < 1000 {
		t.Errorf("the outcomes were %v", outcomes)
	}
	if min(withReturns["filled"], withReturns["too many"]) < 1000 || min(withReturns["overflow"], withReturns["not held"]) < 20 {
		t.Errorf("with returns, the outcomes were %v", withReturns)
	}
}
