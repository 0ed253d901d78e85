package restate

import (
	"cmp"
	"errors"
	"math"
	"math/big"
	"math/rand"
	"reflect"
	"slices"
	"testing"
)

// nearest rounds a times b over c, with a half going up.
func nearest(a int64, b, c *big.Int) *big.Int {
	n := new(big.Int).Mul(big.NewInt(a), b)
	n.Add(n.Lsh(n, 1), c)
	return n.Rsh(n.Div(n, c), 1)
}

// modeled works out a job's columns in Go's big integers, with a queue of purchases for each
// product. It stops at the first overflow or short sale, and expects the rest of the job to be good.
func modeled(j job, growth map[int64]*big.Rat) (Columns, *Error) {
	out := NewColumns(len(j.Products))
	restated := make([]int64, len(j.Products))
	order := make([]int, len(j.Products))
	for row, amount := range j.Amounts {
		factor := growth[j.Dates[row]/100]
		cents := nearest(amount, factor.Num(), factor.Denom())
		if !cents.IsInt64() {
			return out, &Error{Reason: Overflow, Row: row}
		}
		restated[row], order[row] = cents.Int64(), row
	}

	isSale := [2]int{Sale: 1}
	slices.SortFunc(order, func(a, b int) int {
		return cmp.Or(cmp.Compare(j.Products[a], j.Products[b]), cmp.Compare(j.Dates[a], j.Dates[b]),
			isSale[j.Kinds[a]]-isSale[j.Kinds[b]], a-b)
	})

	queues := map[int64][]int{}
	left := slices.Clone(j.Quantities)
	for _, row := range order {
		product := j.Products[row]
		if j.Kinds[row] == Purchase {
			out.RestatedCosts[row], out.StockValues[row] = restated[row], restated[row]
			queues[product] = append(queues[product], row)
			continue
		}
		for left[row] > 0 {
			if len(queues[product]) == 0 {
				return out, &Error{Reason: NotHeld, Row: row}
			}
			lot := queues[product][0]
			units := min(left[lot], left[row])
			left[lot] -= units
			left[row] -= units
			worth := nearest(restated[lot], big.NewInt(left[lot]), big.NewInt(j.Quantities[lot])).Int64()
			drawn := out.StockValues[lot] - worth
			if drawn > math.MaxInt64-out.RestatedCosts[row] {
				return out, &Error{Reason: Overflow, Row: row}
			}
			out.RestatedCosts[row] += drawn
			out.StockValues[lot] = worth
			if left[lot] == 0 {
				queues[product] = queues[product][1:]
			}
		}
		out.RealMargins[row] = restated[row] - out.RestatedCosts[row]
	}
	return out, nil
}

// anySize returns a positive number, which is often tiny, and often close to the largest.
func anySize(rng *rand.Rand) int64 {
	small := rng.Int63n(math.MaxInt64) >> rng.Intn(63)
	return []int64{1 + small, math.MaxInt64 - small, 1 + rng.Int63n(math.MaxInt64)}[rng.Intn(3)]
}

// The model in Stet moves one unit at a time, so it can't take a few units from a huge purchase.
func TestQuantitiesAndAmountsOfAnySize(t *testing.T) {
	rng := rand.New(rand.NewSource(3))
	series, growth := inflation(rng)
	outcomes := map[string]int{}
	for round := 0; round < 20_000; round++ {
		j := job{series: series, closing: month(lastMonth), out: NewColumns(1 + rng.Intn(10))}
		for range j.out.RestatedCosts {
			// Purchases tend to come first. An amount is made smaller as far as prices have risen since.
			kind, age := Purchase, rng.Intn(lastMonth+1)>>rng.Intn(8)
			if rng.Intn(3) == 0 {
				kind, age = Sale, age/16
			}
			factor := growth[month(lastMonth-age)]
			amount := nearest(anySize(rng), factor.Denom(), factor.Num())
			if !amount.IsInt64() {
				amount.SetInt64(math.MaxInt64)
			}
			j.Products = append(j.Products, []int64{math.MinInt64, math.MaxInt64}[rng.Intn(8)/7])
			j.Dates = append(j.Dates, month(lastMonth-age)*100+1)
			j.Kinds = append(j.Kinds, kind)
			j.Quantities = append(j.Quantities, anySize(rng))
			j.Amounts = append(j.Amounts, amount.Int64())
		}

		want, refusal := modeled(j, growth)
		err := j.run()
		var got *Error
		switch {
		case refusal == nil:
			if err != nil || !reflect.DeepEqual(j.out, want) {
				t.Fatalf("%v: got %v and %v, want %v", j.Movements, j.out, err, want)
			}
			if slices.Contains(j.Kinds, Sale) {
				outcomes["sold"]++
			}
		case !errors.As(err, &got) || got.Reason != refusal.Reason || got.Row != refusal.Row:
			t.Fatalf("%v: got %v, want %#v", j.Movements, err, refusal)
		case got.Reason == Overflow:
			outcomes["overflow"]++
		default:
			outcomes["not held"]++
		}
	}

	// The comparison shows little unless every outcome is common.
	if min(outcomes["sold"], outcomes["overflow"], outcomes["not held"]) < 1000 {
		t.Errorf("the outcomes were %v", outcomes)
	}
}
