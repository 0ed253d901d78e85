package restate

import (
	"math"
	"math/big"
	"math/rand"
	"reflect"
	"slices"
	"testing"
	"time"
)

// calendarMonths is how many months there are in the years 1000 to 9999.
const calendarMonths = 9000 * 12

// compounded returns the exact growth from each month to the last, for changes that begin in month 1.
func compounded(changes []int64) map[int64]*big.Rat {
	growth := map[int64]*big.Rat{month(len(changes)): big.NewRat(1, 1)}
	for n := len(changes) - 1; n >= 0; n-- {
		step := new(big.Rat).Add(big.NewRat(1, 1), big.NewRat(changes[n], 10000))
		growth[month(n)] = step.Mul(step, growth[month(n+1)])
	}
	return growth
}

// Twenty years of changes, in one series, and then in three.
func TestLargeBooksWithChanges(t *testing.T) {
	rng := rand.New(rand.NewSource(8))
	var months, changes []int64
	for n := 1; n <= lastMonth; n++ {
		months, changes = append(months, month(n)), append(changes, rng.Int63n(900)-100)
	}
	part := func(from, to int) Series { return Series{Months: months[from:to], Changes: changes[from:to]} }

	j, _ := jobWithReturns(*rows, 1000, 1, 9)
	want, refusal := modeled(j, compounded(changes))
	for _, j.series = range [][]Series{{part(0, lastMonth)}, {part(0, 130), part(7, 200), part(200, lastMonth)}} {
		j.out = NewColumns(*rows)
		expectBalanced(t, j)
		if refusal != nil || !reflect.DeepEqual(j.out, want) {
			t.Fatalf("with %d series, the columns aren't the model's", len(j.series))
		}
	}
}

// Prices go up and down by turns, and the purchases are spread evenly from the first month.
func TestLongSeriesOfChanges(t *testing.T) {
	for _, c := range []struct{ months, purchases int }{{1200, 1200}, {4800, 4800}, {calendarMonths, 10}} {
		rng := rand.New(rand.NewSource(10))
		var series Series
		for n := 1; n < c.months; n++ {
			series.Months = append(series.Months, monthSince(1000, n))
			series.Changes = append(series.Changes, rng.Int63n(201)-100)
		}

		j := job{series: []Series{series}, closing: monthSince(1000, c.months-1), out: NewColumns(c.purchases)}
		var want []int64
		top, bottom := big.NewInt(1), big.NewInt(1)
		for n := c.months - 1; n >= 0; n-- {
			if n%(c.months/c.purchases) == 0 {
				amount := rng.Int63n(math.MaxInt64 / 1000)
				j.add(Purchase, 1, monthSince(1000, n)*100+1, 1, amount, -1)
				want = append(want, nearest(amount, top, bottom).Int64())
			}
			if n > 0 {
				top.Mul(top, big.NewInt(10000+series.Changes[n-1]))
				bottom.Mul(bottom, big.NewInt(10000))
			}
		}

		start := time.Now()
		if err := j.run(); err != nil || !slices.Equal(j.out.RestatedCosts, want) {
			t.Errorf("%+v: got %v, or the wrong costs", c, err)
		}
		t.Logf("%+v took %v", c, time.Since(start))
	}
}
