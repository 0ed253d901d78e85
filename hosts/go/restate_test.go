package restate

import (
	"errors"
	"fmt"
	"math"
	"reflect"
	"testing"
)

// job is the arguments of one call.
type job struct {
	Movements
	series  []Series
	closing int64
	out     Columns
}

func (j job) run() error { return Restate(j.Movements, j.series, j.closing, j.out) }

// smallJob has columns that hold an earlier run's figures. Prices double from January to March,
// and go up by half again by May. April is missing.
func smallJob() job {
	return job{
		Movements{
			Products:   []int64{7, 7, 7},
			Dates:      []int64{20240115, 20240301, 20240320},
			Kinds:      []Kind{Purchase, Purchase, Sale},
			Quantities: []int64{10, 10, 14},
			Amounts:    []int64{1000_00, 2200_00, 2500_00},
		},
		[]Series{
			{Months: []int64{202401, 202402, 202403}, Levels: []int64{400, 500, 800}},
			{Months: []int64{202403, 202405}, Levels: []int64{100, 150}},
		},
		202405,
		Columns{[]int64{1, 2, 3}, []int64{4, 5, 6}, []int64{7, 8, 9}},
	}
}

// addReturn adds a row in May to the small job.
func (j *job) addReturn(kind Kind, quantity, refund, original int64) {
	if j.Originals == nil {
		j.Originals = make([]int64, len(j.Products))
	}
	j.Products, j.Dates, j.Kinds = append(j.Products, 7), append(j.Dates, 20240510), append(j.Kinds, kind)
	j.Quantities, j.Amounts = append(j.Quantities, quantity), append(j.Amounts, refund)
	j.Originals = append(j.Originals, original)
	j.out = Columns{append(j.out.RestatedCosts, 1), append(j.out.RealMargins, 2), append(j.out.StockValues, 3)}
}

// useChanges gives the small job's first series as changes, which come to the same levels.
func (j *job) useChanges() {
	j.series[0] = Series{Months: []int64{202402, 202403}, Changes: []int64{2500, 6000}}
}

func TestFillsColumns(t *testing.T) {
	j := smallJob()
	if err := j.run(); err != nil {
		t.Fatal(err)
	}
	want := smallJob()
	want.out = Columns{
		RestatedCosts: []int64{3000_00, 3300_00, 4320_00},
		RealMargins:   []int64{0, 0, -570_00},
		StockValues:   []int64{0, 1980_00, 0},
	}
	if !reflect.DeepEqual(j, want) {
		t.Errorf("got %v, want %v", j, want)
	}
}

func TestFillsColumnsForReturns(t *testing.T) {
	j := smallJob()
	j.addReturn(CustomerReturn, 5, 1000_00, 2)
	j.addReturn(CustomerReturn, 0, 80_00, 2)
	j.addReturn(SupplierReturn, 2, 400_00, 0)
	want := Columns{
		RestatedCosts: []int64{3000_00, 3300_00, 4320_00, -1620_00, 0, -630_00},
		RealMargins:   []int64{0, 0, -570_00, 620_00, -80_00, -230_00},
		StockValues:   []int64{0, 2970_00, 0, 0, 0, 0},
	}
	if err := j.run(); err != nil || !reflect.DeepEqual(j.out, want) {
		t.Errorf("got %v and %v, want %v", j.out, err, want)
	}
}

func TestFillsColumnsFromChanges(t *testing.T) {
	levels, changes := smallJob(), smallJob()
	changes.useChanges()
	if err := errors.Join(levels.run(), changes.run()); err != nil || !reflect.DeepEqual(changes.out, levels.out) {
		t.Errorf("got %v and %v, want %v", changes.out, err, levels.out)
	}
}

func TestNoMovements(t *testing.T) {
	if err := Restate(Movements{}, smallJob().series, 202405, Columns{}); err != nil {
		t.Error(err)
	}
}

func TestRefusalsLeaveColumnsUntouched(t *testing.T) {
	cases := []struct {
		spoil   func(j *job)
		want    Error
		message string
	}{
		{func(j *job) { j.out.StockValues = j.out.StockValues[:2] }, Error{Reason: UnevenColumns},
			"the movement and output columns aren't all the same length"},
		{func(j *job) { j.closing = 20240531 }, Error{Reason: BadClosingMonth},
			"the closing month isn't a month in the form YYYYMM"},
		{func(j *job) { j.Dates[1] = 20240230 }, Error{Reason: BadDate, Row: 1},
			"row 1: the date isn't a day in the form YYYYMMDD"},
		{func(j *job) { j.Kinds[2] = 4 }, Error{Reason: BadKind, Row: 2},
			"row 2: the kind isn't Purchase, Sale, CustomerReturn or SupplierReturn"},
		{func(j *job) { j.Quantities[2] = -14 }, Error{Reason: BadQuantity, Row: 2},
			"row 2: the quantity isn't positive"},
		{func(j *job) { j.Amounts[1] = math.MinInt64 }, Error{Reason: NegativeAmount, Row: 1},
			"row 1: the amount is negative"},
		{func(j *job) { j.Dates[2] = 20240601 }, Error{Reason: AfterClosing, Row: 2},
			"row 2: the date is after the closing month"},
		{func(j *job) { j.series[1] = Series{} }, Error{Reason: BadSeries, Series: 1},
			"series 1 needs at least one month, and either a level for each or a change for each"},
		{func(j *job) { j.series[0].Months[2] = 202413 }, Error{Reason: BadIndexMonth, Position: 2},
			"series 0, entry 2: the month isn't in the form YYYYMM"},
		{func(j *job) { j.series[1].Levels[0] = 0 }, Error{Reason: BadIndexLevel, Series: 1},
			"series 1, entry 0: the level isn't positive"},
		{func(j *job) { j.series[0].Months[1] = 202401 }, Error{Reason: ConflictingLevels, Position: 1},
			"series 0, entry 1: the month already has another level"},
		{func(j *job) { j.series[1].Changes = []int64{0, 5000} }, Error{Reason: BadSeries, Series: 1},
			"series 1 needs at least one month, and either a level for each or a change for each"},
		{func(j *job) { j.useChanges(); j.series[0].Changes[1] = -10000 }, Error{Reason: BadIndexLevel, Position: 1},
			"series 0, entry 1: the change is -10000 or lower, a fall of 100% or more"},
		{func(j *job) { j.useChanges(); j.series[0].Months[1] = 202402 }, Error{Reason: ConflictingLevels, Position: 1},
			"series 0, entry 1: the month already has another change"},
		{func(j *job) { j.useChanges(); j.series[0].Months[0] = 202401 }, Error{Reason: MissingMonth, Month: 202402},
			"the price index has no level or change for 2024-02"},
		{func(j *job) { j.series[1].Months[0] = 202404 }, Error{Reason: NoLink, Series: 1, Month: 202404},
			"series 1 begins in 2024-04, which the one before it lacks"},
		{func(j *job) { j.series[1] = Series{Months: []int64{202402}, Changes: []int64{1000}} },
			Error{Reason: SameStart, Series: 1, Month: 202401},
			"series 1 and the one before it both begin in 2024-01"},
		{func(j *job) { j.Dates[2] = 20240401 }, Error{Reason: MissingMonth, Month: 202404},
			"the price index has no level or change for 2024-04"},
		{func(j *job) { j.series = nil }, Error{Reason: MissingMonth, Month: 202405},
			"the price index has no level or change for 2024-05"},
		{func(j *job) { j.Quantities[2] = 21 }, Error{Reason: NotHeld, Row: 2},
			"row 2: the sale is for more than is in stock on its date"},
		{func(j *job) { j.Amounts[1] = math.MaxInt64 }, Error{Reason: Overflow, Row: 1},
			"row 1: a restated amount doesn't fit in 64 bits"},
		// Each purchase fits, but the sale's cost is their sum.
		{func(j *job) { j.Amounts[0], j.Amounts[1] = 3e18, 3e18 }, Error{Reason: Overflow, Row: 2},
			"row 2: a restated amount doesn't fit in 64 bits"},
		{func(j *job) { j.Originals = []int64{0, 0} }, Error{Reason: UnevenColumns},
			"the movement and output columns aren't all the same length"},
		{func(j *job) { j.Kinds[1] = SupplierReturn }, Error{Reason: BadOriginal, Row: 1},
			"row 1: the original isn't a row that this return can reverse"},
		{func(j *job) { j.addReturn(CustomerReturn, 15, 0, 2) }, Error{Reason: TooManyReturned, Row: 3},
			"row 3: the units returned come to more than the original's"},
		{func(j *job) { j.addReturn(SupplierReturn, 7, 0, 1) }, Error{Reason: NotHeld, Row: 3},
			"row 3: the return is for more than is in stock on its date"},
	}
	for _, c := range cases {
		c.want.message = c.message
		if got := refusal(t, c.spoil); *got != c.want {
			t.Errorf("got %#v, want %#v", *got, c.want)
		}
	}
}

func TestOverlappingColumnsAreRefused(t *testing.T) {
	for name, spoil := range map[string]func(j *job){
		"one output used twice": func(j *job) { j.out.RealMargins = j.out.StockValues },
		"an input as an output": func(j *job) { j.out.RestatedCosts = j.Amounts },
		"a series as an output": func(j *job) { j.out.RestatedCosts = j.series[0].Levels },
		"changes as an output": func(j *job) {
			j.series[1] = Series{Months: []int64{202404, 202405, 202406}, Changes: j.out.StockValues}
		},
		"originals as costs":   func(j *job) { j.Originals = j.out.RestatedCosts },
		"originals as margins": func(j *job) { j.Originals = j.out.RealMargins },
		"originals as stock":   func(j *job) { j.Originals = j.out.StockValues },
	} {
		if got := refusal(t, spoil); got.Reason != Stopped {
			t.Errorf("%s: got %v", name, got)
		}
	}
}

// A job may cut its columns from one array. They can touch, but can't share even one row.
func TestColumnsFromOneArray(t *testing.T) {
	cut := func(j *job, margins, stock int) {
		all := append(make([]int64, 9), j.Amounts...)
		j.out, j.Amounts = Columns{all[:3], all[margins:][:3], all[stock:][:3]}, all[9:]
	}
	for _, starts := range [][2]int{{2, 6}, {3, 5}, {6, 2}, {3, 7}} {
		if got := refusal(t, func(j *job) { cut(j, starts[0], starts[1]) }); got.Reason != Stopped {
			t.Errorf("%v: got %v", starts, got)
		}
	}

	apart, touching := smallJob(), smallJob()
	cut(&touching, 3, 6)
	if err := errors.Join(apart.run(), touching.run()); err != nil || !reflect.DeepEqual(touching, apart) {
		t.Errorf("got %v and %v, want %v", touching, err, apart)
	}
}

// refusal spoils the small job, and expects the call to fail and change nothing.
func refusal(t *testing.T, spoil func(j *job)) *Error {
	t.Helper()
	j := smallJob()
	spoil(&j)
	before := fmt.Sprint(j)
	var refused *Error
	if err := j.run(); !errors.As(err, &refused) {
		t.Fatalf("got %v for %s", err, before)
	}
	if after := fmt.Sprint(j); after != before {
		t.Errorf("%v changed %s to %s", refused, before, after)
	}
	return refused
}
