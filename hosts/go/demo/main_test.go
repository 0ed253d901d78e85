package main

import (
	"strings"
	"testing"
)

// In the books, the 12 drills cost 1280.00 and made a profit of 320.00.
const want = `      date        movement  in the books  restated cost  real margin  stock value
  20240110   buy 10 drills       1000.00        1564.92         0.00         0.00
  20240205      buy 6 saws        900.00        1173.69         0.00       782.46
  20240312   buy 10 drills       1400.00        1587.60         0.00      1270.08
  20240418  sell 12 drills       1600.00        1882.44      -214.79         0.00
  20240520     sell 2 saws        500.00         391.23       108.77         0.00
`

func TestReportShowsTheRealLoss(t *testing.T) {
	var got strings.Builder
	if err := report(&got); err != nil {
		t.Fatal(err)
	}
	if got.String() != want {
		t.Errorf("got\n%s\nwant\n%s", &got, want)
	}
}
