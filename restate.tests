import ./src/problem { Entry, Link }
import ./tests/helpers {
  Row, buy, fill, filled, index_levels, message, purchase_cost, sell, used_columns,
}

// Prices double from January to March, and go up by half again by May. April is missing.
const old_base = Series { months: [2024_01, 2024_02, 2024_03], levels: [400, 500, 800] }
const new_base = Series { months: [2024_03, 2024_05], levels: [100, 150] }

test "a profit in the books can be a real loss" {
  // The books show 4 units bought for 400 and sold for 600.
  rows = [buy(2024_01_15, 10, 1000.00), sell(2024_03_20, 4, 600.00)]
  columns = filled(rows, [old_base, new_base], originals: [])
  expect columns.costs == [3000.00, 1200.00]
  expect columns.margins == [0, -300.00]
  expect columns.stock == [1800.00, 0]
}

test "each purchase is rounded by itself, so a sale from many can be several cents from exact" {
  // Each 10.01 is restated to 15.015, and the 1001.00 that they're sold for to 1501.50.
  rows = List.filled(100, buy(2024_03_01, 1, 10.01)) + [sell(2024_03_02, 100, 1001.00)]
  columns = filled(rows, [new_base], originals: [])
  expect columns.costs[100] == 1502.00 and columns.margins[100] == -0.50
}

test "a series that begins after closing isn't used, but has to be good and linked" {
  until_june = Series {
    months: [2024_01, 2024_02, 2024_03, 2024_04, 2024_05, 2024_06],
    levels: [100, 125, 160, 200, 250, 300],
  }

  later = Series { months: [2024_06, 2024_07], levels: [100, 999] }
  expect purchase_cost(2024_01_10, 1000, [until_june, later]) == 2500
  expect purchase_cost(2024_01_10, 1000, [index_levels, later]) fails :no_link(link)
    and link == Link { series: 1, month: 2024_06 }

  bad = Series { ..later, levels: [100, 0] }
  expect purchase_cost(2024_01_10, 1000, [until_june, bad]) fails :bad_index_level(entry)
    and entry == Entry { series: 1, position: 1 }
}

test "no movements make no rows" { expect filled([], [old_base], 2024_01).costs == [] }

// Returns the message for a call whose last row is `last`, which has to leave the columns alone.
fn refusal(last: Row, closing: Month = 2024_05) -> Text {
  rows = [buy(2024_01_15, 10, 1000.00), sell(2024_02_01, 4, 600.00), last]
  message(rows, [old_base, new_base], closing)
}

test "a sale of stock that isn't held leaves the columns untouched" {
  expect refusal(sell(2024_05_01, 6, 1.00)) == "accepted"
  expect refusal(sell(2024_05_01, 7, 1.00))
    == "row 2: the sale is for more than is in stock on its date"
}

test "an overflow leaves the columns untouched" {
  huge = Money.units(1 << 62)
  row = each(buy(2024_01_31, 1, huge), sell(2024_01_31, 1, huge))
  expect refusal(row) == "row 2: a restated amount doesn't fit in 64 bits"
}

test "a missing month leaves the columns untouched" {
  row = each(buy(2024_04_01, 1, 0), sell(2024_04_01, 1, 0))
  expect refusal(row) == "the price index has no level or change for 2024-04"
  expect refusal(row, closing: 2024_06) == "the price index has no level or change for 2024-06"
}

test "an output column of the wrong length is refused" {
  var columns = used_columns(1)
  match each(0..3) {
    0 => columns.costs.push(0)
    1 => columns.margins.clear()
    else => columns.stock.push(0)
  }

  rows = [buy(2024_01_15, 1, 1.00)]
  expect fill(rows, [], [old_base], 2024_01, edit columns) fails :uneven_columns
}
