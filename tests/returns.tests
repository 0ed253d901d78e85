// Books with returns, worked out by hand. They close in May 2024, and use `index_levels` unless a
// test gives another series.

import ./helpers { Columns, Row, buy, filled, index_levels, sell, send_back, take_back }
import /restate { describe }
import /src/movements { Money }
import /src/price_index { Series }

fn base() -> List<Row> {
  [buy(2024_01_10, 10, 1000), buy(2024_02_10, 10, 1500), sell(2024_03_10, 12, 2400)]
}

fn three_back() -> List<Row> { base() + [take_back(2024_04_10, 3, 600, of: 2)] }

const most = Money.units(Int.max_value())

test "books without returns may give originals or leave them out" {
  expected = Columns { costs: [2500, 3000, 3100], margins: [0, 0, 650], stock: [0, 2400, 0] }
  expect filled(base()) == expected and filled(base(), originals: []) == expected
}

test "originals that are neither empty nor as long as the rest are uneven" {
  originals = List.filled(each(1, 2, 5), 2)
  expect filled(each(base(), three_back(), []), originals: originals) fails :uneven_columns
}

test "a customer return goes back into its sale's purchases, the last taken first" {
  columns = filled(three_back())
  expect columns.costs == [2500, 3000, 3100, -850]
  expect columns.margins == [0, 0, 650, 100]
  expect columns.stock == [250, 3000, 0, 0]
}

test "returned units keep their age, and the next return goes on from where that one stopped" {
  columns = filled(three_back() + [sell(2024_05_10, 2, 700), take_back(2024_05_20, 1, 200, of: 2)])
  expect columns.costs == [2500, 3000, 3100, -850, 550, -250]
  expect columns.margins == [0, 0, 650, 100, 150, 50]
  expect columns.stock == [250, 2700, 0, 0, 0, 0]
}

test "a credit note only lowers the margin" {
  columns = filled(base() + [take_back(2024_04_10, 0, 80, of: 2)])
  expect columns.costs == [2500, 3000, 3100, 0]
  expect columns.margins == [0, 0, 650, -100]
  expect columns.stock == [0, 2400, 0, 0]
}

test "a credit note may follow a full return, and refund more than was paid" {
  rows = base() + [take_back(2024_04_10, 12, 2400, of: 2), take_back(2024_05_10, 0, 9000, of: 2)]
  expect filled(rows).margins == [0, 0, 650, 100, -9000]
}

test "a return may differ by a cent from what its sale was charged" {
  sales = [buy(2024_05_02, 3, 1.00), sell(2024_05_03, 1, 0.50), sell(2024_05_04, 1, 0.50)]
  columns = filled(sales + [take_back(2024_05_05, 1, 0.50, of: 1)])
  expect columns.costs == [1.00, 0.33, 0.34, -0.34]
  expect columns.margins == [0, 0.17, 0.16, -0.16]
  expect columns.stock == [0.67, 0, 0, 0]
}

test "a sale's return of the same day comes too late to fill it, and in time for the next" {
  rows = [
    buy(2024_05_01, 2, 2),
    sell(2024_05_02, 2, 0),
    sell(2024_05_02, 1, 0),
    take_back(2024_05_02, 1, 0, of: 1),
  ]
  expect filled(rows).costs == [2, 2, 1, -1]
  expect filled(rows[..3] + [take_back(2024_05_02, 1, 0, of: 2)]) fails :not_held(2)
}

test "a customer can return all of a sale, and no more" {
  expect filled(three_back() + [take_back(2024_05_10, 10, 0, of: 2)]) fails :too_many_returned(4)
  columns = filled(three_back() + [take_back(2024_05_10, 9, 0, of: 2)])
  expect columns.costs[4] == -2250 and columns.stock == [2500, 3000, 0, 0, 0]

  // It's the first in turn to go over that's named, and not the first by row.
  expect filled(three_back() + [take_back(2024_03_10, 10, 0, of: 2)]) fails :too_many_returned(3)
  huge = take_back(2024_05_10, Int.max_value(), 0, of: 2)
  expect filled(three_back() + [huge, huge]) fails :too_many_returned(4)
}

test "a customer return has to name a sale of its product that isn't later" {
  good = three_back()[3]
  bad = each(
    Row { ..good, original: each(1, 3, 4, -1, Int.min_value(), Int.max_value()) },
    Row { ..good, date: 2024_03_09 },
    Row { ..good, product: 2 },
  )
  expect filled(base() + [bad]) fails :bad_original(3)
  expect filled(three_back(), originals: []) fails :bad_original(3)
}

test "a bad date is blamed on its own row, and not on a return that names it" {
  expect filled([take_back(2024_04_10, 1, 0, of: 1), sell(2024_13_01, 1, 0)]) fails :bad_date(1)
}

test "a customer return is refused for what any row would be" {
  expect filled(base() + [take_back(2024_04_10, -1, 0, of: 2)]) fails :bad_quantity(3)
  expect filled(base() + [take_back(2024_04_10, 1, -0.01, of: 2)]) fails :negative_amount(3)
  expect filled(base() + [take_back(2024_04_31, 1, 0, of: 2)]) fails :bad_date(3)
  expect filled(base() + [take_back(2024_06_01, 1, 0, of: 2)]) fails :after_closing(3)
  expect filled(base() + [take_back(2024_04_10, 3, most, of: 2)]) fails :overflow(3)

  no_april = Series { months: [2024_01, 2024_02, 2024_03, 2024_05], levels: [100, 125, 160, 250] }
  expect filled(three_back(), [no_april]) fails :missing_month(2024_04)
}

test "a customer return overflows if it brings back a cent more than the largest sale took" {
  // Of the three units that cost a cent in all, only the second is charged for.
  purchases = [buy(2024_05_01, 1, most), buy(2024_05_01, 3, 0.01)]
  back = take_back(2024_05_04, 2, 0, of: 2)
  expect filled(purchases + [sell(2024_05_02, 2, 0), back]).costs[3] == -most
  expect filled(purchases + [sell(2024_05_02, 2, 0), back, sell(2024_05_03, 1, 0)]) fails :overflow(
    3
  )
}

test "a supplier return takes its own purchase first, and any more from the oldest" {
  rows = base()[..2] + [sell(2024_03_10, 7, 1400)]
  columns = filled(rows + [send_back(2024_05_10, 4, 600, of: 1)])
  expect columns.costs == [2500, 3000, 1750, -1200]
  expect columns.margins == [0, 0, 437.50, -600]
  expect columns.stock == [750, 1800, 0, 0]

  more = filled(rows + [send_back(2024_05_10, 4, 400, of: 0)])
  expect more.costs[3] == -1050 and more.margins[3] == -650 and more.stock == [0, 2700, 0, 0]
}

test "one day's rows count in their own order" {
  columns = filled([
    send_back(2024_05_11, 2, 200, of: 4),
    take_back(2024_05_11, 2, 300, of: 2),
    sell(2024_05_11, 2, 300),
    take_back(2024_05_11, 2, 280, of: 5),
    buy(2024_01_10, 5, 500),
    sell(2024_05_10, 5, 700),
  ])
  expect columns.costs == [-500, -500, 500, -500, 1250, 1250]
  expect columns.margins == [-300, 200, -200, 220, 0, -550]
  expect columns.stock == [0, 0, 0, 0, 0, 0]
}

test "a supplier can only be sent what's held, and no more than was bought" {
  expect filled(base() + [send_back(2024_05_10, 9, 0, of: 1)]) fails :not_held(3)
  later = buy(2024_05_11, 50, 0)
  expect filled(base() + [send_back(2024_05_10, 9, 0, of: 1), later]) fails :not_held(3)

  twice = [send_back(2024_05_13, 5, 0, of: 1), send_back(2024_05_12, 6, 0, of: 1)]
  expect filled(base() + twice + [later]) fails :too_many_returned(3)
  expect filled(base() + twice) fails :too_many_returned(3)
}

test "a customer can return units to a purchase that has gone back to the supplier" {
  rows = [send_back(2024_04_01, 8, 0, of: 0), take_back(2024_04_02, 12, 0, of: 2)]
  columns = filled(base() + rows)
  expect columns.costs[3..] == [-2400, -3100] and columns.stock == [2500, 600, 0, 0, 0]
}

test "a supplier return has to name a purchase of its product that isn't later" {
  good = send_back(2024_05_10, 1, 0, of: 1)
  bad = each(
    Row { ..good, original: each(2, 3, 4, -1) },
    Row { ..good, date: 2024_02_09 },
    Row { ..good, product: 2 },
  )
  expect filled(base() + [bad]) fails :bad_original(3)
  expect filled(base() + [good], originals: []) fails :bad_original(3)
}

test "a supplier return needs units, and a refund and a value within the limit" {
  expect filled(base() + [send_back(2024_05_10, each(0, -1), 0, of: 1)]) fails :bad_quantity(3)
  expect filled(base() + [send_back(2024_04_10, 1, most, of: 1)]) fails :overflow(3)

  rows = [buy(2024_05_01, 2, 0.02), buy(2024_05_01, 1, most), sell(2024_05_02, 1, 0)]
  expect filled(rows + [send_back(2024_05_03, 1, 0, of: 1)]).margins[3] == -most
  expect filled(rows + [send_back(2024_05_03, 2, 0, of: 0)]) fails :overflow(3)
}

test "free goods are sold and come back as any others do" {
  columns = filled([
    buy(2024_01_10, 2, 0),
    buy(2024_02_10, 2, 500),
    sell(2024_03_10, 3, 960),
    take_back(2024_04_10, 2, 640, of: 2),
  ])
  expect columns.costs == [0, 1000, 500, -500]
  expect columns.margins == [0, 0, 1000, -300]
  expect columns.stock == [0, 1000, 0, 0]
}

test "both kinds of return are restated when prices fall" {
  falling = Series { ..index_levels, levels: [250, 200, 160, 125, 100] }
  rows = [
    buy(2024_01_10, 10, 1000),
    sell(2024_03_10, 4, 360),
    take_back(2024_04_10, 1, 90, of: 1),
    send_back(2024_05_10, 2, 200, of: 0),
  ]

  columns = filled(rows, [falling])
  expect columns.costs == [400, 160, -40, -80]
  expect columns.margins == [0, 65, -32, 120]
  expect columns.stock == [200, 0, 0, 0]
}

test "of a short sale and a return of too many, the lower product's is named" {
  short = sell(2024_01_10, 1, 100)
  others = [
    buy(2024_01_10, 2, 200),
    sell(2024_02_10, 1, 150),
    take_back(2024_05_10, 2, 300, of: 2),
  ].map(row => Row { ..row, product: -3 })

  expect filled([Row { ..short, product: 2 }] + others) fails :too_many_returned(3)
  expect filled([Row { ..short, product: -4 }] + others) fails :not_held(0)
}

test "the reasons for refusing a return name its row" {
  expect describe(:bad_original(3))
    == "row 3: the original isn't a row that this return can reverse"
  expect describe(:too_many_returned(4))
    == "row 4: the units returned come to more than the original's"
}

test "opening stock can't take a return of goods that had gone before the opening" {
  opening = buy(2024_02_10, 8, 1200)
  expect filled([opening, take_back(2024_04_10, 3, 600, of: -1)]) fails :bad_original(1)

  rows = [buy(2024_01_10, 3, 300), buy(2024_02_10, 10, 1500), send_back(2024_05_10, 4, 400, of: 0)]
  expect filled(rows) fails :too_many_returned(2)
}

test "one product may have its whole history, and another just its opening stock" {
  columns = filled(three_back() + [Row { ..buy(2024_02_10, 8, 1200), product: 2 }])
  expect columns.costs == [2500, 3000, 3100, -850, 2400]
  expect columns.margins == [0, 0, 650, 100, 0]
  expect columns.stock == [250, 3000, 0, 0, 2400]
}

test "a return that's entered as a purchase is valued at its refund, and has no margin" {
  columns = filled([buy(2024_02_10, 8, 1200), buy(2024_04_10, 3, 600)])
  expect columns.stock == [2400, 750] and columns.margins == [0, 0]
}

test "an original of 0 means row 0, and one that's left at -1 is refused" {
  rows = base()[..2] + [send_back(2024_05_10, 4, 600, of: 1)]
  meant = filled(rows, originals: [0, 0, 1])
  expect meant.costs[2] == -1200 and meant.margins[2] == -600

  forgotten = filled(rows, originals: [0, 0, 0])
  expect forgotten.costs[2] == -1000 and forgotten.margins[2] == -400
  expect filled(rows, originals: [-1, -1, -1]) fails :bad_original(2)
}

test "a full refund shows a loss if a sale was charged for that unit, and it can still come back" {
  flat = Series { ..index_levels, levels: [1, 1, 1, 1, 1] }
  rows = [
    buy(2024_01_10, 1, 100),
    buy(2024_01_11, 1, 900),
    sell(2024_01_12, 1, 500),
    send_back(2024_01_13, 1, 100, of: 0),
  ]

  columns = filled(rows, [flat])
  expect columns.costs == [100, 900, 100, -900]
  expect columns.margins == [0, 0, 400, -800]
  expect columns.stock == [0, 0, 0, 0]

  later = filled(rows + [take_back(2024_01_14, 1, 500, of: 2)], [flat])
  expect later.costs == [100, 900, 100, -900, -100]
  expect later.margins == [0, 0, 400, -800, -400]
  expect later.stock == [100, 0, 0, 0, 0]
}
