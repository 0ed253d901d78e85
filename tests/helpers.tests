// Lets a test write books as rows, and call the library with them.

import /restate { describe, restate }
import /src/calendar { Date, Month }
import /src/movements { Kind, Money, Movements }
import /src/price_index { Series }

// A movement as the caller gives it, which may be a bad one.
pub data Row {
  product: Int = 1,
  date: Date,
  kind: Kind,
  quantity: Int,
  amount: Money,
  original: Int,
}

pub data Columns { costs: List<Money>, margins: List<Money>, stock: List<Money> }

// A purchase's or a sale's original is junk, since only a return should look at it.
pub fn buy(date: Date, quantity: Int, amount: Money) -> Row {
  Row { date, kind: :purchase, quantity, amount, original: -9 }
}

pub fn sell(date: Date, quantity: Int, amount: Money) -> Row {
  Row { date, kind: :sale, quantity, amount, original: 99 }
}

pub fn take_back(date: Date, quantity: Int, amount: Money, of: Int) -> Row {
  Row { date, kind: :customer_return, quantity, amount, original: of }
}

pub fn send_back(date: Date, quantity: Int, amount: Money, of: Int) -> Row {
  Row { date, kind: :supplier_return, quantity, amount, original: of }
}

// One index for January to May 2024, in both forms.
pub const index_levels = Series {
  months: [2024_01, 2024_02, 2024_03, 2024_04, 2024_05],
  levels: [100, 125, 160, 200, 250],
}

pub const index_changes = Series {
  months: [2024_02, 2024_03, 2024_04, 2024_05],
  changes: [2500, 2800, 2500, 2500],
}

// Columns that hold an earlier run's figures.
pub fn used_columns(size: Size) -> Columns {
  stale = List.filled(size, Money(-77))
  Columns { costs: stale, margins: stale, stock: stale }
}

// Calls the library. If the call is refused, it has to leave the columns alone.
pub fn fill(
  rows: [Row],
  originals: [Int],
  series: [Series],
  closing: Month,
  edit columns: Columns,
) {
  products = rows.map(row => row.product)
  dates = rows.map(row => row.date)
  kinds = rows.map(row => row.kind)
  quantities = rows.map(row => row.quantity)
  amounts = rows.map(row => row.amount)
  movements = Movements { products, dates, kinds, quantities, amounts, originals }

  before = copy columns
  restate(
    movements,
    series,
    closing,
    edit columns.costs,
    edit columns.margins,
    edit columns.stock,
  ) catch problem {
    expect columns == before
    fail problem
  }
}

// Returns the columns for some books. `originals` stands in for the rows' own.
pub fn filled(
  rows: [Row],
  series: [Series] = [index_levels],
  closing: Month = 2024_05,
  originals: [Int]? = none,
) -> Columns {
  own = rows.map(row => row.original)
  var columns = used_columns(rows.size)
  fill(rows, originals else own, series, closing, edit columns)
  columns
}

// What the purchase of one unit cost, which is also the value of its stock.
pub fn purchase_cost(date: Date, amount: Money, series: [Series]) -> Money {
  columns = filled([buy(date, 1, amount)], series)
  expect columns.stock == columns.costs and columns.margins == [0]
  columns.costs[0]
}

// Why a call is refused, or "accepted".
pub fn message(rows: [Row], series: [Series], closing: Month = 2024_05) -> Text {
  _ = filled(rows, series, closing) catch problem { return describe(problem) }
  "accepted"
}
