// Checks the caller's columns of purchases and sales, and turns them into rows.

import ./calendar { Date, Month, is_date, is_month, month_of }
import ./problem { Problem }

pub type Money = Decimal(2)
pub type Amount = Money where it >= 0
pub type Quantity = Int where it > 0
pub type Kind = purchase | sale

// Purchases and sales, with one row for each, in any order.
pub data Movements {
  products: [Int],
  dates: [Date],
  kinds: [Kind],
  // In any unit, so long as all of a product's rows use the same one.
  quantities: [Int],
  // What was paid or received for the whole row, in the money of its own month.
  amounts: [Money],
}

// One row that has been checked.
pub data Movement { product: Int, date: Date, kind: Kind, quantity: Quantity, amount: Amount }

// Whether every column has `size` rows.
pub fn Movements.has_size(self, size: Size) -> Bool {
  @products.size == size
    and @dates.size == size
    and @kinds.size == size
    and @quantities.size == size
    and @amounts.size == size
}

// Whether `rows` says just what the columns do.
pub spec fn Movements.has_rows(self, rows: [Movement]) -> Bool {
  @has_size(@products.size) and rows.size == @products.size and every at, row in rows {
    row.product == @products[at]
      and row.date == @dates[at]
      and row.kind == @kinds[at]
      and row.quantity == @quantities[at]
      and row.amount == @amounts[at]
  }
}

// Whether both rows are purchases of one product, and `a` has the earlier date, or on the same date
// the earlier row.
pub spec fn Movements.is_older_purchase(self, a: Int, b: Int) -> Bool {
  @has_size(@dates.size)
    and 0 <= a < @dates.size
    and 0 <= b < @dates.size
    and @kinds[a] is :purchase
    and @kinds[b] is :purchase
    and @products[a] == @products[b]
    and (@dates[a] < @dates[b] or (@dates[a] == @dates[b] and a < b))
}

// Returns the rows, or fails at the first that can't be part of the books at `closing`.
pub fn Movements.rows(self, closing: Month) -> List<Movement> fails Problem {
  claim if succeeds { @has_rows(result) }

  if not @has_size(@products.size) { fail :uneven_columns }
  if not is_month(closing) { fail :bad_closing_month }

  var rows = List<Movement>()
  for row, date in @dates {
    if not is_date(date) { fail :bad_date(row) }
    if month_of(date) > closing { fail :after_closing(row) }
    quantity = Quantity.of(@quantities[row]) else fail :bad_quantity(row)
    amount = Amount.of(@amounts[row]) else fail :negative_amount(row)
    rows.push(Movement { product: @products[row], date, kind: @kinds[row], quantity, amount })
  }

  rows
}
