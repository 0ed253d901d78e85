// Checks the caller's columns of movements, and turns them into rows.

part movements_rules

import ./calendar {
  CheckedDate, Date, Month, is_date, is_month, is_real_date, is_real_month, month_of,
}
import ./problem { Problem }

pub type Money = Decimal(2)
pub type Amount = Money where it >= 0
pub type Quantity = Int where it > 0
pub type Kind = purchase | sale | customer_return | supplier_return

// Purchases, sales and returns, with one row for each, in any order.
pub data Movements {
  products: [Int],
  dates: [Date],
  kinds: [Kind],
  // In any unit, so long as all of a product's rows use the same one.
  quantities: [Int],
  // What was paid, received or refunded for the whole row, in the money of its own month.
  amounts: [Money],
  // For a return, the row that it reverses, counted from 0. Other rows ignore it, and books without
  // returns may leave it empty. Start it at -1, so that a forgotten original is refused. A 0 means
  // row 0, so a return that's left at 0 reverses that row if it can, with no warning.
  originals: [Int],
}

// One row that has been checked.
pub data Movement {
  product: Int,
  date: CheckedDate,
  kind: Kind,
  quantity: Int,
  amount: Amount,
  // It's 0 unless the row is a return.
  original: Size = 0,
} where quantity >= least_quantity(kind)

// A credit note that only lowers the price is a customer return of no units.
fn least_quantity(kind: Kind) -> Int {
  if kind is :customer_return { 0 } else { 1 }
}

// The kind of row that a return reverses.
pub table reversed_by(kind: Kind) -> Kind? {
  :customer_return   => :sale
  :supplier_return   => :purchase
  :purchase or :sale => none
}

// Whether every column has `size` rows, apart from originals that were left out.
pub fn Movements.has_size(self, size: Size) -> Bool {
  claim result == every one in @sizes() { one == size }

  @products.size == size
    and @dates.size == size
    and @kinds.size == size
    and @quantities.size == size
    and @amounts.size == size
    and (@originals.size == size or @originals.is_empty())
}

// Returns the rows, or fails at the first that can't be part of the books at `closing`.
pub fn Movements.rows(self, closing: Month) -> List<Movement> fails Problem {
  claim if succeeds { @has_rows(result) and are_linked(result) }
  claim if succeeds {
    is_real_month(closing)
      and every date in @dates { is_real_month(date / 100) and date / 100 <= closing }
  }

  claim if fails problem { @has_problem(closing, problem) }
  claim if succeeds {
    every problem: Problem { not @has_problem(closing, problem) }
  }

  if not @has_size(@products.size) { fail :uneven_columns }
  if not is_month(closing) { fail :bad_closing_month }

  var rows = List<Movement>()
  for row, date in @dates {
    if not is_date(date) { fail :bad_date(row) }
    if month_of(date) > closing { fail :after_closing(row) }
    kind = @kinds[row]
    quantity = @quantities[row]
    if quantity < least_quantity(kind) { fail :bad_quantity(row) }
    amount = Amount.of(@amounts[row]) else fail :negative_amount(row)
    rows.push(Movement { product: @products[row], date: CheckedDate(date), kind, quantity, amount })
  }

  // This comes second, so that a return isn't blamed for a bad date in its original.
  for at, edit row in rows {
    if reversed_by(row.kind) is none { continue }
    row.original = @original_of(at) else fail :bad_original(at)
  }

  rows
}

// Returns the row that a return names, if it can reverse that one.
fn Movements.original_of(self, row: Size) -> Size? {
  proved require @has_size(@kinds.size), row < @kinds.size

  original = try Size.of(try @originals.get(row))
  can_reverse = original < @kinds.size
    and @kinds[original] == reversed_by(@kinds[row])
    and @products[original] == @products[row]
    and @dates[original] <= @dates[row]
  if can_reverse { original } else { none }
}
