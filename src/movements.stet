// Checks the caller's columns of purchases and sales, and turns them into rows.

part movements_rules

import ./calendar { Date, Month, is_date, is_month, is_real_date, is_real_month, month_of }
import ./problem { Problem }

pub type Money = Decimal(2)
pub type Amount = Money where it >= 0
pub type Quantity = Int where it > 0
pub type Kind = purchase | sale

// Purchases and sales, with one row for each, in any order.
pub data Movements {
  products: [Int],
  dates: [Date],
  kinds: [Kind],
  // In any unit, so long as all of a product's rows use the same one.
  quantities: [Int],
  // What was paid or received for the whole row, in the money of its own month.
  amounts: [Money],
}

// One row that has been checked.
pub data Movement { product: Int, date: Date, kind: Kind, quantity: Quantity, amount: Amount }

// Whether every column has `size` rows.
pub fn Movements.has_size(self, size: Size) -> Bool {
  claim result == every one in @sizes() { one == size }

  @products.size == size
    and @dates.size == size
    and @kinds.size == size
    and @quantities.size == size
    and @amounts.size == size
}

// Returns the rows, or fails at the first that can't be part of the books at `closing`.
pub fn Movements.rows(self, closing: Month) -> List<Movement> fails Problem {
  claim if succeeds { @has_rows(result) }
  claim if fails problem { @has_problem(closing, problem) }
  claim if succeeds {
    every problem: Problem { not @has_problem(closing, problem) }
  }

  if not @has_size(@products.size) { fail :uneven_columns }
  if not is_month(closing) { fail :bad_closing_month }

  var rows = List<Movement>()
  for row, date in @dates {
    if not is_date(date) { fail :bad_date(row) }
    if month_of(date) > closing { fail :after_closing(row) }
    quantity = Quantity.of(@quantities[row]) else fail :bad_quantity(row)
    amount = Amount.of(@amounts[row]) else fail :negative_amount(row)
    rows.push(Movement { product: @products[row], date, kind: @kinds[row], quantity, amount })
  }

  rows
}
