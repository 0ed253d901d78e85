// What each movement does to the stock when its turn comes, in exact numbers, for claims to use.
// None of this is built, and it shares nothing with the code that matches rows.
//
// A stock is a column of the units that are left of each row. Each product has its own turns,
// counted from 0.

part ledger_proofs, ledger_laws, ledger_without_returns

import ./costing
import ./movements { Kind, is_return }
import ./sums
import ./valuation { Row, share }

// The four steps of a day. A customer return of the same day's sale goes with the sales.
spec fn step(rows: [Row], row: Row) -> Int {
  match row.kind {
    :purchase => 1
    :customer_return => if rows.get(row.original) is some(sale) and sale.date < row.date {
      2
    } else {
      3
    }
    :sale => 3
    :supplier_return => 4
  }
}

// Whether two rows are of one product, and `a` counts first.
pub spec fn is_before(rows: [Row], a: Int, b: Int) -> Bool {
  first = rows.get(a) else return false
  second = rows.get(b) else return false
  if first.product != second.product { return false }
  if first.date != second.date { return first.date < second.date }
  if step(rows, first) != step(rows, second) { return step(rows, first) < step(rows, second) }
  if step(rows, first) != 3 { return a < b }

  // Each sale is followed at once by its own returns.
  first_sale = if first.kind is :sale { a } else { first.original }
  second_sale = if second.kind is :sale { b } else { second.original }
  if first_sale != second_sale { return first_sale < second_sale }
  if first.kind != second.kind { first.kind is :sale } else { a < b }
}

// A 1 for each row that counts before this one, and 0 for the rest.
pub spec fn earlier(rows: [Row], at: Int) -> [Int] {
  range_list(0, rows.size).map(other => if is_before(rows, other, at) { 1 } else { 0 })
}

pub spec fn turn_of(rows: [Row], at: Int) -> Int {
  opaque

  claim result >= 0

  earlier(rows, at).sum()
}

// The row that has a turn, or -1 if none does.
pub spec fn row_in_turn(rows: [Row], product: Int, turn: Int) -> Int {
  opaque

  claim -1 <= result < rows.size
  claim if result >= 0 {
    rows[result].product == product and turn_of(rows, result) == turn
  }

  claim result >= 0 or every at, row in rows { row.product != product or turn_of(rows, at) != turn }

  turns = range_list(0, rows.size).map(at => (rows[at].product, turn_of(rows, at)))
  turns.find((product, turn)) else -1
}

// Whether a row is of this product, and has had its turn before this one.
pub spec fn is_done(rows: [Row], product: Int, turn: Int, at: Int) -> Bool {
  0 <= at < rows.size and rows[at].product == product and turn_of(rows, at) < turn
}

// A column with 0 for the rows that aren't done.
pub spec fn done_part(rows: [Row], product: Int, turn: Int, column: [Int]) -> [Int] {
  range_list(0, column.size)
    .map(at => if is_done(rows, product, turn, at) { column[at] } else { 0 })
}

pub spec fn total_before(rows: [Row], product: Int, turn: Int, column: [Int]) -> Int {
  opaque
  done_part(rows, product, turn, column).sum()
}

// The quantities of the returns against a row, and 0 for the other rows.
pub spec fn returns_against(rows: [Row], original: Int) -> [Int] {
  rows.map(row => if is_return(row.kind) and row.original == original { row.quantity } else { 0 })
}

// A row's quantity, less what has been returned against it before a turn.
pub spec fn unreturned(rows: [Row], original: Int, turn: Int) -> Int {
  row = rows.get(original) else return 0
  row.quantity - total_before(rows, row.product, turn, returns_against(rows, original))
}

// The oldest `units` of a stock, or all of it if it has fewer.
pub spec fn oldest(rows: [Row], product: Int, held: [Int], units: Int) -> [Int] {
  range_list(0, held.size).map(at => {
    older = total_before(rows, product, turn_of(rows, at), held)
    max(0, min(held[at], units - older))
  })
}

pub spec fn less(held: [Int], gone: [Int]) -> [Int] {
  range_list(0, held.size).map(at => held[at] - (gone.get(at) else 0))
}

// How many units a supplier return takes from its own purchase.
pub spec fn own_units(held: [Int], row: Row) -> Int {
  min(row.quantity, held.get(row.original) else 0)
}

// A stock without the units that a supplier return takes from its own purchase.
pub spec fn without_own(held: [Int], row: Row) -> [Int] {
  range_list(0, held.size)
    .map(at => held[at] - if at == row.original { own_units(held, row) } else { 0 })
}

// A product's stock before a turn.
pub spec fn stock(rows: [Row], product: Int, turn: Int) -> [Int] {
  opaque

  claim result.size == rows.size
  decreases turn

  if turn <= 0 { return rows.map(_ => 0) }
  held = stock(rows, product, turn - 1)
  at = row_in_turn(rows, product, turn - 1)
  row = rows.get(at) else return held
  match row.kind {
    :purchase => held.with_item_at(at, row.quantity)
    :sale => less(held, oldest(rows, product, held, row.quantity))
    :customer_return => {
      if turn_of(rows, row.original) >= turn { return held }

      // The last taken go back first, so the customer keeps the oldest of what there was to buy.
      offered = stock(rows, product, turn_of(rows, row.original))
      had = oldest(rows, product, offered, unreturned(rows, row.original, turn - 1))
      keeps = oldest(rows, product, offered, unreturned(rows, row.original, turn))
      less(held, less(keeps, had))
    }
    :supplier_return => {
      rest = without_own(held, row)
      less(rest, oldest(rows, product, rest, row.quantity - own_units(held, row)))
    }
  }
}

// What's left of each purchase is worth its share of what was paid.
pub spec fn values(rows: [Row], product: Int, turn: Int) -> [Int] {
  range_list(0, rows.size).map(at => share(rows[at], stock(rows, product, turn)[at]))
}

// How far the value of the stock rises in a row's turn.
pub spec fn rise(rows: [Row], at: Int) -> Int {
  opaque
  row = rows.get(at) else return 0
  turn = turn_of(rows, at)
  values(rows, row.product, turn + 1).sum() - values(rows, row.product, turn).sum()
}

// A row's restated cost.
pub spec fn cost(rows: [Row], at: Int) -> Int {
  row = rows.get(at) else return 0
  match row.kind {
    :purchase => row.cents
    :sale | :customer_return => -rise(rows, at)
    :supplier_return => rise(rows, at)
  }
}

// The value of what's left of a row after every turn.
pub spec fn stock_value(rows: [Row], at: Int) -> Int {
  row = rows.get(at) else return 0
  share(row, stock(rows, row.product, rows.size)[at])
}

// Whether a sale or a supplier return needs more than its product holds at its turn.
pub spec fn is_short(rows: [Row], at: Int) -> Bool {
  rows.get(at) is some(row)
    and row.kind is :sale | :supplier_return
    and stock(rows, row.product, turn_of(rows, at)).sum() < row.quantity
}

// Whether the units returned against a return's original are above its quantity, counting these.
pub spec fn is_too_many(rows: [Row], at: Int) -> Bool {
  rows.get(at) is some(row)
    and is_return(row.kind)
    and unreturned(rows, row.original, turn_of(rows, at)) < row.quantity
}

// Whether the value that a sale or a return moves doesn't fit in 64 bits.
pub spec fn moves_too_much(rows: [Row], at: Int) -> Bool {
  rows.get(at) is some(row) and row.kind is not :purchase and rise(rows, at).abs() >= 1 << 63
}

pub spec fn is_good(rows: [Row], at: Int) -> Bool {
  not (is_short(rows, at) or is_too_many(rows, at) or moves_too_much(rows, at))
}

// Whether nothing is wrong with the rows that count before this one, or with any lower product's.
pub spec fn is_good_before(rows: [Row], at: Int) -> Bool {
  0 <= at < rows.size and every other, row in rows {
    if row.product < rows[at].product or is_before(rows, other, at) { is_good(rows, other) }
  }
}
