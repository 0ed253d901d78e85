// Lemmas about turns, and about what they do to the stock.

part of ledger

// Whether each row has passed the checks of the columns.
pub spec fn are_checked(rows: [Row]) -> Bool {
  every row in rows {
    row.cents >= 0
      and row.quantity >= (if row.kind is :customer_return { 0 } else { 1 })
      and if is_return(row.kind) {
        0 <= row.original < rows.size
          and rows[row.original].kind
            == (if row.kind is :customer_return { :sale } else { :purchase })
          and rows[row.original].product == row.product
          and rows[row.original].date <= row.date
      }
  }
}

proof fn earlier_turn(rows: [Row], a: Int, b: Int) {
  require is_before(rows, a, b)
  claim turn_of(rows, a) < turn_of(rows, b)

  prove earlier(rows, b)[a] - earlier(rows, a)[a] == 1
}

// A product's rows have different turns, in the order that they count.
pub proof fn compare_turns(rows: [Row], a: Int, b: Int) {
  require 0 <= a < rows.size, 0 <= b < rows.size, rows[a].product == rows[b].product
  claim is_before(rows, a, b) == (turn_of(rows, a) < turn_of(rows, b))
  claim a == b or turn_of(rows, a) != turn_of(rows, b)

  if is_before(rows, a, b) { earlier_turn(rows, a, b) }
  if is_before(rows, b, a) { earlier_turn(rows, b, a) }
}

pub proof fn all_have_turns(rows: [Row]) {
  claim every at in 0..rows.size { turn_of(rows, at) < rows.size }
}

// A turn adds just its own row to those that are done.
pub proof fn next_is_done(rows: [Row], product: Int, turn: Int) {
  claim every at in 0..rows.size {
    is_done(rows, product, turn + 1, at)
      == (is_done(rows, product, turn, at) or at == row_in_turn(rows, product, turn))
  }

  next = row_in_turn(rows, product, turn)
  prove every at, row in rows {
    if next >= 0 and row.product == product { at == next or turn_of(rows, at) != turn }
  } by {
    compare_turns(rows, at, next)
  }
}

pub proof fn next_total(rows: [Row], product: Int, turn: Int, column: [Int]) {
  require column.size == rows.size
  claim total_before(rows, product, turn + 1, column)
    == total_before(rows, product, turn, column)
      + (column.get(row_in_turn(rows, product, turn)) else 0)

  next_is_done(rows, product, turn)
  at = row_in_turn(rows, product, turn)
  before = done_part(rows, product, turn, column)
  after = done_part(rows, product, turn + 1, column)
  if at >= 0 { prove after == before.with_item_at(at, column[at]) } else { prove after == before }
}

pub proof fn first_total(rows: [Row], product: Int, column: [Int]) {
  claim total_before(rows, product, 0, column) == 0
}

// Once all the rows that a column has anything for are done, their total is its sum.
pub proof fn whole_total(rows: [Row], product: Int, turn: Int, column: [Int]) {
  require every at, item in column { item == 0 or is_done(rows, product, turn, at) }
  claim total_before(rows, product, turn, column) == column.sum()
}

// Whether a column only has units of purchases that are done, and no more than they had.
pub spec fn is_stock(rows: [Row], product: Int, turn: Int, held: [Int]) -> Bool {
  held.size == rows.size and every at, row in rows {
    0
      <= held[at]
      <= if is_done(rows, product, turn, at) and row.kind is :purchase { row.quantity } else { 0 }
  }
}

// The oldest units of a stock fill up from its first purchase on.
pub proof fn oldest_before(rows: [Row], product: Int, held: [Int], units: Int, turn: Int) {
  require held.size == rows.size, every item in held { item >= 0 }, units >= 0, turn >= 0
  claim total_before(rows, product, turn, oldest(rows, product, held, units))
    == min(units, total_before(rows, product, turn, held))
  decreases turn

  part = oldest(rows, product, held, units)
  if turn == 0 {
    first_total(rows, product, held)
    first_total(rows, product, part)
  } else {
    oldest_before(rows, product, held, units, turn - 1)
    next_total(rows, product, turn - 1, part)
  }
}

pub proof fn oldest_sum(rows: [Row], product: Int, turn: Int, held: [Int], units: Int) {
  require is_stock(rows, product, turn, held), units >= 0, turn >= 0
  claim oldest(rows, product, held, units).sum() == min(units, held.sum())

  oldest_before(rows, product, held, units, turn)
  whole_total(rows, product, turn, held)
}

// What a sale's customer has before a turn.
pub spec fn kept(rows: [Row], product: Int, turn: Int, sale: Int) -> [Int] {
  offered = stock(rows, product, turn_of(rows, sale))
  oldest(rows, product, offered, unreturned(rows, sale, turn))
}

// How many units of a purchase each sale's customer has before a turn.
spec fn with_customers(rows: [Row], product: Int, turn: Int, purchase: Int) -> [Int] {
  require 0 <= purchase < rows.size

  range_list(0, rows.size).map(sale => {
    is_sold = is_done(rows, product, turn, sale) and rows[sale].kind is :sale
    if is_sold { kept(rows, product, turn, sale)[purchase] } else { 0 }
  })
}

// A return comes after its original, so nothing has been returned against a row until then.
pub proof fn nothing_returned_yet(rows: [Row], original: Int, turn: Int) {
  require are_checked(rows), 0 <= original < rows.size, turn <= turn_of(rows, original) + 1
  claim unreturned(rows, original, turn) == rows[original].quantity

  product = rows[original].product
  part = done_part(rows, product, turn, returns_against(rows, original))
  prove every at in 0..rows.size { part[at] == 0 } by {
    if is_return(rows[at].kind) and rows[at].original == original {
      earlier_turn(rows, original, at)
    }
  }
}

// Only a return changes what's unreturned, and only of its own original.
pub proof fn next_unreturned(rows: [Row], product: Int, turn: Int) {
  require are_checked(rows)

  spec at = row_in_turn(rows, product, turn)
  claim every original, row in rows {
    if row.product == product {
      unreturned(rows, original, turn + 1)
        == unreturned(rows, original, turn) - (returns_against(rows, original).get(at) else 0)
    }
  }

  claim if at >= 0 and is_return(rows[at].kind) { turn_of(rows, rows[at].original) < turn }

  prove every original, row in rows {
    if row.product == product {
      unreturned(rows, original, turn + 1)
        == unreturned(rows, original, turn) - (returns_against(rows, original).get(at) else 0)
    }
  } by {
    next_total(rows, product, turn, returns_against(rows, original))
  }

  if at >= 0 and is_return(rows[at].kind) { earlier_turn(rows, rows[at].original, at) }
}

// What a turn does to the stock, with each kind of row spelled out.
pub proof fn next_stock(rows: [Row], product: Int, turn: Int) {
  require are_checked(rows), turn >= 0

  spec at = row_in_turn(rows, product, turn)
  spec held = stock(rows, product, turn)
  claim stock(rows, product, turn + 1)
    == if at < 0 {
      held
    } else {
      row = rows[at]
      match row.kind {
        :purchase => held.with_item_at(at, row.quantity)
        :sale => less(held, oldest(rows, product, held, row.quantity))
        :customer_return => less(
          held,
          less(
            kept(rows, product, turn + 1, row.original),
            kept(rows, product, turn, row.original),
          ),
        )
        :supplier_return => less(
          without_own(held, row),
          oldest(rows, product, without_own(held, row), row.quantity - own_units(held, row)),
        )
      }
    }

  next_unreturned(rows, product, turn)
}

// Each unit of a purchase is in stock, or with one customer, or has gone back to the supplier.
proof fn units_are_somewhere(rows: [Row], product: Int, turn: Int, purchase: Int) {
  require are_checked(rows), turn >= 0, 0 <= purchase < rows.size

  spec left = stock(rows, product, turn)[purchase]
  spec is_bought = is_done(rows, product, turn, purchase) and rows[purchase].kind is :purchase
  claim left >= 0
  claim left + with_customers(rows, product, turn, purchase).sum()
    <= if is_bought { rows[purchase].quantity } else { 0 }

  decreases turn

  after = with_customers(rows, product, turn, purchase)
  if turn == 0 {
    prove every item in after { item == 0 }
    return
  }

  units_are_somewhere(rows, product, turn - 1, purchase)
  next_is_done(rows, product, turn - 1)
  next_unreturned(rows, product, turn - 1)
  next_stock(rows, product, turn - 1)
  before = with_customers(rows, product, turn - 1, purchase)
  at = row_in_turn(rows, product, turn - 1)
  if at >= 0 and rows[at].kind is :sale {
    nothing_returned_yet(rows, at, turn)
    prove after == before.with_item_at(at, after[at])
  } else if at >= 0 and rows[at].kind is :customer_return {
    prove after == before.with_item_at(rows[at].original, after[rows[at].original])
  } else {
    prove after == before
  }
}

// No purchase ever has more left than was bought, or less than nothing.
pub proof fn stays_in_bounds(rows: [Row], product: Int, turn: Int) {
  require are_checked(rows), turn >= 0
  claim is_stock(rows, product, turn, stock(rows, product, turn))

  prove every at, row in rows {
    0
      <= stock(rows, product, turn)[at]
      <= if is_done(rows, product, turn, at) and row.kind is :purchase { row.quantity } else { 0 }
  } by {
    units_are_somewhere(rows, product, turn, at)
    prove with_customers(rows, product, turn, at).sum() >= 0
  }
}

// A purchase adds its cost to the value of the stock. A customer return can only raise that value,
// and the other rows can only lower it.
pub proof fn rise_has_sign(rows: [Row], at: Int) {
  require are_checked(rows), 0 <= at < rows.size
  claim match rows[at].kind {
    :purchase => rise(rows, at) == rows[at].cents
    :customer_return => rise(rows, at) >= 0
    else => rise(rows, at) <= 0
  }

  product = rows[at].product
  turn = turn_of(rows, at)
  has_its_turn(rows, at)
  next_stock(rows, product, turn)
  next_unreturned(rows, product, turn)
  stays_in_bounds(rows, product, turn)
  stays_in_bounds(rows, product, turn + 1)
  before = values(rows, product, turn)
  after = values(rows, product, turn + 1)
  match rows[at].kind {
    :purchase => {
      prove before[at] == 0 and after[at] == rows[at].cents
      prove after == before.with_item_at(at, rows[at].cents)
    }
    :customer_return => less_is_worth_less(rows, product, turn, turn + 1)
    else => less_is_worth_less(rows, product, turn + 1, turn)
  }
}

pub proof fn has_its_turn(rows: [Row], at: Int) {
  require 0 <= at < rows.size
  claim row_in_turn(rows, rows[at].product, turn_of(rows, at)) == at

  compare_turns(rows, at, row_in_turn(rows, rows[at].product, turn_of(rows, at)))
}

proof fn less_is_worth_less(rows: [Row], product: Int, lower: Int, higher: Int) {
  require are_checked(rows)
  require every at in 0..rows.size {
    0 <= stock(rows, product, lower)[at] <= stock(rows, product, higher)[at]
  }

  claim values(rows, product, lower).sum() <= values(rows, product, higher).sum()

  prove every at in 0..rows.size {
    values(rows, product, lower)[at] <= values(rows, product, higher)[at]
  } by {
    valuation.share_grows(
      rows[at],
      stock(rows, product, lower)[at],
      stock(rows, product, higher)[at],
    )
  }
}

// What a customer has would fit back into its purchases.
pub proof fn fits_back(rows: [Row], product: Int, turn: Int, sale: Int) {
  require are_checked(rows), is_done(rows, product, turn, sale), rows[sale].kind is :sale
  claim every at, row in rows {
    stock(rows, product, turn)[at] + kept(rows, product, turn, sale)[at]
      <= if is_done(rows, product, turn, at) { row.quantity } else { 0 }
  } by {
    units_are_somewhere(rows, product, turn, at)
    all = with_customers(rows, product, turn, at)
    sums.smaller_terms(all.map(_ => 0), all)
    prove all[sale] <= all.sum()
  }
}

pub proof fn oldest_of_oldest(rows: [Row], product: Int, held: [Int], more: Int, fewer: Int) {
  require held.size == rows.size, every item in held { item >= 0 }, 0 <= fewer <= more
  claim oldest(rows, product, oldest(rows, product, held, more), fewer)
    == oldest(rows, product, held, fewer)

  prove every at in 0..rows.size {
    oldest(rows, product, oldest(rows, product, held, more), fewer)[at]
      == oldest(rows, product, held, fewer)[at]
  } by {
    oldest_before(rows, product, held, more, turn_of(rows, at))
  }
}

// Nothing happens once a product's rows are all done.
pub proof fn stays_put(rows: [Row], product: Int, turn: Int, later: Int) {
  require 0 <= turn <= later,
    every at, row in rows { row.product != product or turn_of(rows, at) < turn }
  claim stock(rows, product, later) == stock(rows, product, turn)
  decreases later

  if later > turn { stays_put(rows, product, turn, later - 1) }
}
