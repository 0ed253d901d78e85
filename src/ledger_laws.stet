// What follows from the ledger for the books as a whole.

part of ledger

pub spec fn are_good(rows: [Row]) -> Bool {
  are_checked(rows) and every at in 0..rows.size { is_good(rows, at) }
}

// How far each of a product's rows raises the value of its stock, and 0 for the other rows.
pub spec fn rises(rows: [Row], product: Int) -> [Int] {
  range_list(0, rows.size).map(at => if rows[at].product == product { rise(rows, at) } else { 0 })
}

proof fn rises_so_far(rows: [Row], product: Int, turn: Int) {
  require are_checked(rows), turn >= 0
  claim total_before(rows, product, turn, rises(rows, product)) == values(rows, product, turn).sum()
  decreases turn

  if turn == 0 {
    prove every value in values(rows, product, 0) { value == 0 }
  } else {
    rises_so_far(rows, product, turn - 1)
    next_total(rows, product, turn - 1, rises(rows, product))
    if row_in_turn(rows, product, turn - 1) < 0 {
      prove values(rows, product, turn) == values(rows, product, turn - 1)
    }
  }
}

// The stock is worth all that its rows have added to it, less what they've taken.
pub proof fn no_cent_is_lost(rows: [Row], product: Int) {
  require are_checked(rows)
  claim rises(rows, product).sum() == values(rows, product, rows.size).sum()

  rises_so_far(rows, product, rows.size)
  whole_total(rows, product, rows.size, rises(rows, product))
}

// Nothing comes back that didn't go.
proof fn returns_so_far(rows: [Row], original: Int, turn: Int) {
  require are_good(rows), 0 <= original < rows.size, turn >= 0
  claim 0 <= unreturned(rows, original, turn) <= rows[original].quantity
  decreases turn

  if turn > 0 {
    returns_so_far(rows, original, turn - 1)
    next_unreturned(rows, rows[original].product, turn - 1)
  }
}

pub proof fn returns_fit(rows: [Row], original: Int) {
  require are_good(rows), 0 <= original < rows.size
  claim returns_against(rows, original).sum() <= rows[original].quantity

  returns_so_far(rows, original, rows.size)
  whole_total(rows, rows[original].product, rows.size, returns_against(rows, original))
}

// The units that a row adds to the stock.
pub spec fn signed(row: Row) -> Int {
  if row.kind is :purchase | :customer_return { row.quantity } else { -row.quantity }
}

// In good books, each row moves just its own quantity.
proof fn moves_its_quantity(rows: [Row], at: Int) {
  require are_good(rows), 0 <= at < rows.size

  spec row = rows[at]
  spec turn = turn_of(rows, at)
  spec held = stock(rows, row.product, turn)
  claim stock(rows, row.product, turn + 1).sum() == held.sum() + signed(row)

  product = row.product
  after = stock(rows, product, turn + 1)
  has_its_turn(rows, at)
  next_stock(rows, product, turn)
  prove is_good(rows, at)
  match row.kind {
    :purchase => prove held[at] == 0
    :sale => { oldest_sum(rows, product, turn, held, row.quantity) }
    :customer_return => {
      sale_turn = turn_of(rows, row.original)
      had = kept(rows, product, turn, row.original)
      keeps = kept(rows, product, turn + 1, row.original)
      stays_in_bounds(rows, product, sale_turn)
      returns_so_far(rows, row.original, turn)
      sums.two_sums_add_up(less(keeps, had), had, keeps)
      sums.two_sums_add_up(after, less(keeps, had), held)
    }
    :supplier_return => {
      own = own_units(held, row)
      rest = without_own(held, row)
      prove rest == held.with_item_at(row.original, held[row.original] - own)
      oldest_sum(rows, product, turn, rest, row.quantity - own)
      sums.two_sums_add_up(after, oldest(rows, product, rest, row.quantity - own), rest)
    }
  }
}

// For each row of a product up to a date, the units that it adds to the stock.
pub spec fn units_added(rows: [Row], product: Int, date: Int) -> [Int] {
  rows.map(row => if row.product == product and row.date <= date { signed(row) } else { 0 })
}

proof fn units_added_so_far(rows: [Row], product: Int, date: Int, turn: Int) {
  require are_good(rows), turn >= 0

  spec total = total_before(rows, product, turn, units_added(rows, product, date))
  claim total >= 0
  claim if every at, row in rows { not is_done(rows, product, turn, at) or row.date <= date } {
    total == stock(rows, product, turn).sum()
  }

  decreases turn

  if turn == 0 { return }

  units_added_so_far(rows, product, date, turn - 1)
  next_total(rows, product, turn - 1, units_added(rows, product, date))
  at = row_in_turn(rows, product, turn - 1)
  if at >= 0 {
    moves_its_quantity(rows, at)
    prove every other, row in rows {
      if is_done(rows, product, turn - 1, other) { row.date <= rows[at].date }
    } by {
      compare_turns(rows, other, at)
    }
  }
}

// No day ends below zero.
pub proof fn never_below_zero(rows: [Row], product: Int, date: Int) {
  require are_good(rows)
  claim units_added(rows, product, date).sum() >= 0

  all_have_turns(rows)
  units_added_so_far(rows, product, date, rows.size)
  whole_total(rows, product, rows.size, units_added(rows, product, date))
}

// The units that a sale or a return moves are worth no less than the cheapest that had been bought
// by its date, and no more than the dearest.
pub proof fn is_fair(rows: [Row], at: Int, low: Int, high: Int) {
  require are_good(rows), 0 <= at < rows.size, rows[at].kind is not :purchase
  require valuation.has_unit_costs(rows, rows[at], low, high)
  claim low * rows[at].quantity <= rise(rows, at).abs() <= high * rows[at].quantity

  product = rows[at].product
  turn = turn_of(rows, at)
  has_its_turn(rows, at)
  next_stock(rows, product, turn)
  next_is_done(rows, product, turn)
  next_unreturned(rows, product, turn)
  stays_in_bounds(rows, product, turn)
  stays_in_bounds(rows, product, turn + 1)
  moves_its_quantity(rows, at)
  rise_has_sign(rows, at)
  prove every other, row in rows {
    if is_done(rows, product, turn, other) { row.date <= rows[at].date }
  } by {
    compare_turns(rows, other, at)
  }

  if rows[at].kind is :customer_return {
    difference_is_fair(rows, product, turn, turn + 1, low, high)
  } else {
    difference_is_fair(rows, product, turn + 1, turn, low, high)
  }
}

proof fn difference_is_fair(
  rows: [Row],
  product: Int,
  lower: Int,
  higher: Int,
  low: Int,
  high: Int,
) {
  spec fewer = stock(rows, product, lower)
  spec more = stock(rows, product, higher)

  require every at, row in rows {
    fewer[at] == more[at]
      or (fewer[at] < more[at]
        and row.quantity > 0
        and low * row.quantity <= row.cents <= high * row.quantity)
  }

  spec units = more.sum() - fewer.sum()
  claim low * units
    <= values(rows, product, higher).sum() - values(rows, product, lower).sum()
    <= high * units

  moved = less(more, fewer)
  cents = less(values(rows, product, higher), values(rows, product, lower))
  prove every at in 0..rows.size { low * moved[at] <= cents[at] <= high * moved[at] } by {
    if moved[at] > 0 {
      valuation.share_keeps_unit_cost(rows[at], more[at], moved[at], low, high)
    }
  }

  sums.scaled_terms(moved, cents, low, high)
  sums.two_sums_add_up(moved, fewer, more)
  sums.two_sums_add_up(cents, values(rows, product, lower), values(rows, product, higher))
}
