// In books without returns, the ledger comes to the simpler rule in costing.stet, by which the nth
// unit that's sold is the nth that was bought.

part of ledger

pub spec fn has_no_returns(rows: [Row]) -> Bool {
  every row in rows { not is_return(row.kind) }
}

// The quantities of a product's rows of one kind, and 0 for the rest.
spec fn quantities(rows: [Row], product: Int, kind: Kind) -> [Int] {
  rows.map(row => if row.product == product and row.kind == kind { row.quantity } else { 0 })
}

spec fn units_before(rows: [Row], product: Int, turn: Int, kind: Kind) -> Int {
  total_before(rows, product, turn, quantities(rows, product, kind))
}

proof fn ahead_is_before(rows: [Row], at: Int) {
  require has_no_returns(rows), 0 <= at < rows.size
  claim costing.ahead(rows, at).sum()
    == units_before(rows, rows[at].product, turn_of(rows, at), rows[at].kind)

  part = done_part(
    rows,
    rows[at].product,
    turn_of(rows, at),
    quantities(rows, rows[at].product, rows[at].kind),
  )
  prove every other in 0..rows.size { costing.ahead(rows, at)[other] == part[other] } by {
    if rows[other].product == rows[at].product { compare_turns(rows, other, at) }
  }
}

proof fn units_grow(rows: [Row], product: Int, turn: Int, later: Int, kind: Kind) {
  require are_checked(rows), turn <= later
  claim 0 <= units_before(rows, product, turn, kind) <= units_before(rows, product, later, kind)

  column = quantities(rows, product, kind)
  sums.smaller_terms(
    done_part(rows, product, turn, column),
    done_part(rows, product, later, column),
  )
}

// Whether the purchases that are done have what they would once `gone` units have been sold.
spec fn has_sold(rows: [Row], product: Int, turn: Int, gone: Int) -> Bool {
  every at, row in rows {
    if is_done(rows, product, turn, at) and row.kind is :purchase {
      stock(rows, product, turn)[at] == costing.units_left(rows, at, gone)
    }
  }
}

// Then the older ones have all that they brought in beyond those.
proof fn older_stock(rows: [Row], product: Int, turn: Int, gone: Int, older: Int) {
  require are_checked(rows), has_no_returns(rows), has_sold(rows, product, turn, gone)
  require gone >= 0, 0 <= older <= turn
  claim total_before(rows, product, older, stock(rows, product, turn))
    == max(0, units_before(rows, product, older, :purchase) - gone)
  decreases older

  if older == 0 {
    first_total(rows, product, stock(rows, product, turn))
    first_total(rows, product, quantities(rows, product, :purchase))
  } else {
    older_stock(rows, product, turn, gone, older - 1)
    stays_in_bounds(rows, product, turn)
    next_total(rows, product, older - 1, stock(rows, product, turn))
    next_total(rows, product, older - 1, quantities(rows, product, :purchase))
    at = row_in_turn(rows, product, older - 1)
    if at >= 0 { ahead_is_before(rows, at) }
  }
}

proof fn sale_takes_next(rows: [Row], sale: Int, gone: Int) {
  require are_checked(rows), has_no_returns(rows), 0 <= sale < rows.size, rows[sale].kind is :sale

  spec product = rows[sale].product
  spec turn = turn_of(rows, sale)

  require gone >= 0, has_sold(rows, product, turn, gone)

  claim has_sold(rows, product, turn + 1, gone + rows[sale].quantity)
  claim is_short(rows, sale)
    == (gone + rows[sale].quantity > units_before(rows, product, turn, :purchase))

  has_its_turn(rows, sale)
  next_stock(rows, product, turn)
  next_is_done(rows, product, turn)
  stays_in_bounds(rows, product, turn)
  older_stock(rows, product, turn, gone, turn)
  whole_total(rows, product, turn, stock(rows, product, turn))
  prove every at, row in rows {
    if is_done(rows, product, turn, at) and row.kind is :purchase {
      stock(rows, product, turn + 1)[at] == costing.units_left(rows, at, gone + rows[sale].quantity)
    }
  } by {
    older_stock(rows, product, turn, gone, turn_of(rows, at))
    ahead_is_before(rows, at)
  }
}

// While no sale is short, the stock lacks just the first units that were bought.
proof fn sold_so_far(rows: [Row], product: Int, turn: Int) {
  require are_checked(rows), has_no_returns(rows), turn >= 0
  require every at in 0..rows.size {
    not is_done(rows, product, turn, at) or not is_short(rows, at)
  }

  spec gone = units_before(rows, product, turn, :sale)
  claim has_sold(rows, product, turn, gone)
    and 0 <= gone <= units_before(rows, product, turn, :purchase)

  decreases turn

  if turn == 0 {
    first_total(rows, product, quantities(rows, product, :sale))
    return
  }

  sold_so_far(rows, product, turn - 1)
  next_total(rows, product, turn - 1, quantities(rows, product, :purchase))
  next_total(rows, product, turn - 1, quantities(rows, product, :sale))
  at = row_in_turn(rows, product, turn - 1)
  if at >= 0 and rows[at].kind is :sale {
    sale_takes_next(rows, at, units_before(rows, product, turn - 1, :sale))
  } else {
    if at >= 0 { ahead_is_before(rows, at) }
  }
}

// The two rules agree on a sale, if none before it is short. A short one is only charged for the
// units that there are.
pub proof fn sale_agrees(rows: [Row], sale: Int) {
  require are_checked(rows), has_no_returns(rows), 0 <= sale < rows.size, rows[sale].kind is :sale
  require every at in 0..rows.size { not is_before(rows, at, sale) or not is_short(rows, at) }

  spec row = rows[sale]
  claim is_short(rows, sale) == costing.is_unfilled(rows, sale)
  claim 0 <= cost(rows, sale) <= costing.cost(rows, sale, row.quantity)
  claim is_short(rows, sale) or cost(rows, sale) == costing.cost(rows, sale, row.quantity)

  product = row.product
  turn = turn_of(rows, sale)
  gone = units_before(rows, product, turn, :sale)
  prove every at in 0..rows.size {
    if rows[at].product == product {
      is_before(rows, at, sale) == is_done(rows, product, turn, at)
    }
  } by {
    compare_turns(rows, at, sale)
  }

  sold_so_far(rows, product, turn)
  sale_takes_next(rows, sale, gone)
  ahead_is_before(rows, sale)
  rise_has_sign(rows, sale)
  prove costing.bought(rows, product, row.date)
    == done_part(rows, product, turn, quantities(rows, product, :purchase))

  has_its_turn(rows, sale)
  next_is_done(rows, product, turn)
  stays_in_bounds(rows, product, turn)
  stays_in_bounds(rows, product, turn + 1)
  before = costing.values_left(rows, product, gone)
  after = costing.values_left(rows, product, gone + row.quantity)
  fall = less(values(rows, product, turn), values(rows, product, turn + 1))
  prove every at in 0..rows.size {
    fall[at] <= less(before, after)[at]
      and (is_short(rows, sale) or fall[at] == less(before, after)[at])
  } by {
    if rows[at].product == product and rows[at].kind is :purchase and turn_of(rows, at) >= turn {
      ahead_is_before(rows, at)
      units_grow(rows, product, turn, turn_of(rows, at), :purchase)
      valuation.share_grows(
        rows[at],
        costing.units_left(rows, at, gone + row.quantity),
        costing.units_left(rows, at, gone),
      )
    }
  }

  sums.smaller_terms(fall, less(before, after))
  if not is_short(rows, sale) { prove fall == less(before, after) }
  sums.two_sums_add_up(less(before, after), after, before)
  sums.two_sums_add_up(fall, values(rows, product, turn + 1), values(rows, product, turn))
}

pub proof fn purchase_agrees(rows: [Row], purchase: Int) {
  require are_good(rows),
    has_no_returns(rows),
    0 <= purchase < rows.size,
    rows[purchase].kind is :purchase
  claim stock_value(rows, purchase) == costing.stock_value(rows, purchase)

  product = rows[purchase].product
  all_have_turns(rows)
  sold_so_far(rows, product, rows.size)
  whole_total(rows, product, rows.size, quantities(rows, product, :sale))
  prove quantities(rows, product, :sale) == costing.sold(rows, product)
}

// The first short sale is the first that can't be filled, and its day ends below zero.
pub proof fn first_short_agrees(rows: [Row], sale: Int) {
  require are_checked(rows), has_no_returns(rows), is_short(rows, sale), is_good_before(rows, sale)
  claim costing.is_first_unfilled(rows, sale)
  claim units_added(rows, rows[sale].product, rows[sale].date).sum() < 0

  row = rows[sale]
  sale_agrees(rows, sale)
  prove every other, one in rows {
    if one.kind is :sale and (one.product < row.product or costing.is_ahead(rows, other, sale)) {
      not costing.is_unfilled(rows, other)
    }
  } by {
    sale_agrees(rows, other)
  }

  added = units_added(rows, row.product, row.date)
  sold = costing.ahead(rows, sale).with_item_at(sale, row.quantity)
  both = range_list(0, rows.size).map(at => added[at] + sold[at])
  sums.two_sums_add_up(added, sold, both)
  sums.smaller_terms(both, costing.bought(rows, row.product, row.date))
}
