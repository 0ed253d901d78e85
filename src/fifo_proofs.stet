// Lemmas for the claims about matching.

part of fifo

// The quantities of the rows that are ahead of this one, and its own matched units.
spec fn matched_through(rows: [Movement], lines: [Line], at: Int) -> [Int] {
  require lines.size == rows.size, 0 <= at < rows.size
  claim result.sum() == costing.ahead(exact(rows), at).sum() + matched(rows[at], lines[at])

  costing.ahead(exact(rows), at).with_item_at(at, matched(rows[at], lines[at]))
}

// Purchases have given as many units as sales have had, both in order, so the next ones line up.
proof fn next_units_are_level(
  rows: [Movement],
  lines: [Line],
  purchases: [Size],
  next: Int,
  sales: [Size],
  current: Int,
) {
  require are_lines_of(lines, rows), units_balance(rows, lines), is_first_in_first_out(rows, lines)
  require is_queue(rows, purchases, :purchase), is_queue(rows, sales, :sale)
  require 0 <= next < purchases.size, 0 <= current < sales.size
  require rows[purchases[next]].product == rows[sales[current]].product
  require lines[purchases[next]].unmatched > 0
  require has_passed(rows, lines, purchases, next, rows[sales[current]].product)
  require has_served(rows, lines, sales, current)
  claim are_level(rows, lines, purchases[next], sales[current])

  purchase = purchases[next]
  sale = sales[current]
  changed = matched_changes(rows, lines, rows[sale].product, last_date)
  bought = matched_through(rows, lines, purchase)
  sold = matched_through(rows, lines, sale)
  prove every at in 0..rows.size {
    if costing.is_ahead(exact(rows), at, purchase) { lines[at].unmatched == 0 }
  }

  prove every at in 0..rows.size {
    if costing.is_ahead(exact(rows), at, sale) { lines[at].unmatched == 0 }
  }

  prove every at in 0..rows.size {
    if costing.is_ahead(exact(rows), sale, at) { lines[at].unmatched == rows[at].quantity }
  }

  prove every at in 0..rows.size {
    if costing.is_ahead(exact(rows), purchase, at) { lines[at].unmatched == rows[at].quantity }
  }

  sums.two_sums_add_up(changed, sold, bought)
}

proof fn nearest_is_share(row: Row, units: Int, value: Int) {
  require row.quantity > 0, row.cents >= 0, units >= 0
  require is_nearest(value, row.cents * units, row.quantity)
  claim value == costing.share(row, units)
}

// Once every sale is filled, each purchase has the stock that the rule leaves it.
proof fn stock_is_final(rows: [Movement], lines: [Line], purchase: Int) {
  require are_lines_of(lines, rows), units_balance(rows, lines), is_first_in_first_out(rows, lines)
  require every at, row in rows { row.kind is :purchase or lines[at].unmatched == 0 }
  require 0 <= purchase < rows.size, rows[purchase].kind is :purchase
  claim lines[purchase].stock_value.units == costing.stock_value(exact(rows), purchase)

  product = rows[purchase].product
  sold = costing.sold(exact(rows), product)
  given = range_list(0, rows.size).map(at => {
    is_stock = rows[at].product == product and rows[at].kind is :purchase
    if is_stock { matched(rows[at], lines[at]) } else { 0 }
  })

  sums.two_sums_add_up(matched_changes(rows, lines, product, last_date), sold, given)
  through = matched_through(rows, lines, purchase)
  if lines[purchase].unmatched > 0 { sums.smaller_terms(given, through) }
  if lines[purchase].unmatched < rows[purchase].quantity { sums.smaller_terms(through, given) }

  // So the units are right, and their value follows.
  prove lines[purchase].unmatched == costing.units_left(exact(rows), purchase, sold.sum())
}

// A sale that has all its units, as do those ahead of it, took none before it was bought.
proof fn served_is_filled(rows: [Movement], lines: [Line], sale: Int) {
  require are_lines_of(lines, rows), units_balance(rows, lines), 0 <= sale < rows.size
  require rows[sale].kind is :sale
  require every at in 0..rows.size {
    if at == sale or costing.is_ahead(exact(rows), at, sale) { lines[at].unmatched == 0 }
  }

  claim not costing.is_unfilled(exact(rows), sale)

  row = rows[sale]
  changed = matched_changes(rows, lines, row.product, row.date)
  sold = matched_through(rows, lines, sale)
  both = range_list(0, rows.size).map(at => changed[at] + sold[at])
  sums.two_sums_add_up(changed, sold, both)
  sums.smaller_terms(both, costing.bought(exact(rows), row.product, row.date))
}

// A sale that's still waiting is short, if all that was bought by its date has gone.
proof fn short_unless_next_has_stock(
  rows: [Movement],
  lines: [Line],
  purchases: [Size],
  next: Int,
  sales: [Size],
  current: Int,
) {
  require are_lines_of(lines, rows), units_balance(rows, lines)
  require is_queue(rows, purchases, :purchase), is_queue(rows, sales, :sale)
  require 0 <= next, 0 <= current < sales.size, lines[sales[current]].unmatched > 0
  require has_passed(rows, lines, purchases, next, rows[sales[current]].product)
  require has_served(rows, lines, sales, current)
  claim is_short(rows, sales[current])
    or (next < purchases.size and is_due(rows[purchases[next]], rows[sales[current]]))

  sale = rows[sales[current]]
  if next < purchases.size and is_due(rows[purchases[next]], sale) { return }

  all = changes(rows, sale.product, sale.date)
  matched = matched_changes(rows, lines, sale.product, last_date)
  sums.smaller_terms(all, matched)
  prove all[sales[current]] < matched[sales[current]]
}

// A sale that's still waiting is the first that can't be filled, if all that was bought by its date
// has gone.
proof fn first_unfilled_unless_next_has_stock(
  rows: [Movement],
  lines: [Line],
  purchases: [Size],
  next: Int,
  sales: [Size],
  current: Int,
) {
  require are_lines_of(lines, rows), units_balance(rows, lines)
  require is_queue(rows, purchases, :purchase), is_queue(rows, sales, :sale)
  require 0 <= next, 0 <= current < sales.size, lines[sales[current]].unmatched > 0
  require has_passed(rows, lines, purchases, next, rows[sales[current]].product)
  require has_served(rows, lines, sales, current)
  claim costing.is_first_unfilled(exact(rows), sales[current])
    or (next < purchases.size and is_due(rows[purchases[next]], rows[sales[current]]))

  sale = sales[current]
  row = rows[sale]
  if next < purchases.size and is_due(rows[purchases[next]], row) { return }

  prove every at in 0..rows.size {
    if rows[at].kind is :sale and comes_before(rows, at, sale) { lines[at].unmatched == 0 }
  }

  prove every at in 0..rows.size {
    if rows[at].kind is :sale and comes_before(rows, at, sale) {
      not costing.is_unfilled(exact(rows), at)
    }
  } by {
    served_is_filled(rows, lines, at)
  }

  changed = matched_changes(rows, lines, row.product, last_date)
  sold = matched_through(rows, lines, sale)
  both = range_list(0, rows.size).map(at => changed[at] + sold[at])
  sums.two_sums_add_up(changed, sold, both)
  sums.smaller_terms(costing.bought(exact(rows), row.product, row.date), both)
}

// A fair charge is still fair after units from a purchase that could supply the sale.
proof fn stays_fair(
  rows: [Movement],
  sale: Int,
  cents: Int,
  given: Int,
  purchase: Int,
  left: Int,
  units: Int,
) {
  require is_fair(rows, sale, cents, given), 0 <= purchase < rows.size, units >= 0
  require rows[purchase].kind is :purchase, is_due(rows[purchase], rows[sale])
  require rows[purchase].product == rows[sale].product

  spec row = exact(rows)[purchase]
  spec total = cents + costing.share(row, left) - costing.share(row, left - units)
  claim is_fair(rows, sale, total, given + units)

  prove every low: Int, high: Int {
    if costing.has_unit_costs(exact(rows), exact(rows)[sale], low, high) {
      low * (given + units) <= total <= high * (given + units)
    }
  } by {
    costing.share_keeps_unit_cost(row, left, units, low, high)
  }
}
