// Lemmas about the rule for costs.

part of costing

pub spec fn are_valid(rows: [Row]) -> Bool {
  every row in rows { row.quantity > 0 and row.cents >= 0 }
}

// No two rows have the same unit.
pub proof fn in_turn(rows: [Row], a: Int, b: Int) {
  require are_valid(rows), is_ahead(rows, a, b)
  claim ahead(rows, a).sum() + rows[a].quantity <= ahead(rows, b).sum()

  // Whatever is ahead of `a` is ahead of `b`, and so is `a` itself.
  prove ahead(rows, b)[a] - ahead(rows, a)[a] == rows[a].quantity
}

pub proof fn share_grows(row: Row, fewer: Int, more: Int) {
  require row.cents >= 0, 0 <= fewer <= more
  claim share(row, fewer) <= share(row, more)
}

pub proof fn cost_grows(rows: [Row], sale: Int, fewer: Int, more: Int) {
  require are_valid(rows), 0 <= sale < rows.size, fewer <= more
  claim cost(rows, sale, fewer) <= cost(rows, sale, more)

  gone = ahead(rows, sale).sum()
  before = values_left(rows, rows[sale].product, gone + fewer)
  after = values_left(rows, rows[sale].product, gone + more)
  prove every at in 0..rows.size { after[at] <= before[at] } by {
    share_grows(rows[at], units_left(rows, at, gone + more), units_left(rows, at, gone + fewer))
  }
}

// If a sale has been given `given` units, and its next ones are the first of the `left` that a
// purchase still has, they cost just what that purchase loses.
pub proof fn cost_of_next(
  rows: [Row],
  sale: Int,
  given: Int,
  purchase: Int,
  left: Int,
  units: Int,
) {
  require are_valid(rows), 0 <= sale < rows.size, 0 <= purchase < rows.size
  require rows[purchase].kind is :purchase, rows[purchase].product == rows[sale].product
  require 0 <= units <= left <= rows[purchase].quantity
  require ahead(rows, sale).sum() + given
    == ahead(rows, purchase).sum() + rows[purchase].quantity - left
  claim cost(rows, sale, given + units) - cost(rows, sale, given)
    == share(rows[purchase], left) - share(rows[purchase], left - units)

  gone = ahead(rows, sale).sum() + given
  before = values_left(rows, rows[sale].product, gone)
  after = values_left(rows, rows[sale].product, gone + units)
  prove every at in 0..rows.size { at == purchase or before[at] == after[at] } by {
    if is_ahead(rows, at, purchase) { in_turn(rows, at, purchase) }
    if is_ahead(rows, purchase, at) { in_turn(rows, purchase, at) }
  }

  prove after == before.with_item_at(purchase, after[purchase])
  prove before.sum() - after.sum() == before[purchase] - after[purchase]
}

// Rounding never takes the cost of a unit past a whole number of cents.
pub proof fn share_keeps_unit_cost(row: Row, left: Int, units: Int, low: Int, high: Int) {
  require row.quantity > 0, units >= 0, low * row.quantity <= row.cents <= high * row.quantity
  claim low * units <= share(row, left) - share(row, left - units) <= high * units

  prove low * row.quantity * units <= row.cents * units <= high * row.quantity * units
}
