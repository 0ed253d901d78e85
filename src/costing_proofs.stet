// Lemmas about the rule for costs.

part of costing

pub spec fn are_valid(rows: [Row]) -> Bool {
  every row in rows { row.quantity > 0 and row.cents >= 0 }
}

// No two rows have the same unit.
pub proof fn in_turn(rows: [Row], a: Int, b: Int) {
  require are_valid(rows), is_ahead(rows, a, b)
  claim ahead(rows, a).sum() + rows[a].quantity <= ahead(rows, b).sum()

  // Whatever is ahead of `a` is ahead of `b`, and so is `a` itself.
  prove ahead(rows, b)[a] - ahead(rows, a)[a] == rows[a].quantity
}

pub proof fn share_grows(row: Row, fewer: Int, more: Int) {
  require row.cents >= 0, 0 <= fewer <= more
  claim share(row, fewer) <= share(row, more)
}

// Rounding never takes the cost of a unit past a whole number of cents.
pub proof fn share_keeps_unit_cost(row: Row, left: Int, units: Int, low: Int, high: Int) {
  require row.quantity > 0, units >= 0, low * row.quantity <= row.cents <= high * row.quantity
  claim low * units <= share(row, left) - share(row, left - units) <= high * units

  prove low * row.quantity * units <= row.cents * units <= high * row.quantity * units
}
