// Lemmas about the rule for costs.

part of costing

pub spec fn are_valid(rows: [Row]) -> Bool {
  every row in rows { row.quantity > 0 and row.cents >= 0 }
}

// No two rows have the same unit.
pub proof fn units_dont_overlap(rows: [Row], a: Int, b: Int) {
  require are_valid(rows), is_ahead(rows, a, b)
  claim ahead(rows, a).sum() + rows[a].quantity <= ahead(rows, b).sum()

  // Whatever is ahead of `a` is ahead of `b`, and so is `a` itself.
  prove ahead(rows, b)[a] - ahead(rows, a)[a] == rows[a].quantity
}
