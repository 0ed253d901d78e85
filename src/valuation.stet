// What a row and its units are worth in any books, in exact numbers, for claims to use. None of
// this is built.

import ./movements { Kind }
import ./rounding { nearest }

// A movement in the closing month's money. Its numbers have no limit, so it can show an overflow.
pub spec data Row { product: Int, date: Int, kind: Kind, quantity: Int, cents: Int, original: Int }

// The part of a row's cents that some of its units stand for, to the nearest cent.
pub spec fn share(row: Row, units: Int) -> Int { nearest(row.cents * units, row.quantity) }

// Whether every unit of a movement's product that was bought by its date cost from `low` to `high`
// cents.
pub spec fn has_unit_costs(rows: [Row], movement: Row, low: Int, high: Int) -> Bool {
  every row in rows {
    if row.kind is :purchase and row.product == movement.product and row.date <= movement.date {
      low * row.quantity <= row.cents <= high * row.quantity
    }
  }
}

pub proof fn share_grows(row: Row, fewer: Int, more: Int) {
  require row.cents >= 0, 0 <= fewer <= more
  claim share(row, fewer) <= share(row, more)
}

// Rounding never takes the cost of a unit past a whole number of cents.
pub proof fn share_keeps_unit_cost(row: Row, left: Int, units: Int, low: Int, high: Int) {
  require row.quantity > 0, units >= 0, low * row.quantity <= row.cents <= high * row.quantity
  claim low * units <= share(row, left) - share(row, left - units) <= high * units

  prove low * row.quantity * units <= row.cents * units <= high * row.quantity * units
}
