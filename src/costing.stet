// What first in, first out means for each row of books without returns, in exact numbers, for
// claims to use. None of this is built, and it shares nothing with the code that matches sales.
//
// Line up the units that a product's purchases brought in, oldest first, and likewise the units
// that its sales took out. The nth unit that's sold is the nth that was bought.

part costing_proofs

import ./valuation { Row, share }

// Whether two rows are of one product and kind, and `a` has the earlier date, or else is the
// earlier row.
pub spec fn is_ahead(rows: [Row], a: Int, b: Int) -> Bool {
  0 <= a < rows.size
    and 0 <= b < rows.size
    and rows[a].product == rows[b].product
    and rows[a].kind == rows[b].kind
    and (rows[a].date < rows[b].date or (rows[a].date == rows[b].date and a < b))
}

// The quantities of the rows that are ahead of this one, and 0 for the rest.
pub spec fn ahead(rows: [Row], at: Int) -> [Int] {
  range_list(0, rows.size)
    .map(other => if is_ahead(rows, other, at) { rows[other].quantity } else { 0 })
}

// The quantities of a product's sales, and 0 for the other rows.
pub spec fn sold(rows: [Row], product: Int) -> [Int] {
  rows.map(row => if row.product == product and row.kind is :sale { row.quantity } else { 0 })
}

// The units that a purchase still has once `gone` of its product have been sold.
pub spec fn units_left(rows: [Row], purchase: Int, gone: Int) -> Int {
  row = rows.get(purchase) else return 0
  max(0, min(row.quantity, ahead(rows, purchase).sum() + row.quantity - gone))
}

// The value of what's left of each of a product's purchases, once `gone` units have been sold.
pub spec fn values_left(rows: [Row], product: Int, gone: Int) -> [Int] {
  range_list(0, rows.size).map(at => {
    is_stock = rows[at].product == product and rows[at].kind is :purchase
    if is_stock { share(rows[at], units_left(rows, at, gone)) } else { 0 }
  })
}

// The value of what's left of a purchase after all of its product's sales.
pub spec fn stock_value(rows: [Row], purchase: Int) -> Int {
  row = rows.get(purchase) else return 0
  share(row, units_left(rows, purchase, sold(rows, row.product).sum()))
}

// What the first `units` of a sale cost, which is how far they lower the value of the stock.
pub spec fn cost(rows: [Row], sale: Int, units: Int) -> Int {
  opaque
  row = rows.get(sale) else return 0
  gone = ahead(rows, sale).sum()
  values_left(rows, row.product, gone).sum() - values_left(rows, row.product, gone + units).sum()
}

// The quantities of a product's purchases up to a date, and 0 for the other rows.
pub spec fn bought(rows: [Row], product: Int, date: Int) -> [Int] {
  rows.map(row => {
    if row.product == product and row.kind is :purchase and row.date <= date {
      row.quantity
    } else {
      0
    }
  })
}

// Whether a row is a sale whose last unit hadn't been bought by its date.
pub spec fn is_unfilled(rows: [Row], at: Int) -> Bool {
  rows.get(at) is some(row)
    and row.kind is :sale
    and ahead(rows, at).sum() + row.quantity > bought(rows, row.product, row.date).sum()
}

// Whether a sale is the earliest unfilled one, of the lowest product that has any.
pub spec fn is_first_unfilled(rows: [Row], at: Int) -> Bool {
  is_unfilled(rows, at) and every other, row in rows {
    if row.product < rows[at].product or is_ahead(rows, other, at) { not is_unfilled(rows, other) }
  }
}
