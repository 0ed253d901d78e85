// The terms that the claims about matching use. None of this is built.

part of fifo

// Whether a line's figures fit its row. A purchase's stock is worth its share of what was paid.
spec fn is_line_of(line: Line, row: Movement) -> Bool {
  0 <= line.unmatched <= row.quantity and match row.kind {
    :purchase => line.cost == row.amount
      and 0 <= line.stock_value <= line.cost
      and (line.unmatched > 0 or line.stock_value == 0)
      and (line.unmatched < row.quantity or line.stock_value == line.cost)
      and is_nearest(line.stock_value.units, row.amount.units * line.unmatched, row.quantity)
    :sale => line.cost >= 0 and line.stock_value == 0
  }
}

pub spec fn are_lines_of(lines: [Line], rows: [Movement]) -> Bool {
  lines.size == rows.size and every at, row in rows { is_line_of(lines[at], row) }
}

// For each row of a product, the cents that it has given to sales. A sale's are negative.
pub spec fn cents_given(rows: [Movement], lines: [Line], product: Int) -> [Int] {
  require lines.size == rows.size

  range_list(0, rows.size).map(at => {
    line = lines[at]
    if rows[at].product != product { return 0 }
    if rows[at].kind is :purchase {
      line.cost.units - line.stock_value.units
    } else {
      -line.cost.units
    }
  })
}

// For each row of a product up to a date, the units that it adds to the stock.
pub spec fn changes(rows: [Movement], product: Int, date: Int) -> [Int] {
  range_list(0, rows.size).map(at => signed(rows[at], rows[at].quantity, product, date))
}

// The same, for only the units that have been matched.
spec fn matched_changes(rows: [Movement], lines: [Line], product: Int, date: Int) -> [Int] {
  require lines.size == rows.size

  range_list(0, rows.size)
    .map(at => signed(rows[at], rows[at].quantity - lines[at].unmatched, product, date))
}

spec fn signed(row: Movement, units: Int, product: Int, date: Int) -> Int {
  if row.product != product or row.date > date {
    0
  } else if row.kind is :purchase {
    units
  } else {
    -units
  }
}

const last_date = Int.max_value()

// Whether sales have been given just the units that purchases gave, and none before it was bought.
spec fn units_balance(rows: [Movement], lines: [Line]) -> Bool {
  lines.size == rows.size and every product: Int {
    matched_changes(rows, lines, product, last_date).sum() == 0
      and every date: Int { matched_changes(rows, lines, product, date).sum() >= 0 }
  }
}

// Whether a row is a sale, and its product's stock ends that day below zero.
pub spec fn is_short(rows: [Movement], at: Int) -> Bool {
  0 <= at < rows.size
    and rows[at].kind is :sale
    and changes(rows, rows[at].product, rows[at].date).sum() < 0
}

// Whether row `a` is earlier than row `b`, by product, then by date, and then by number.
pub spec fn comes_before(rows: [Movement], a: Int, b: Int) -> Bool {
  0 <= a < rows.size
    and 0 <= b < rows.size
    and if rows[a].product != rows[b].product {
      rows[a].product < rows[b].product
    } else {
      rows[a].date < rows[b].date or (rows[a].date == rows[b].date and a < b)
    }
}

// Whether the queue has the number of each row of one kind, in order.
spec fn is_queue(rows: [Movement], queue: [Size], kind: Kind) -> Bool {
  (every number in queue { number < rows.size and rows[number].kind == kind })
    and (every number, row in rows { row.kind != kind or queue.has(number) })
    and every b in 0..queue.size {
      every a in 0..b { comes_before(rows, queue[a], queue[b]) }
    }
}

// Whether every purchase that's older than one which has been drawn on is used up.
pub spec fn is_first_in_first_out(rows: [Movement], lines: [Line]) -> Bool {
  lines.size == rows.size and every older in 0..rows.size {
    every newer in 0..rows.size {
      if rows[older].kind is :purchase
          and rows[newer].kind is :purchase
          and rows[older].product == rows[newer].product
          and comes_before(rows, older, newer) {
        lines[older].unmatched == 0 or lines[newer].unmatched == rows[newer].quantity
      }
    }
  }
}

// Whether each purchase before `next` in the queue is used up, or is of an earlier product.
spec fn has_passed(
  rows: [Movement],
  lines: [Line],
  queue: [Size],
  next: Int,
  product: Int,
) -> Bool {
  every place, number in queue {
    number < rows.size
      and number < lines.size
      and (place >= next or lines[number].unmatched == 0 or rows[number].product < product)
  }
}

// Whether the sales after the one at `current` in the queue are untouched, and those before it
// done.
spec fn has_served(rows: [Movement], lines: [Line], queue: [Size], current: Int) -> Bool {
  every place, number in queue {
    number < rows.size
      and number < lines.size
      and (place >= current or lines[number].unmatched == 0)
      and (place <= current or lines[number].unmatched == rows[number].quantity)
  }
}

// What stays true of the lines, however far matching has got.
spec fn is_sound(rows: [Movement], lines: [Line]) -> Bool {
  are_lines_of(lines, rows)
    and is_first_in_first_out(rows, lines)
    and every product: Int { cents_given(rows, lines, product).sum() == 0 }
}

// Whether a purchase is no later than a sale, by product and then by date.
spec fn is_due(purchase: Movement, sale: Movement) -> Bool {
  purchase.product < sale.product
    or (purchase.product == sale.product and purchase.date <= sale.date)
}

// The rows as the rule for costs takes them.
pub spec fn exact(rows: [Movement]) -> [Row] {
  rows.map(row => Row {
    product: row.product,
    date: row.date,
    kind: row.kind,
    quantity: row.quantity,
    cents: row.amount.units,
  })
}

// The units that a row has given or been given so far.
spec fn matched(row: Movement, line: Line) -> Int { row.quantity - line.unmatched }

// Whether each sale has been charged for just the units that it has been given.
spec fn are_costed(rows: [Movement], lines: [Line]) -> Bool {
  lines.size == rows.size and every at, row in rows {
    row.kind is :purchase
      or lines[at].cost.units == costing.cost(exact(rows), at, matched(row, lines[at]))
  }
}

// Whether a sale's next unit has the same place in line as a purchase's.
spec fn are_level(rows: [Movement], lines: [Line], purchase: Int, sale: Int) -> Bool {
  lines.size == rows.size
    and 0 <= purchase < rows.size
    and 0 <= sale < rows.size
    and costing.ahead(exact(rows), purchase).sum() + matched(rows[purchase], lines[purchase])
      == costing.ahead(exact(rows), sale).sum() + matched(rows[sale], lines[sale])
}

// Whether each line has the figure that the rule for costs gives.
pub spec fn are_final(rows: [Movement], lines: [Line]) -> Bool {
  lines.size == rows.size and every at, row in rows {
    match row.kind {
      :purchase => lines[at].stock_value.units == costing.stock_value(exact(rows), at)
      :sale => lines[at].cost.units == costing.cost(exact(rows), at, row.quantity)
    }
  }
}

// Whether a row is a sale whose cost doesn't fit in 64 bits.
pub spec fn costs_too_much(rows: [Movement], at: Int) -> Bool {
  rows.get(at) is some(row)
    and row.kind is :sale
    and costing.cost(exact(rows), at, row.quantity) >= 1 << 63
}

// Whether the units that each sale has been given cost no less than the cheapest that it could have
// had, and no more than the dearest.
pub spec fn are_fairly_charged(rows: [Movement], lines: [Line]) -> Bool {
  opaque
  lines.size == rows.size and every at, row in rows {
    row.kind is :purchase or is_fair(rows, at, lines[at].cost.units, matched(row, lines[at]))
  }
}

pub spec fn is_fair(rows: [Movement], sale: Int, cents: Int, units: Int) -> Bool {
  opaque
  0 <= sale < rows.size and every low: Int, high: Int {
    if costing.has_unit_costs(exact(rows), exact(rows)[sale], low, high) {
      low * units <= cents <= high * units
    }
  }
}
