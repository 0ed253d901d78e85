// The terms that the claims about matching use. None of this is built.

part of fifo

// Whether a line's figures fit its row. A purchase's stock is worth its share of what was paid.
spec fn is_line_of(line: Line, row: Movement) -> Bool {
  0 <= line.unmatched <= row.quantity and match row.kind {
    :purchase => line.cost == row.amount
      and 0 <= line.stock_value <= line.cost
      and (line.unmatched > 0 or line.stock_value == 0)
      and (line.unmatched < row.quantity or line.stock_value == line.cost)
      and is_nearest(line.stock_value.units, row.amount.units * line.unmatched, row.quantity)
    :sale => line.cost >= 0 and line.stock_value == 0
  }
}

pub spec fn are_lines_of(lines: [Line], rows: [Movement]) -> Bool {
  lines.size == rows.size and every at, row in rows { is_line_of(lines[at], row) }
}

// For each row of a product, the cents that it has given to sales. A sale's are negative.
pub spec fn cents_given(rows: [Movement], lines: [Line], product: Int) -> [Int] {
  require lines.size == rows.size

  range_list(0, rows.size).map(at => {
    line = lines[at]
    if rows[at].product != product { return 0 }
    if rows[at].kind is :purchase {
      line.cost.units - line.stock_value.units
    } else {
      -line.cost.units
    }
  })
}

// Whether row `a` is earlier than row `b`, by product, then by date, and then by number.
pub spec fn comes_before(rows: [Movement], a: Int, b: Int) -> Bool {
  0 <= a < rows.size
    and 0 <= b < rows.size
    and if rows[a].product != rows[b].product {
      rows[a].product < rows[b].product
    } else {
      rows[a].date < rows[b].date or (rows[a].date == rows[b].date and a < b)
    }
}

// Whether every purchase that's older than one which has been drawn on is used up.
pub spec fn is_first_in_first_out(rows: [Movement], lines: [Line]) -> Bool {
  lines.size == rows.size and every older in 0..rows.size {
    every newer in 0..rows.size {
      if rows[older].kind is :purchase
          and rows[newer].kind is :purchase
          and rows[older].product == rows[newer].product
          and comes_before(rows, older, newer) {
        lines[older].unmatched == 0 or lines[newer].unmatched == rows[newer].quantity
      }
    }
  }
}

// Whether each purchase before `next` in the queue is used up, or is of an earlier product.
spec fn has_passed(
  rows: [Movement],
  lines: [Line],
  queue: [Size],
  next: Int,
  product: Int,
) -> Bool {
  every place, number in queue {
    number < rows.size
      and number < lines.size
      and (place >= next or lines[number].unmatched == 0 or rows[number].product < product)
  }
}

// What stays true of the lines, however far matching has got.
spec fn is_sound(rows: [Movement], lines: [Line]) -> Bool {
  are_lines_of(lines, rows)
    and is_first_in_first_out(rows, lines)
    and every product: Int { cents_given(rows, lines, product).sum() == 0 }
}
