// Matches each sale to the oldest purchases of its product: first in, first out.

import ./movements { Money, Movement }
import ./pile { Pile, end_of }
import ./problem { Problem }

// What matching has made of one row.
pub data Line {
  // What a purchase cost, or what the goods in a sale cost.
  cost: Money,
  // The value of what's left of a purchase. It's 0 for a sale.
  stock_value: Money,
}

// Returns a line for each row. The rows' amounts should all be in the same month's money.
pub fn match_sales(rows: [Movement]) -> List<Line> fails Problem {
  var lines = rows.map(row => unmatched_line(row))
  order = in_turn(rows)
  for turns in order.chunks_by(at => rows[at].product) { match_product(rows, turns, edit lines) }

  lines
}

fn unmatched_line(row: Movement) -> Line {
  Line { cost: if row.kind is :purchase { row.amount } else { 0 }, stock_value: 0 }
}

// Returns the numbers of the rows, by product, and then in the order that they count. A date has no
// time of day, so goods can be sold on the day that they're bought.
fn in_turn(rows: [Movement]) -> List<Size> {
  var numbers = List.filled_by(rows.size, at => Size(at))
  numbers.sort_by(at => (rows[at].product, rows[at].date, rows[at].kind is :sale))
  numbers
}

// Fills the lines of one product, whose rows have these numbers.
fn match_product(rows: [Movement], turns: [Size], edit lines: [Line]) fails Problem {
  // The stock has every purchase from the start, but a row can't reach those after its own date.
  var stock = Pile()
  for at in reverse turns {
    if rows[at].kind is :purchase { stock.add_purchase(rows, at) }
  }

  for at in turns {
    row = rows[at]
    if row.kind is :purchase { continue }

    // A row is charged the change in the stock's value, so no cent is lost.
    cents = stock.cents
    taken = stock.take_oldest(rows, row.quantity, end_of(row.date))
    lines[at].cost = Money.units(Int.of(cents - stock.cents) else fail :overflow(at))
    if taken.units < row.quantity { fail :not_held(at) }
  }

  while stock.pop_lot() is some(lot) { lines[lot.purchase].stock_value = lot.value }
}
