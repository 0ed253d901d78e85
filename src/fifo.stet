// Matches each sale to the oldest purchases of its product: first in, first out. Returns move
// goods the other way.

import ./bundle { end_of }
import ./movements { Money, Movement, reversed_by }
import ./pile { Pile }
import ./problem { Problem }

// What matching has made of one row.
pub data Line {
  // The units that haven't been returned against this row.
  returnable: Int,
  // What a purchase cost, or what the goods in a sale cost. For a return, it's minus their value.
  cost: Money,
  // The value of what's left of a purchase. It's 0 for other rows.
  stock_value: Money,
}

// Returns a line for each row. The rows' amounts should all be in the same month's money.
pub fn match_movements(rows: [Movement]) -> List<Line> fails Problem {
  var lines = rows.map(row => unmatched_line(row))
  order = in_turn(rows)
  for turns in order.chunks_by(at => rows[at].product) { match_product(rows, turns, edit lines) }

  lines
}

fn unmatched_line(row: Movement) -> Line {
  cost: Money = if row.kind is :purchase { row.amount } else { 0 }
  Line { returnable: row.quantity, cost, stock_value: 0 }
}

// Returns the numbers of the rows, by product, and then in the order that they count.
fn in_turn(rows: [Movement]) -> List<Size> {
  var numbers = List.filled_by(rows.size, at => Size(at))
  numbers.sort_by(at => (rows[at].product, rows[at].date, place_in_day(rows, at)))
  numbers
}

// A date has no time of day, so this orders one day's rows. Those that tie go by row.
fn place_in_day(rows: [Movement], at: Size) -> Int {
  row = rows[at]
  match row.kind {
    :purchase => -2
    :customer_return if rows[row.original].date < row.date => -1
    :sale => 2 * at
    :customer_return => 2 * row.original + 1
    :supplier_return => 2 * rows.size
  }
}

// Fills the lines of one product, whose rows have these numbers.
fn match_product(rows: [Movement], turns: [Size], edit lines: [Line]) fails Problem {
  // The stock has every purchase from the start, but a row can't reach those after its own date.
  var stock = Pile(:oldest)

  // What each sale's customer still has. It's only kept for the sales that have returns.
  var sold = Map<Size, Pile>()
  for at in reverse turns {
    if rows[at].kind is :purchase { stock.add_purchase(rows, at) }
    if rows[at].kind is :customer_return { sold[rows[at].original] = Pile(:newest) }
  }

  for at in turns {
    row = rows[at]
    if reversed_by(row.kind) is not none {
      if row.quantity > lines[row.original].returnable { fail :too_many_returned(at) }
      lines[row.original].returnable -= row.quantity
    }

    (units, cents) = (stock.units, stock.cents)
    match row.kind {
      :purchase => continue
      :sale => {
        taken = stock.take_oldest(rows, row.quantity, end_of(row.date))
        if sold.has(at) { sold[at] = taken }
      }
      :customer_return => stock.put_back(rows, edit sold[row.original], row.quantity)
      :supplier_return => {
        own = stock.take_purchase(rows, row.original, row.quantity)
        _ = stock.take_oldest(rows, row.quantity - own, end_of(row.date))
      }
    }

    // A row is charged the change in the stock's value, so no cent is lost.
    moved = Money.units(Int.of((stock.cents - cents).abs()) else fail :overflow(at))
    if (stock.units - units).abs() < row.quantity { fail :not_held(at) }
    lines[at].cost = if row.kind is :sale { moved } else { -moved }
  }

  while stock.units > 0 {
    lot = stock.pop_lot()
    lines[lot.purchase].stock_value = lot.value
  }
}
