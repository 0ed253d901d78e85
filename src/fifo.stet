// Matches each sale to the oldest purchases of its product: first in, first out. Returns move
// goods the other way.

import ./bundle { end_of }
import ./calendar { Date }
import ./movements { Money, Movement, reversed_by }
import ./pile { Pile }
import ./problem { Problem }

// What matching has made of one row.
pub data Line {
  // The units that haven't been returned against this row.
  returnable: Int,
  // What a purchase cost, or what the goods in a sale cost. For a return, it's minus their value.
  cost: Money,
  // The value of what's left of a purchase. It's 0 for other rows.
  stock_value: Money,
}

// Returns a line for each row. The rows' amounts should all be in the same month's money.
pub fn match_movements(rows: [Movement]) -> List<Line> fails Problem {
  var lines = rows.map(row => unmatched_line(row))
  var returned_sales = Set<Size>()
  for row in rows {
    if row.kind is :customer_return { returned_sales.add(row.original) }
  }

  order = in_turn(rows)
  for turns in order.chunks_by(turn => turn.product) {
    match_product(rows, turns, returned_sales, edit lines)
  }

  lines
}

fn unmatched_line(row: Movement) -> Line {
  cost: Money = if row.kind is :purchase { row.amount } else { 0 }
  Line { returnable: row.quantity, cost, stock_value: 0 }
}

// A row's number, with a copy of what's needed to sort it or skip it. The rows are in any order, so
// each look at one is likely to miss the processor's cache.
data Turn { at: Size, product: Int, date: Date, place: Int }

fn Turn.new(rows: [Movement], at: Size) -> Turn {
  row = rows[at]
  Turn { at, product: row.product, date: row.date, place: place_in_day(rows, at) }
}

// Returns the rows' turns, by product, and then in the order that they count.
fn in_turn(rows: [Movement]) -> List<Turn> {
  var turns = List.filled_by(rows.size, at => Turn(rows, at))
  turns.sort_by(turn => (turn.product, turn.date, turn.place))
  turns
}

const purchase_place = -2

// A date has no time of day, so this orders one day's rows. Those that tie go by row.
fn place_in_day(rows: [Movement], at: Size) -> Int {
  row = rows[at]
  match row.kind {
    :purchase => purchase_place
    :customer_return if rows[row.original].date < row.date => -1
    :sale => 2 * at
    :customer_return => 2 * row.original + 1
    :supplier_return => 2 * rows.size
  }
}

// Fills the lines of one product, which has these turns.
fn match_product(rows: [Movement], turns: [Turn], returned_sales: Set<Size>, edit lines: [Line])
    fails Problem {
  // The stock has every purchase from the start, but a row can't reach those after its own date.
  var stock = Pile(:oldest, rows)
  for turn in reverse turns {
    if turn.place == purchase_place { stock.add_purchase(rows, turn.at) }
  }

  // What each sale's customer still has. It's only kept for the sales that have returns.
  var sold = Map<Size, Pile>()
  for turn in turns {
    if turn.place == purchase_place { continue }

    at = turn.at
    row = rows[at]
    if reversed_by(row.kind) is not none {
      if row.quantity > lines[row.original].returnable { fail :too_many_returned(at) }
      lines[row.original].returnable -= row.quantity
    }

    (units, cents) = (stock.units, stock.cents)
    match row.kind {
      :purchase => continue
      :sale => {
        taken = stock.take_oldest(rows, row.quantity, end_of(row.date))
        if returned_sales.has(at) { sold[at] = taken }
      }
      :customer_return => stock.put_back(rows, edit sold[row.original], row.quantity)
      :supplier_return => {
        own = stock.take_purchase(rows, row.original, row.quantity)
        _ = stock.take_oldest(rows, row.quantity - own, end_of(row.date))
      }
    }

    // A row is charged the change in the stock's value, so no cent is lost.
    moved = Money.units(Int.of((stock.cents - cents).abs()) else fail :overflow(at))
    if (stock.units - units).abs() < row.quantity { fail :not_held(at) }
    lines[at].cost = if row.kind is :sale { moved } else { -moved }
  }

  while stock.units > 0 {
    lot = stock.pop_lot()
    lines[lot.purchase].stock_value = lot.value
  }
}
