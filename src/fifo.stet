// Matches each sale to the oldest purchases of its product: first in, first out. Returns move
// goods the other way.

part fifo_rules, fifo_proofs

import ./bounds { age_limit }
import ./bundle { age_at, end_of, worth }
import ./calendar { CheckedDate }
import ./ledger
import ./movements { Money, Movement, are_linked, is_return, reversed_by }
import ./pile { Pile, is_bounded, nothing_before, totals_are_right }
import ./problem { Problem }
import ./sums
import ./valuation { Row }

// What matching has made of one row.
pub data Line {
  // What a purchase cost, or what the goods in a sale cost. For a return, it's minus their value.
  cost: Money,
  // The value of what's left of a purchase. It's 0 for other rows.
  stock_value: Money,
}

// Returns a line for each row. The rows' amounts should all be in the same month's money.
pub fn match_movements(rows: [Movement]) -> List<Line> fails Problem {
  proved require are_linked(rows)
  claim if succeeds {
    result.size == rows.size and every at, line in result { is_final(exact(rows), at, line) }
  }

  claim if fails problem {
    ledger.is_good_before(exact(rows), culprit(exact(rows), problem))
  }

  claim terminates

  var lines = rows.map(row => unmatched_line(row))

  // The units that haven't been returned against each row.
  var returnable = rows.map(row => row.quantity)
  var returned_sales = Set<Size>()
  for row in rows {
    if row.kind is :customer_return { returned_sales.add(row.original) }
  }

  order = sorted_turns(rows)
  var start = 0
  while start < order.size {
    invariant 0 <= start <= order.size and lines.size == rows.size and returnable.size == rows.size
    invariant start == 0 or start == order.size or order[start - 1].product < order[start].product
    invariant every at, row in rows {
      if start == order.size or row.product < order[start].product {
        is_final(exact(rows), at, lines[at])
      } else {
        lines[at] == unmatched_line(row) and returnable[at] == row.quantity
      }
    }

    decreases order.size - start

    product = order[start].product
    end = order.partition_point(turn => turn.product <= product)
    turns = order[start..end]
    prove start < end
    prove are_in_order(rows, turns) and every turn in turns { turn.product == product }
    prove every at, row in rows {
      if row.product == product {
        any turn in turns { turn.at == at }
      }
    }

    prove every number, turn in turns { ledger.turn_of(exact(rows), turn.at) == number } by {
      position_is_turn(rows, turns, product, number)
    }

    match_product(rows, product, turns, returned_sales, edit returnable, edit lines)
    start = end
  }

  lines
}

fn unmatched_line(row: Movement) -> Line {
  cost: Money = if row.kind is :purchase { row.amount } else { 0 }
  Line { cost, stock_value: 0 }
}

// A date has no time of day, so one day's rows count in these steps, in this order.
type Step = purchases | returns_of_earlier_sales | sales_with_their_returns | supplier_returns

// A row's number, with a copy of what's needed to sort it or skip it. The rows are in any order, so
// each look at one is likely to miss the processor's cache. This fits in 32 bytes, and at 40 a call
// takes about a tenth longer.
data Turn { at: Size, product: Int, date: CheckedDate, step: Step, place: Int }

fn Turn.new(rows: [Movement], at: Size) -> Turn {
  proved require at < rows.size, are_linked(rows)

  row = rows[at]
  step = step_of(rows, at)
  Turn { at, product: row.product, date: row.date, step, place: place_in_day(rows, at, step) }
}

fn step_of(rows: [Movement], at: Size) -> Step {
  proved require at < rows.size, are_linked(rows)

  row = rows[at]
  match row.kind {
    :purchase => :purchases
    :customer_return if rows[row.original].date < row.date => :returns_of_earlier_sales
    :sale | :customer_return => :sales_with_their_returns
    :supplier_return => :supplier_returns
  }
}

// Orders one day's rows by a single number, because a key with more parts is slower to sort by.
//
// Each step has a range of places, with two for every row. A sale takes the first of its two, and
// its returns of that day take the second. In any other step, all the rows take its first place.
fn place_in_day(rows: [Movement], at: Size, step: Step) -> Int {
  proved require at < rows.size

  first = Int(step) * 2 * rows.size
  if step is not :sales_with_their_returns { return first }

  row = rows[at]
  first + if row.kind is :sale { 2 * at } else { 2 * row.original + 1 }
}

// Returns the rows' turns, by product, and then in the order that they count. The sort is stable,
// so those that tie go by row.
fn sorted_turns(rows: [Movement]) -> List<Turn> {
  proved require are_linked(rows)
  claim are_in_order(rows, result)
  claim every at in 0..rows.size {
    any turn in result { turn.at == at }
  }

  var turns = List.filled_by(rows.size, at => Turn(rows, at))
  turns.sort_by(turn => (turn.product, turn.date, turn.place))
  turns
}

// Fills the lines of one product, which has these turns.
fn match_product(
  rows: [Movement],
  product: Int,
  turns: [Turn],
  returned_sales: Set<Size>,
  edit returnable: [Int],
  edit lines: [Line],
) fails Problem {
  proved require are_linked(rows),
    are_turns_of(rows, turns, product),
    has_returned_sales(rows, returned_sales)
  proved require lines.size == rows.size, returnable.size == rows.size, turns.size <= rows.size
  proved require every at, row in rows {
    row.product != product or (lines[at] == unmatched_line(row) and returnable[at] == row.quantity)
  }

  claim if succeeds {
    every at, row in rows {
      if row.product == product {
        is_final(exact(rows), at, lines[at])
      } else {
        lines[at] == (old lines)[at] and returnable[at] == (old returnable)[at]
      }
    }
  }

  claim if fails problem {
    at = culprit(exact(rows), problem)
    at >= 0 and rows[at].product == product and every other in 0..rows.size {
      if ledger.is_before(exact(rows), other, at) { ledger.is_good(exact(rows), other) }
    }
  }

  var stock = all_purchases(rows, product, turns)

  // What each sale's customer still has. It's only kept for the sales that have returns.
  var sold = Map<Size, Pile>()
  prove every at, row in rows { ledger.unreturned(exact(rows), at, 0) == row.quantity } by {
    ledger.nothing_returned_yet(exact(rows), at, 0)
  }

  for number, turn in turns {
    invariant is_stock_at(stock, rows, product, number)
    invariant are_kept_at(sold, returned_sales, rows, product, number)
    invariant every other, row in rows {
      if row.product == product {
        returnable[other] == ledger.unreturned(exact(rows), other, number)
          and lines[other].stock_value == 0
      } else {
        lines[other] == (old lines)[other] and returnable[other] == (old returnable)[other]
      }
    }

    invariant every other, row in rows {
      if ledger.is_done(exact(rows), product, number, other)
          or (row.product == product and row.kind is :purchase) {
        ledger.is_good(exact(rows), other)
          and lines[other].cost.units == ledger.cost(exact(rows), other)
      }
    }

    at = turn.at
    proof ledger.has_its_turn(exact(rows), at)
    proof ledger.next_is_done(exact(rows), product, number)
    proof ledger.next_unreturned(exact(rows), product, number)
    if turn.step is :purchases {
      proof purchase_changes_no_pile(stock, rows, at)
      proof others_are_kept(rows, at)
      continue
    }

    prove every other in 0..rows.size {
      if ledger.is_before(exact(rows), other, at) { ledger.is_good(exact(rows), other) }
    } by {
      ledger.compare_turns(exact(rows), other, at)
    }

    row = rows[at]
    if reversed_by(row.kind) is not none {
      if row.quantity > returnable[row.original] { fail :too_many_returned(at) }
      returnable[row.original] -= row.quantity
    }

    (units, cents) = (stock.units, stock.cents)
    proof is_bounded(stock)
    move_goods(rows, at, returned_sales, edit stock, edit sold)
    proof is_bounded(stock)
    proof ledger.rise_has_sign(exact(rows), at)

    // A row is charged the change in the stock's value, so no cent is lost.
    moved = Money.units(Int.of((stock.cents - cents).abs()) else fail :overflow(at))
    if (stock.units - units).abs() < row.quantity { fail :not_held(at) }
    lines[at].cost = if row.kind is :sale { moved } else { -moved }
  }

  proof ledger.stays_put(exact(rows), product, turns.size, rows.size)
  spec final = stock
  prove every at, row in rows {
    if row.product == product {
      worth(row, final.units_of(at)) == ledger.stock_value(exact(rows), at)
    } else {
      final.units_of(at) == 0
    }
  }

  value_stock(stock, edit lines)
}

// A product's stock has every purchase from the start. A row can't reach those after its own date.
fn all_purchases(rows: [Movement], product: Int, turns: [Turn]) -> Pile {
  proved require are_turns_of(rows, turns, product)
  claim is_stock_at(result, rows, product, 0)

  var stock = Pile(:oldest, rows)
  for number, turn in reverse turns {
    invariant every at in 0..rows.size {
      stock.units_of(at) == pending(exact(rows), product, number, at)
    }

    if turn.step is :purchases {
      prove every at in 0..rows.size {
        age_at(rows, at) > age_at(rows, turn.at) or stock.units_of(at) == 0
      } by {
        if rows[at].product == product { ledger.compare_turns(exact(rows), turn.at, at) }
      }

      proof nothing_before(stock, age_at(rows, turn.at) + 1)
      stock.add_purchase(rows, turn.at)
    }
  }

  stock
}

// Moves a sale's or a return's units out of the stock or into it, or as many of them as are held.
fn move_goods(
  rows: [Movement],
  at: Size,
  returned_sales: Set<Size>,
  edit stock: Pile,
  edit sold: Map<Size, Pile>,
) {
  proved require are_linked(rows), has_returned_sales(rows, returned_sales)
  proved require at < rows.size,
    rows[at].kind is not :purchase,
    not ledger.is_too_many(exact(rows), at)

  spec product = rows[at].product
  spec turn = ledger.turn_of(exact(rows), at)
  proved require is_stock_at(stock, rows, product, turn),
    are_kept_at(sold, returned_sales, rows, product, turn)
  claim is_stock_at(stock, rows, product, turn + 1)
  claim ledger.is_short(exact(rows), at)
    or are_kept_at(sold, returned_sales, rows, product, turn + 1)
  claim ledger.is_short(exact(rows), at)
    == ((stock.units - old stock.units).abs() < rows[at].quantity)
  claim stock.cents - old stock.cents == ledger.rise(exact(rows), at)

  spec held = ledger.stock(exact(rows), product, turn)
  proof ledger.has_its_turn(exact(rows), at)
  proof ledger.all_have_turns(exact(rows))
  proof ledger.next_is_done(exact(rows), product, turn)
  proof ledger.next_unreturned(exact(rows), product, turn)
  proof ledger.next_stock(exact(rows), product, turn)
  proof ledger.stays_in_bounds(exact(rows), product, turn + 1)
  proof others_are_kept(rows, at)

  row = rows[at]
  match row.kind {
    :purchase => panic("a purchase is in the stock from the start")
    :sale => {
      proof reach_agrees(stock, rows, at, held)
      proof oldest_agrees(stock, rows, product, turn, held, row.quantity)
      proof ledger.nothing_returned_yet(exact(rows), at, turn + 1)
      taken = stock.take_oldest(rows, row.quantity, end_of(row.date))
      prove is_stock_at(stock, rows, product, turn + 1)
      prove ledger.is_short(exact(rows), at) or is_kept_at(taken, rows, product, turn + 1, at)
      if returned_sales.has(at) { sold[at] = taken }
    }
    :customer_return => {
      edit taken = sold[row.original]
      prove is_kept_at(taken, rows, product, turn, row.original)
      proof customer_agrees(taken, rows, product, turn, row.original, taken.units - row.quantity)
      stock.put_back(rows, edit taken, row.quantity)
      prove every other in 0..rows.size {
        taken.units_of(other) == ledger.kept(exact(rows), product, turn + 1, row.original)[other]
      }

      prove is_stock_at(stock, rows, product, turn + 1)
      prove is_kept_at(taken, rows, product, turn + 1, row.original)
    }
    :supplier_return => {
      own = stock.take_purchase(rows, row.original, row.quantity)
      spec rest = ledger.without_own(held, exact(rows)[at])
      prove own == ledger.own_units(held, exact(rows)[at])
      prove rest == held.with_item_at(row.original, held[row.original] - own)
      prove shows(stock, rows, product, turn, rest)
      proof reach_agrees(stock, rows, at, rest)
      proof oldest_agrees(stock, rows, product, turn, rest, row.quantity - own)
      _ = stock.take_oldest(rows, row.quantity - own, end_of(row.date))
      prove is_stock_at(stock, rows, product, turn + 1)
    }
  }

  proof rise_agrees(old stock, stock, rows, at)
}

// Gives each purchase's line the value of what the stock has left of it.
fn value_stock(take stock: Pile, edit lines: [Line]) {
  proved require stock.top is :oldest, lines.size == stock.rows.size
  claim every at, line in lines {
    if (old stock).units_of(at) == 0 {
      line == (old lines)[at]
    } else {
      line == Line { ..(old lines)[at], stock_value: line.stock_value }
        and line.stock_value.units == worth((old stock).rows[at], (old stock).units_of(at))
    }
  }

  while stock.units > 0 {
    invariant every at, line in lines {
      if stock.units_of(at) == (old stock).units_of(at) {
        line == (old lines)[at]
      } else {
        stock.units_of(at) == 0
          and line == Line { ..(old lines)[at], stock_value: line.stock_value }
          and line.stock_value.units == worth(stock.rows[at], (old stock).units_of(at))
      }
    }

    decreases stock.units

    lot = stock.pop_lot()
    lines[lot.purchase].stock_value = lot.value
  }
}
