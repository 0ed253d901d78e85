// Matches each sale to the oldest purchases of its product: first in, first out.

part fifo_rules, fifo_proofs

import ./costing { Row }
import ./movements { Kind, Money, Movement }
import ./price_index { is_nearest }
import ./problem { Problem }
import ./sums

// What matching has made of one row.
pub data Line {
  // The units that a purchase hasn't given to a sale, or that a sale hasn't been given.
  unmatched: Int,
  // What a purchase cost, or what the goods in a sale cost.
  cost: Money,
  // The value of a purchase's unmatched units. It's 0 for a sale.
  stock_value: Money,
}

// Returns a line for each row. The rows' amounts should all be in the same month's money.
pub fn match_sales(rows: [Movement]) -> List<Line> fails Problem {
  claim if succeeds { is_sound(rows, result) and are_final(rows, result) }
  claim if succeeds {
    every product: Int, date: Int { changes(rows, product, date).sum() >= 0 }
  }

  claim succeeds or fails :not_held(_) | :overflow(_)
  claim if fails :not_held(sale) { is_short(rows, sale) }
  claim if fails :not_held(sale) { costing.is_first_unfilled(exact(rows), sale) }
  claim if succeeds {
    every at in 0..rows.size { not costing.is_unfilled(exact(rows), at) }
  }

  claim if fails :overflow(at) { costs_too_much(rows, at) }
  claim if succeeds {
    every at, row in rows {
      row.kind is :purchase or is_fair(rows, at, result[at].cost.units, row.quantity)
    }
  }

  claim terminates

  var lines = rows.map(row => unmatched_line(row))
  purchases = oldest_first(rows, :purchase)

  // No purchase before this one has anything for the sales that remain.
  var next = 0
  sales = oldest_first(rows, :sale)
  for done, sale in sales {
    invariant is_sound(rows, lines)
    invariant units_balance(rows, lines)
    invariant are_costed(rows, lines)
    invariant are_fairly_charged(rows, lines)
    invariant has_served(rows, lines, sales, done)
    invariant done == sales.size or lines[sales[done]].unmatched == rows[sales[done]].quantity
    invariant done == sales.size
      or has_passed(rows, lines, purchases, next, rows[sales[done]].product)

    while lines[sale].unmatched > 0 {
      decreases (purchases.size - next, lines[sale].unmatched)

      proof short_unless_next_has_stock(rows, lines, purchases, next, sales, done)
      proof first_unfilled_unless_next_has_stock(rows, lines, purchases, next, sales, done)
      purchase = purchases.get(next) else fail :not_held(sale)
      if rows[purchase].product < rows[sale].product or lines[purchase].unmatched == 0 {
        next += 1
      } else if can_supply(rows[purchase], rows[sale]) {
        proof next_units_are_level(rows, lines, purchases, next, sales, done)
        draw(rows, edit lines, purchase, sale)
      } else {
        fail :not_held(sale)
      }
    }
  }

  prove every product: Int, date: Int { changes(rows, product, date).sum() >= 0 } by {
    sums.smaller_terms(matched_changes(rows, lines, product, date), changes(rows, product, date))
  }

  prove every at, row in rows { row.kind is :purchase or lines[at].unmatched == 0 }
  prove every at, row in rows {
    if row.kind is :purchase {
      lines[at].stock_value.units == costing.stock_value(exact(rows), at)
    }
  } by {
    stock_is_final(rows, lines, at)
  }

  prove every at, row in rows {
    if row.kind is :sale { not costing.is_unfilled(exact(rows), at) }
  } by {
    served_is_filled(rows, lines, at)
  }

  lines
}

fn unmatched_line(row: Movement) -> Line {
  cost: Money = if row.kind is :purchase { row.amount } else { 0 }
  Line { unmatched: row.quantity, cost, stock_value: cost }
}

// Returns the numbers of the rows of one kind, by product, then by date, and then by number.
fn oldest_first(rows: [Movement], kind: Kind) -> List<Size> {
  claim is_queue(rows, result, kind)

  var numbers = List<Size>()
  for number, row in rows {
    invariant every b, later in numbers {
      later < number and every a in 0..b { numbers[a] < later }
    }

    if row.kind == kind { numbers.push(number) }
  }

  numbers.sort_by(number => (rows[number].product, rows[number].date))
  numbers
}

// A date has no time of day, so goods can be sold on the day that they're bought.
fn can_supply(purchase: Movement, sale: Movement) -> Bool {
  purchase.product == sale.product and purchase.date <= sale.date
}

// Moves as many units as it can from a purchase to a sale, along with their cost.
fn draw(rows: [Movement], edit lines: [Line], purchase: Size, sale: Size) fails Problem {
  proved require are_lines_of(lines, rows), purchase < rows.size, sale < rows.size
  proved require rows[purchase].kind is :purchase, rows[sale].kind is :sale
  proved require can_supply(rows[purchase], rows[sale])
  proved require are_level(rows, lines, purchase, sale), are_costed(rows, lines)
  claim fails :overflow(_) or succeeds
  claim if fails :overflow(at) { costs_too_much(rows, at) }
  claim are_costed(rows, lines)
  claim if are_fairly_charged(rows, old lines) { are_fairly_charged(rows, lines) }
  claim are_lines_of(lines, rows)
  claim if succeeds {
    moved = min((old lines)[purchase].unmatched, (old lines)[sale].unmatched)
    lines[purchase].unmatched == (old lines)[purchase].unmatched - moved
      and lines[sale].unmatched == (old lines)[sale].unmatched - moved
  }

  claim if units_balance(rows, old lines) { units_balance(rows, lines) }
  claim every at, line in lines { at == purchase or at == sale or line == (old lines)[at] }
  claim every product: Int {
    cents_given(rows, lines, product).sum() == cents_given(rows, old lines, product).sum()
  }

  units = min(lines[purchase].unmatched, lines[sale].unmatched)
  left = lines[purchase].unmatched - units

  // What's left is valued from the whole purchase each time, and the sale gets the difference. So
  // rounding never builds up, and no cent is lost.
  stock_value = rows[purchase].amount.mul_div(left, rows[purchase].quantity, :half_up)
    else panic("what's left of a purchase is no more than was bought")
  drawn = lines[purchase].stock_value - stock_value
  spec given = matched(rows[sale], lines[sale])
  prove costing.cost(exact(rows), sale, given + units) == lines[sale].cost.units + drawn.units by {
    nearest_is_share(exact(rows)[purchase], left + units, lines[purchase].stock_value.units)
    nearest_is_share(exact(rows)[purchase], left, stock_value.units)
    costing.cost_of_next(exact(rows), sale, given, purchase, left + units, units)
  }

  prove if are_fairly_charged(rows, lines) {
    is_fair(rows, sale, lines[sale].cost.units + drawn.units, given + units)
  } by {
    stays_fair(rows, sale, lines[sale].cost.units, given, purchase, left + units, units)
  }

  proof costing.cost_grows(exact(rows), sale, given + units, rows[sale].quantity)
  cost = lines[sale].cost.checked_add(drawn) else fail :overflow(sale)

  lines[purchase] = Line { ..lines[purchase], unmatched: left, stock_value }
  lines[sale] = Line { ..lines[sale], unmatched: lines[sale].unmatched - units, cost }

  prove every product: Int, date: Int {
    matched_changes(rows, lines, product, date).sum()
      == matched_changes(rows, old lines, product, date).sum()
        + signed(rows[purchase], units, product, date)
        + signed(rows[sale], units, product, date)
  } by {
    sums.two_terms_change(
      matched_changes(rows, old lines, product, date),
      matched_changes(rows, lines, product, date),
      purchase,
      sale,
    )
  }

  prove every product: Int {
    cents_given(rows, lines, product).sum() == cents_given(rows, old lines, product).sum()
  } by {
    sums.two_terms_change(
      cents_given(rows, old lines, product),
      cents_given(rows, lines, product),
      purchase,
      sale,
    )
  }
}
