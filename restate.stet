// Restates stock movements in one month's money, to separate real margin from inflation.

// A panic could stop a call between one column and the next.
must not panic

import ./src/books
import ./src/calendar { Month, month_of }
import ./src/costing
import ./src/fifo
import ./src/movements { Kind, Money, Movement, Movements }
import ./src/price_index { Ratio, Series, has_month, is_factor, is_restated, restated_cents }
import ./src/problem { Problem }

// Fills three columns, with a row for each movement, in the money of the closing month:
// - `restated_costs`: what a purchase cost, or what the goods in a sale cost. For a return, it's
//   minus the value of the goods.
// - `real_margins`: what a sale brought in, less its cost, or what a return gained. It's 0 for a
//   purchase.
// - `stock_values`: the value of what's left of a purchase at closing. It's 0 for other rows.
//
// The series come oldest first. If the call fails, it has written nothing.
export fn restate(
  movements: Movements,
  series: [Series],
  closing: Month,
  edit restated_costs: [Money],
  edit real_margins: [Money],
  edit stock_values: [Money],
) fails Problem {
  spec exact = books.restated(movements, series, closing)

  // **No cent is lost or made up.**
  claim if succeeds {
    every product: Int {
      movements.total(restated_costs, product, :sale)
          + movements.total(stock_values, product, :purchase)
        == movements.total(restated_costs, product, :purchase)
    }
  }

  // **A refused call changes nothing.**
  claim if fails {
    restated_costs == old restated_costs
      and real_margins == old real_margins
      and stock_values == old stock_values
  }

  // **A missing index month is never guessed.**
  claim if succeeds {
    has_month(series, closing) and every date in movements.dates { has_month(series, date / 100) }
  }

  claim if fails :missing_month(month) { not has_month(series, month) }

  // **Right to the nearest cent.** A purchase has no margin, so this is its cost. For a sale, it's
  // what the sale brought in.
  claim if succeeds {
    every row, amount in movements.amounts {
      is_restated(
        restated_costs[row].units + real_margins[row].units,
        amount.units,
        series,
        movements.dates[row] / 100,
        closing,
      )
    }
  }

  // A change of base isn't inflation. If one series covers the time from a movement to closing, the
  // amount follows its own two levels. This doesn't use the rule for links, so it would catch a
  // mistake there.
  claim if succeeds {
    every row, amount in movements.amounts {
      price_index.follows_own_series(
        restated_costs[row].units + real_margins[row].units,
        amount.units,
        series,
        movements.dates[row] / 100,
        closing,
      )
    }
  }

  claim if succeeds {
    every row, kind in movements.kinds {
      if kind is :purchase { real_margins[row] == 0 } else { stock_values[row] == 0 }
    }
  }

  // **Only what's held can be sold,** and a sale is only called short if it is.
  claim if succeeds {
    every product: Int, date: Int { movements.held(product, date) >= 0 }
  }

  claim if fails :not_held(row) {
    movements.kinds[row] is :sale
      and movements.held(movements.products[row], movements.dates[row]) < 0
  }

  // Of several short sales, the one that's named is the earliest of the lowest product.
  claim if fails :not_held(row) { costing.is_first_unfilled(exact, row) }

  // **Oldest first.** Nothing is taken from a purchase while an older one has any value left.
  claim if succeeds {
    every older in 0..stock_values.size {
      every newer in 0..stock_values.size {
        if movements.is_older_purchase(older, newer) {
          stock_values[older] == 0 or stock_values[newer] == restated_costs[newer]
        }
      }
    }
  }

  // **A sale costs what its own units did,** and a purchase keeps the value of its unsold ones.
  claim if succeeds {
    every at, row in exact {
      match row.kind {
        :purchase => stock_values[at].units == costing.stock_value(exact, at)
        :sale => restated_costs[at].units == costing.cost(exact, at, row.quantity)
        else => true
      }
    }
  }

  // No sale is charged less for a unit than the cheapest that had been bought by its date, or more
  // than the dearest. This doesn't rest on the rule above, so it would catch a mistake there.
  claim if succeeds {
    every at, row in exact {
      every low: Int, high: Int {
        if row.kind is :sale and costing.has_unit_costs(exact, row, low, high) {
          low * row.quantity <= restated_costs[at].units <= high * row.quantity
        }
      }
    }
  }

  // No cost is negative, and no stock is worth less than nothing or more than it cost.
  claim if succeeds {
    every row, value in stock_values { 0 <= value <= restated_costs[row] }
  }

  // **Good books are accepted, and bad ones aren't.** A refusal names a problem that's really
  // there.
  spec outputs_fit = every column in [restated_costs.size, real_margins.size, stock_values.size] {
    column == movements.dates.size
  }

  claim if not outputs_fit { fails :uneven_columns }
  claim if outputs_fit and fails problem { books.has_problem(movements, series, closing, problem) }
  claim if succeeds {
    every problem: Problem { not books.has_problem(movements, series, closing, problem) }
  }

  // Every call ends.
  claim terminates

  size = restated_costs.size
  if not movements.has_size(size) or real_margins.size != size or stock_values.size != size {
    fail :uneven_columns
  }

  rows = in_closing_money(movements.rows(closing), series, closing)
  prove every at, row in rows {
    row.kind == movements.kinds[at]
      and row.product == movements.products[at]
      and row.date == movements.dates[at]
  }

  prove every at, row in rows {
    price_index.follows_own_series(
      row.amount.units,
      movements.amounts[at].units,
      series,
      movements.dates[at] / 100,
      closing,
    )
  } by {
    price_index.links_cancel(
      row.amount.units,
      movements.amounts[at].units,
      series,
      movements.dates[at] / 100,
      closing,
    )
  }

  lines = fifo.match_movements(rows)

  // Nothing can fail from here on.
  for at, line in lines {
    invariant every row in 0..at {
      restated_costs[row] == lines[row].cost
        and stock_values[row] == lines[row].stock_value
        and real_margins[row] == margin(rows[row], lines[row].cost)
    }

    restated_costs[at] = line.cost
    real_margins[at] = margin(rows[at], line.cost)
    stock_values[at] = line.stock_value
  }
}

// A return's cost is minus the value of the goods that came back or went back.
fn margin(row: Movement, cost: Money) -> Money {
  match row.kind {
    :purchase => 0
    :sale => row.amount - cost
    :customer_return => -cost - row.amount
    :supplier_return => row.amount + cost
  }
}

spec fn is_in_closing_money(
  row: Movement,
  original: Movement,
  series: [Series],
  closing: Month,
) -> Bool {
  month = original.date / 100
  row == Movement { ..original, amount: row.amount }
    and has_month(series, month)
    and is_restated(row.amount.units, original.amount.units, series, month, closing)
    and row.amount.units == restated_cents(original.amount.units, series, month, closing)
}

// Returns the rows with their amounts restated.
fn in_closing_money(take rows: List<Movement>, series: [Series], closing: Month) -> List<Movement>
    fails Problem {
  claim if succeeds {
    has_month(series, closing)
      and result.size == (old rows).size
      and every at, row in result { is_in_closing_money(row, (old rows)[at], series, closing) }
  }

  claim if succeeds { price_index.are_good(series) }
  claim if succeeds {
    every problem: Problem { not price_index.has_problem(series, problem) }
  }

  claim if fails problem {
    match problem {
      :missing_month(month) => not has_month(series, month)
        and (month == closing or any row in old rows { row.date / 100 == month })
      :overflow(at) => (old rows).get(at) is some(row)
        and restated_cents(row.amount.units, series, row.date / 100, closing) >= 1 << 63
      else => price_index.has_problem(series, problem)
    }
  }

  index = price_index.splice(series)
  closing_level = index.level(closing)
  var factors = Map<Month, Ratio>()
  for at, edit row in rows {
    invariant every month, factor in factors {
      has_month(series, month) and is_factor(factor, series, month, closing)
    }

    invariant every done in 0..at {
      is_in_closing_money(rows[done], (old rows)[done], series, closing)
    }

    invariant every later in at..rows.size { rows[later] == (old rows)[later] }

    month = month_of(row.date)
    if not factors.has(month) { factors[month] = closing_level.over(index.level(month)) }
    proof price_index.restated_is_too_large(
      factors[month],
      row.amount.units,
      series,
      month,
      closing,
    )
    row.amount = factors[month].of(row.amount) else fail :overflow(at)
  }

  rows
}

// Says what went wrong, in a line for the job's log.
export fn describe(problem: Problem) -> Text { problem.text() }
