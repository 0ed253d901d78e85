// Restates stock movements in one month's money, to separate real margin from inflation.

// A panic could stop a call between one column and the next.
must not panic

import ./src/books
import ./src/calendar { Month, month_of }
import ./src/costing
import ./src/fifo { Line }
import ./src/ledger
import ./src/movements { Money, Movement, Movements, is_return }
import ./src/price_index {
  Ratio, Series, has_month, has_no_gap, is_factor, is_restated, restated_cents,
}
import ./src/problem { Problem }
import ./src/valuation

// Fills three columns, with a row for each movement, in the money of the closing month:
// - `restated_costs`: what a purchase cost, or what the goods in a sale cost. For a return, it's
//   minus the value of the goods.
// - `real_margins`: what a sale brought in, less its cost, or what a return gained. It's 0 for a
//   purchase.
// - `stock_values`: the value of what's left of a purchase at closing. It's 0 for other rows.
//
// The series come oldest first. If the call fails, it has written nothing.
export fn restate(
  movements: Movements,
  series: [Series],
  closing: Month,
  edit restated_costs: [Money],
  edit real_margins: [Money],
  edit stock_values: [Money],
) fails Problem {
  spec exact = books.restated(movements, series, closing)

  // ---- The figures ----

  // **No cent is lost or made up.**
  claim if succeeds {
    every product: Int {
      movements.total(restated_costs, product, :sale)
          + movements.total(restated_costs, product, :customer_return)
          + movements.total(stock_values, product, :purchase)
        == movements.total(restated_costs, product, :purchase)
          + movements.total(restated_costs, product, :supplier_return)
    }
  }

  // **Nothing comes back that didn't go.**
  claim if succeeds {
    every row, quantity in movements.quantities { movements.returned(row) <= quantity }
  }

  claim if succeeds {
    every turn: Size, at: Size {
      if exact.get(at) is some(row) {
        0 <= ledger.stock(exact, row.product, turn)[at] <= row.quantity
      }
    }
  }

  // **Right to the nearest cent.** A purchase has no margin, so this is its cost. For a sale, it's
  // what the sale brought in, and for a return, it's the refund.
  claim if succeeds {
    every row, amount in movements.amounts {
      is_restated(
        books.implied_amount(movements.kinds[row], restated_costs[row], real_margins[row]),
        amount.units,
        series,
        movements.dates[row] / 100,
        closing,
      )
    }
  }

  // A change of base isn't inflation. If one series covers the time from a movement to closing, the
  // amount follows its own two levels, or its changes in between. This doesn't use the rule for
  // links, so it would catch a mistake there.
  claim if succeeds {
    every row, amount in movements.amounts {
      price_index.follows_own_series(
        books.implied_amount(movements.kinds[row], restated_costs[row], real_margins[row]),
        amount.units,
        series,
        movements.dates[row] / 100,
        closing,
      )
    }
  }

  claim if succeeds {
    every row, kind in movements.kinds {
      if kind is :purchase { real_margins[row] == 0 } else { stock_values[row] == 0 }
    }
  }

  // **Each row moves the units that its turn calls for,** and a purchase keeps the value of the
  // rest.
  claim if succeeds { books.are_filled(exact, restated_costs, stock_values) }

  // No sale or return counts a unit as worth less than the cheapest that had been bought by its
  // date, or more than the dearest. This doesn't rest on the rule above, so it would catch a
  // mistake there.
  claim if succeeds {
    every at, row in exact {
      every low: Int, high: Int {
        if row.kind is not :purchase and valuation.has_unit_costs(exact, row, low, high) {
          low * row.quantity <= restated_costs[at].units.abs() <= high * row.quantity
        }
      }
    }
  }

  // Only a return's cost is negative, and no stock is worth less than nothing or more than it cost.
  claim if succeeds {
    every row, value in stock_values {
      if is_return(movements.kinds[row]) {
        restated_costs[row] <= 0
      } else {
        0 <= value <= restated_costs[row]
      }
    }
  }

  // ---- Refusals ----

  // **A refused call changes nothing.**
  claim if fails {
    restated_costs == old restated_costs
      and real_margins == old real_margins
      and stock_values == old stock_values
  }

  // **Good books are accepted, and bad ones aren't.** A refusal names a problem that's really
  // there.
  spec outputs_fit = every column in [restated_costs.size, real_margins.size, stock_values.size] {
    column == movements.dates.size
  }

  claim if not outputs_fit { fails :uneven_columns }
  claim if outputs_fit and fails problem { books.has_problem(movements, series, closing, problem) }
  claim if succeeds {
    every problem: Problem { not books.has_problem(movements, series, closing, problem) }
  }

  // **A missing index month is never guessed.**
  claim if succeeds {
    has_month(series, closing) and every date in movements.dates { has_month(series, date / 100) }
  }

  // Nor is a missing change taken to be 0.
  claim if succeeds {
    every date in movements.dates { has_no_gap(series, date / 100, closing) }
  }

  claim if fails :missing_month(month) { not has_month(series, month) }

  // **No series is ignored,** unless it lists just one month, and so says nothing of inflation.
  claim if succeeds { price_index.are_all_used(series) }

  // **Only what's held can be sold or sent back.**
  claim if succeeds {
    every product: Int, date: Int { movements.held(product, date) >= 0 }
  }

  // Of several rows that are short or return too many, the one that's named is the first in turn of
  // the lowest product.
  claim if fails :not_held(row) | :too_many_returned(row) { ledger.is_good_before(exact, row) }

  // **Every call ends.**
  claim terminates

  // ---- Also, in books without returns ----

  spec has_no_returns = every kind in movements.kinds { not is_return(kind) }

  // **Oldest first.** Nothing is taken from a purchase while an older one has any value left.
  claim if has_no_returns and succeeds {
    every older in 0..stock_values.size {
      every newer in 0..stock_values.size {
        if movements.is_older_purchase(older, newer) {
          stock_values[older] == 0 or stock_values[newer] == restated_costs[newer]
        }
      }
    }
  }

  // **A sale costs what its own units did.** The nth that's sold is the nth that was bought, and
  // that cost is the only one that can overflow.
  claim if has_no_returns and succeeds {
    every at, row in exact {
      if row.kind is :purchase {
        stock_values[at].units == costing.stock_value(exact, at)
      } else {
        restated_costs[at].units == costing.cost(exact, at, row.quantity)
      }
    }
  }

  claim if has_no_returns and fails :overflow(at) {
    exact[at].cents >= 1 << 63
      or (exact[at].kind is :sale and costing.cost(exact, at, exact[at].quantity) >= 1 << 63)
  }

  // **A sale is only called short if its day ends below zero,** and it's the first whose last unit
  // hadn't been bought.
  claim if has_no_returns and fails :not_held(row) {
    movements.kinds[row] is :sale
      and movements.held(movements.products[row], movements.dates[row]) < 0
  }

  claim if has_no_returns and fails :not_held(row) { costing.is_first_unfilled(exact, row) }
  claim if has_no_returns and succeeds {
    every at in 0..exact.size { not costing.is_unfilled(exact, at) }
  }

  // ---- The work ----

  size = restated_costs.size
  if not movements.has_size(size) or real_margins.size != size or stock_values.size != size {
    fail :uneven_columns
  }

  rows = in_closing_money(movements.rows(closing), series, closing)
  proof books.rows_agree(rows, movements, series, closing)
  proof books.series_are_followed(rows, movements, series, closing)
  proof books.refusals_agree(exact)

  lines = fifo.match_movements(rows)
  proof books.lines_are_in_range(exact, lines)

  // Nothing can fail from here on.
  write_columns(rows, lines, edit restated_costs, edit real_margins, edit stock_values)
  proof books.all_columns_balance(movements, exact, restated_costs, stock_values)
  proof books.laws_hold(exact)
}

// Says what went wrong, in a line for the job's log.
export fn describe(problem: Problem) -> Text { problem.text() }

// Whether a row is the original with its amount restated, and no month had to be guessed for that.
spec fn is_in_closing_money(
  row: Movement,
  original: Movement,
  series: [Series],
  closing: Month,
) -> Bool {
  month = original.date / 100
  row == Movement { ..original, amount: row.amount }
    and has_month(series, month)
    and has_no_gap(series, month, closing)
    and is_restated(row.amount.units, original.amount.units, series, month, closing)
    and row.amount.units == restated_cents(original.amount.units, series, month, closing)
}

// Returns the rows with their amounts restated.
fn in_closing_money(take rows: List<Movement>, series: [Series], closing: Month) -> List<Movement>
    fails Problem {
  claim if succeeds {
    has_month(series, closing)
      and result.size == (old rows).size
      and every at, row in result { is_in_closing_money(row, (old rows)[at], series, closing) }
  }

  claim if succeeds { price_index.are_good(series) }
  claim if succeeds {
    every problem: Problem { not price_index.has_problem(series, problem) }
  }

  claim if fails problem {
    match problem {
      :missing_month(month) => (month == closing and not has_month(series, month))
        or any row in old rows {
          price_index.would_guess(series, row.date / 100, closing, month)
        }
      :overflow(at) => (old rows).get(at) is some(row)
        and restated_cents(row.amount.units, series, row.date / 100, closing) >= 1 << 63
      else => price_index.has_problem(series, problem)
    }
  }

  index = price_index.splice(series)
  closing_level = index.level(closing)
  var factors = Map<Month, Ratio>()
  for at, edit row in rows {
    invariant every month, factor in factors {
      has_month(series, month)
        and has_no_gap(series, month, closing)
        and is_factor(factor, series, month, closing)
    }

    invariant every done in 0..at {
      is_in_closing_money(rows[done], (old rows)[done], series, closing)
    }

    invariant every later in at..rows.size { rows[later] == (old rows)[later] }

    month = month_of(row.date)
    if not factors.has(month) {
      level = index.level(month)
      if index.first_gap(month, closing) is some(gap) { fail :missing_month(gap) }
      factors[month] = closing_level.over(level)
    }

    proof price_index.restated_is_too_large(
      factors[month],
      row.amount.units,
      series,
      month,
      closing,
    )
    row.amount = factors[month].of(row.amount) else fail :overflow(at)
  }

  rows
}

// Writes each row's figures into the caller's columns.
fn write_columns(
  rows: [Movement],
  lines: [Line],
  edit costs: [Money],
  edit margins: [Money],
  edit stock: [Money],
) {
  proved require every size in [lines.size, costs.size, margins.size, stock.size] {
    size == rows.size
  }

  proved require every at, line in lines { books.has_sign_of(rows[at].kind, line.cost) }
  claim every at, line in lines {
    costs[at] == line.cost
      and margins[at] == margin(rows[at], line.cost)
      and stock[at] == line.stock_value
  }

  for at, line in lines {
    costs[at] = line.cost
    margins[at] = margin(rows[at], line.cost)
    stock[at] = line.stock_value
  }
}

// A return's cost is minus the value of the goods that came back or went back.
fn margin(row: Movement, cost: Money) -> Money {
  proved require books.has_sign_of(row.kind, cost)

  match row.kind {
    :purchase => 0
    :sale => row.amount - cost
    :customer_return => -cost - row.amount
    :supplier_return => row.amount + cost
  }
}
