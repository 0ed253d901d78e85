// Restates purchases and sales in one month's money, to separate real margin from inflation.

import ./src/calendar { Month, month_of }
import ./src/fifo
import ./src/movements { Money, Movement, Movements }
import ./src/price_index { Ratio, Series }
import ./src/problem { Problem }

// Fills three columns, with a row for each movement, in the money of the closing month:
// - `restated_costs`: what a purchase cost, or what the goods in a sale cost.
// - `real_margins`: what a sale brought in, less its cost. It's 0 for a purchase.
// - `stock_values`: the value of what's left of a purchase at closing. It's 0 for a sale.
//
// The series come oldest first. If the call fails, it has written nothing.
export fn restate(
  movements: Movements,
  series: [Series],
  closing: Month,
  edit restated_costs: [Money],
  edit real_margins: [Money],
  edit stock_values: [Money],
) fails Problem {
  size = restated_costs.size
  if not movements.has_size(size) or real_margins.size != size or stock_values.size != size {
    fail :uneven_columns
  }

  rows = in_closing_money(movements.rows(closing), series, closing)
  lines = fifo.match_sales(rows)

  // Nothing can fail from here on.
  for at, line in lines {
    restated_costs[at] = line.cost
    real_margins[at] = if rows[at].kind is :sale { rows[at].amount - line.cost } else { 0 }
    stock_values[at] = line.stock_value
  }
}

// Returns the rows with their amounts restated.
fn in_closing_money(take rows: List<Movement>, series: [Series], closing: Month) -> List<Movement>
    fails Problem {
  index = price_index.splice(series)
  closing_level = index.level(closing)
  var factors = Map<Month, Ratio>()
  for at, edit row in rows {
    month = month_of(row.date)
    if not factors.has(month) { factors[month] = closing_level.over(index.level(month)) }
    row.amount = factors[month].of(row.amount) else fail :overflow(at)
  }

  rows
}

// Says what went wrong, in a line for the job's log.
export fn describe(problem: Problem) -> Text { problem.text() }
