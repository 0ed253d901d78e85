// What a caller's books come to, for claims to use. None of this is built.

import ./costing { Row }
import ./movements { Movements, is_return }
import ./price_index { Series, has_month }
import ./problem { Problem }

// The movements in the closing month's money.
pub spec fn restated(movements: Movements, series: [Series], closing: Int) -> [Row] {
  if not movements.has_size(movements.dates.size) { return [] }

  range_list(0, movements.dates.size).map(row => Row {
    product: movements.products[row],
    date: movements.dates[row],
    kind: movements.kinds[row],
    quantity: movements.quantities[row],
    cents: price_index.restated_cents(
      movements.amounts[row].units,
      series,
      movements.dates[row] / 100,
      closing,
    ),
    original: if is_return(movements.kinds[row]) {
      movements.originals.get(row) else -1
    } else {
      0
    },
  })
}

// Whether the books really have this problem, at the row, series or month that it names.
pub spec fn has_problem(
  movements: Movements,
  series: [Series],
  closing: Int,
  problem: Problem,
) -> Bool {
  rows = restated(movements, series, closing)
  match problem {
    :missing_month(month) => not has_month(series, month)
      and (month == closing or any date in movements.dates { date / 100 == month })
    :not_held(at) => costing.is_unfilled(rows, at)
    :overflow(at) => rows.get(at) is some(row)
      and (row.cents >= 1 << 63
        or (row.kind is :sale and costing.cost(rows, at, row.quantity) >= 1 << 63))
    else => movements.has_problem(closing, problem) or price_index.has_problem(series, problem)
  }
}
