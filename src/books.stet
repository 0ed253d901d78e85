// What a caller's books come to, for claims to use. None of this is built.

part books_proofs

import ./calendar { is_real_month }
import ./costing
import ./fifo { Line }
import ./ledger
import ./movements { Kind, Money, Movement, Movements, are_linked, is_return }
import ./price_index { Series, has_month, has_no_gap, is_restated, restated_cents, would_guess }
import ./problem { Problem }
import ./sums
import ./valuation { Row }

// The movements in the closing month's money.
pub spec fn restated(movements: Movements, series: [Series], closing: Int) -> [Row] {
  if not movements.has_size(movements.dates.size) { return [] }

  range_list(0, movements.dates.size).map(row => Row {
    product: movements.products[row],
    date: movements.dates[row],
    kind: movements.kinds[row],
    quantity: movements.quantities[row],
    cents: restated_cents(
      movements.amounts[row].units,
      series,
      movements.dates[row] / 100,
      closing,
    ),
    original: if is_return(movements.kinds[row]) {
      movements.originals.get(row) else -1
    } else {
      0
    },
  })
}

// What a row's figures say was paid, received or refunded.
pub spec fn implied_amount(kind: Kind, cost: Money, margin: Money) -> Int {
  match kind {
    :purchase | :sale => cost.units + margin.units
    :customer_return => -cost.units - margin.units
    :supplier_return => margin.units - cost.units
  }
}

// Whether the columns have the ledger's figures for these rows.
pub spec fn are_filled(rows: [Row], costs: [Money], stock: [Money]) -> Bool {
  costs.size == rows.size and stock.size == rows.size and every at in 0..rows.size {
    costs[at].units == ledger.cost(rows, at) and stock[at].units == ledger.stock_value(rows, at)
  }
}

// Whether the books really have this problem, at the row, series or month that it names.
pub spec fn has_problem(
  movements: Movements,
  series: [Series],
  closing: Int,
  problem: Problem,
) -> Bool {
  rows = restated(movements, series, closing)
  match problem {
    :missing_month(month) => (month == closing and not has_month(series, month))
      or any date in movements.dates { would_guess(series, date / 100, closing, month) }
    :not_held(at) => ledger.is_short(rows, at)
    :too_many_returned(at) => ledger.is_too_many(rows, at)
    :overflow(at) =>
      rows.get(at) is some(row) and (row.cents >= 1 << 63 or ledger.moves_too_much(rows, at))
    else => movements.has_problem(closing, problem) or price_index.has_problem(series, problem)
  }
}
