// What a caller's books come to, for claims to use. None of this is built.

import ./costing { Row }
import ./movements { Movements }
import ./price_index { Series }

// The movements in the closing month's money.
pub spec fn restated(movements: Movements, series: [Series], closing: Int) -> [Row] {
  if not movements.has_size(movements.dates.size) { return [] }

  range_list(0, movements.dates.size).map(row => Row {
    product: movements.products[row],
    date: movements.dates[row],
    kind: movements.kinds[row],
    quantity: movements.quantities[row],
    cents: price_index.restated_cents(
      movements.amounts[row].units,
      series,
      movements.dates[row] / 100,
      closing,
    ),
  })
}
