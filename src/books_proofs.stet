// Lemmas that carry the ledger's laws over to the caller's columns.

part of books

// Whether the rows say just what the columns do, but with each amount in the closing month's money.
spec fn are_restated(
  rows: [Movement],
  movements: Movements,
  series: [Series],
  closing: Int,
) -> Bool {
  movements.has_size(rows.size) and are_linked(rows) and every at, row in rows {
    cents = movements.amounts[at].units
    row.product == movements.products[at]
      and row.date == movements.dates[at]
      and row.kind == movements.kinds[at]
      and row.quantity == movements.quantities[at]
      and (if is_return(row.kind) {
        movements.originals.get(at) == row.original
      } else {
        row.original == 0
      })
      and row.amount.units == restated_cents(cents, series, movements.dates[at] / 100, closing)
  }
}

// Such rows are the caller's books, so what the ledger says of one holds of the other.
pub proof fn rows_agree(rows: [Movement], movements: Movements, series: [Series], closing: Int) {
  require are_restated(rows, movements, series, closing)

  spec exact = restated(movements, series, closing)
  claim exact == fifo.exact(rows) and ledger.are_checked(exact)
  claim ledger.has_no_returns(exact) == every kind in movements.kinds { not is_return(kind) }
  claim every product: Int, date: Int {
    movements.units_added(product, date) == ledger.units_added(exact, product, date)
  }

  claim every row in 0..exact.size {
    movements.returns_against(row) == ledger.returns_against(exact, row)
  }
}

// Good series are all used, and an amount that's restated by them follows its own.
pub proof fn series_are_followed(
  rows: [Movement],
  movements: Movements,
  series: [Series],
  closing: Int,
) {
  require price_index.are_good(series), has_month(series, closing), is_real_month(closing)
  require movements.has_size(rows.size)
  require every at, row in rows {
    month = movements.dates[at] / 100
    is_real_month(month)
      and month <= closing
      and has_month(series, month)
      and has_no_gap(series, month, closing)
      and is_restated(row.amount.units, movements.amounts[at].units, series, month, closing)
  }

  claim price_index.are_all_used(series)
  claim every at, row in rows {
    price_index.follows_own_series(
      row.amount.units,
      movements.amounts[at].units,
      series,
      movements.dates[at] / 100,
      closing,
    )
  } by {
    price_index.links_cancel(
      row.amount.units,
      movements.amounts[at].units,
      series,
      movements.dates[at] / 100,
      closing,
    )
  }

  price_index.good_series_are_used(series)
}

// Without returns, the two rules agree on a sale that may be refused.
pub proof fn refusals_agree(rows: [Row]) {
  require ledger.are_checked(rows)
  claim every at, row in rows {
    if ledger.has_no_returns(rows) and row.kind is :sale and ledger.is_good_before(rows, at) {
      0 <= ledger.cost(rows, at) <= costing.cost(rows, at, row.quantity)
        and (not ledger.is_short(rows, at)
          or (costing.is_first_unfilled(rows, at)
            and ledger.units_added(rows, row.product, row.date).sum() < 0))
    }
  } by {
    ledger.sale_agrees(rows, at)
    if ledger.is_short(rows, at) { ledger.first_short_agrees(rows, at) }
  }
}

// Whether a cost is on the side of 0 that its kind calls for, so that a margin can't overflow.
pub spec fn has_sign_of(kind: Kind, cost: Money) -> Bool {
  if is_return(kind) { -Int.max_value() <= cost.units <= 0 } else { cost >= 0 }
}

// Once every row has been matched, the books are good and their figures are in range.
pub proof fn lines_are_in_range(rows: [Row], lines: [Line]) {
  require ledger.are_checked(rows), lines.size == rows.size
  require every at, line in lines { fifo.is_final(rows, at, line) }
  claim ledger.are_good(rows)
  claim every at, line in lines {
    has_sign_of(rows[at].kind, line.cost)
      and 0 <= line.stock_value <= if rows[at].kind is :purchase { line.cost } else { 0 }
  } by {
    figures_are_in_range(rows, at)
  }
}

// The ledger's figures balance for every product.
pub proof fn all_columns_balance(
  movements: Movements,
  rows: [Row],
  costs: [Money],
  stock: [Money],
) {
  require ledger.are_checked(rows), are_filled(rows, costs, stock)
  require every at, row in rows {
    movements.products.get(at) == row.product and movements.kinds.get(at) == row.kind
  }

  claim every product: Int { balances(movements, costs, stock, product) } by {
    columns_balance(movements, rows, costs, stock, product)
  }
}

spec fn balances(movements: Movements, costs: [Money], stock: [Money], product: Int) -> Bool {
  movements.total(costs, product, :sale)
      + movements.total(costs, product, :customer_return)
      + movements.total(stock, product, :purchase)
    == movements.total(costs, product, :purchase)
      + movements.total(costs, product, :supplier_return)
}

proof fn columns_balance(
  movements: Movements,
  rows: [Row],
  costs: [Money],
  stock: [Money],
  product: Int,
) {
  require ledger.are_checked(rows), are_filled(rows, costs, stock)
  require every at, row in rows {
    movements.products.get(at) == row.product and movements.kinds.get(at) == row.kind
  }

  claim balances(movements, costs, stock, product)

  ledger.no_cent_is_lost(rows, product)
  ledger.stays_in_bounds(rows, product, rows.size)
  prove movements.cents_of(stock, product, :purchase) == ledger.values(rows, product, rows.size)

  purchases = movements.cents_of(costs, product, :purchase)
  sent_back = movements.cents_of(costs, product, :supplier_return)
  sales = movements.cents_of(costs, product, :sale)
  taken_back = movements.cents_of(costs, product, :customer_return)
  bought = range_list(0, rows.size).map(at => purchases[at] + sent_back[at])
  prove every at in 0..rows.size {
    sales[at] + taken_back[at] + ledger.rises(rows, product)[at] == bought[at]
  } by {
    ledger.rise_has_sign(rows, at)
  }

  sums.three_sums_add_up(sales, taken_back, ledger.rises(rows, product), bought)
}

proof fn figures_are_in_range(rows: [Row], at: Int) {
  require ledger.are_checked(rows), 0 <= at < rows.size
  claim if is_return(rows[at].kind) {
    ledger.cost(rows, at) <= 0
  } else {
    ledger.cost(rows, at) >= 0
  }

  claim 0
    <= ledger.stock_value(rows, at)
    <= if rows[at].kind is :purchase { rows[at].cents } else { 0 }

  ledger.rise_has_sign(rows, at)
  ledger.stays_in_bounds(rows, rows[at].product, rows.size)
}

// Without returns, nothing is taken from a purchase while an older one has any value left.
pub proof fn oldest_goes_first(rows: [Row], older: Int, newer: Int) {
  require ledger.are_checked(rows),
    ledger.has_no_returns(rows),
    costing.is_ahead(rows, older, newer)
  claim costing.stock_value(rows, older) == 0
    or costing.stock_value(rows, newer) == rows[newer].cents

  costing.units_dont_overlap(rows, older, newer)
}

// The laws that hold of any books that the ledger has nothing against.
pub proof fn laws_hold(rows: [Row]) {
  require ledger.are_good(rows)
  claim every at, row in rows { ledger.returns_against(rows, at).sum() <= row.quantity } by {
    ledger.returns_fit(rows, at)
  }

  claim every turn: Size, at: Size {
    if rows.get(at) is some(row) {
      0 <= ledger.stock(rows, row.product, turn)[at] <= row.quantity
    }
  } by {
    ledger.stays_in_bounds(rows, rows[at].product, turn)
  }

  claim every product: Int, date: Int { ledger.units_added(rows, product, date).sum() >= 0 } by {
    ledger.never_below_zero(rows, product, date)
  }

  claim every at: Size, low: Int, high: Int {
    if rows.get(at) is some(row)
        and row.kind is not :purchase
        and valuation.has_unit_costs(rows, row, low, high) {
      low * row.quantity <= ledger.cost(rows, at).abs() <= high * row.quantity
    }
  } by {
    ledger.is_fair(rows, at, low, high)
  }

  claim every at, row in rows {
    if ledger.has_no_returns(rows) {
      if row.kind is :purchase {
        ledger.stock_value(rows, at) == costing.stock_value(rows, at)
      } else {
        ledger.cost(rows, at) == costing.cost(rows, at, row.quantity)
          and not costing.is_unfilled(rows, at)
      }
    }
  } by {
    if row.kind is :purchase {
      ledger.purchase_agrees(rows, at)
    } else {
      ledger.sale_agrees(rows, at)
    }
  }

  claim every older: Size, newer: Size {
    if ledger.has_no_returns(rows) and costing.is_ahead(rows, older, newer) {
      costing.stock_value(rows, older) == 0 or costing.stock_value(rows, newer) == rows[newer].cents
    }
  } by {
    oldest_goes_first(rows, older, newer)
  }
}
