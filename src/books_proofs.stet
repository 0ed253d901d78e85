// Lemmas that carry the ledger's laws over to the caller's columns.

part of books

// Whether the columns have the ledger's figures for these rows.
pub spec fn are_filled(rows: [Row], costs: [Money], stock: [Money]) -> Bool {
  costs.size == rows.size and stock.size == rows.size and every at in 0..rows.size {
    costs[at].units == ledger.cost(rows, at) and stock[at].units == ledger.stock_value(rows, at)
  }
}

pub proof fn columns_balance(
  movements: Movements,
  rows: [Row],
  costs: [Money],
  stock: [Money],
  product: Int,
) {
  require ledger.are_checked(rows), are_filled(rows, costs, stock)
  require every at, row in rows {
    movements.products.get(at) == row.product and movements.kinds.get(at) == row.kind
  }

  claim movements.total(costs, product, :sale)
      + movements.total(costs, product, :customer_return)
      + movements.total(stock, product, :purchase)
    == movements.total(costs, product, :purchase)
      + movements.total(costs, product, :supplier_return)

  ledger.no_cent_is_lost(rows, product)
  ledger.stays_in_bounds(rows, product, rows.size)
  prove movements.cents_of(stock, product, :purchase) == ledger.values(rows, product, rows.size)

  purchases = movements.cents_of(costs, product, :purchase)
  sent_back = movements.cents_of(costs, product, :supplier_return)
  sales = movements.cents_of(costs, product, :sale)
  taken_back = movements.cents_of(costs, product, :customer_return)
  bought = range_list(0, rows.size).map(at => purchases[at] + sent_back[at])
  prove every at in 0..rows.size {
    sales[at] + taken_back[at] + ledger.rises(rows, product)[at] == bought[at]
  } by {
    ledger.rise_has_sign(rows, at)
  }

  sums.three_sums_add_up(sales, taken_back, ledger.rises(rows, product), bought)
}

pub proof fn figures_are_in_range(rows: [Row], at: Int) {
  require ledger.are_checked(rows), 0 <= at < rows.size
  claim if is_return(rows[at].kind) {
    ledger.cost(rows, at) <= 0
  } else {
    ledger.cost(rows, at) >= 0
  }

  claim 0
    <= ledger.stock_value(rows, at)
    <= if rows[at].kind is :purchase { rows[at].cents } else { 0 }

  ledger.rise_has_sign(rows, at)
  ledger.stays_in_bounds(rows, rows[at].product, rows.size)
}

// Without returns, nothing is taken from a purchase while an older one has any value left.
pub proof fn oldest_goes_first(rows: [Row], older: Int, newer: Int) {
  require ledger.are_checked(rows),
    ledger.has_no_returns(rows),
    costing.is_ahead(rows, older, newer)
  claim costing.stock_value(rows, older) == 0
    or costing.stock_value(rows, newer) == rows[newer].cents

  costing.units_dont_overlap(rows, older, newer)
}

// The laws that hold of any books that the ledger has nothing against.
pub proof fn laws_hold(rows: [Row]) {
  require ledger.are_good(rows)
  claim every at, row in rows { ledger.returns_against(rows, at).sum() <= row.quantity } by {
    ledger.returns_fit(rows, at)
  }

  claim every turn: Size, at: Size {
    if rows.get(at) is some(row) {
      0 <= ledger.stock(rows, row.product, turn)[at] <= row.quantity
    }
  } by {
    ledger.stays_in_bounds(rows, rows[at].product, turn)
  }

  claim every product: Int, date: Int { ledger.units_added(rows, product, date).sum() >= 0 } by {
    ledger.never_below_zero(rows, product, date)
  }

  claim every at: Size, low: Int, high: Int {
    if rows.get(at) is some(row)
        and row.kind is not :purchase
        and valuation.has_unit_costs(rows, row, low, high) {
      low * row.quantity <= ledger.cost(rows, at).abs() <= high * row.quantity
    }
  } by {
    ledger.is_fair(rows, at, low, high)
  }

  claim every at, row in rows {
    if ledger.has_no_returns(rows) {
      if row.kind is :purchase {
        ledger.stock_value(rows, at) == costing.stock_value(rows, at)
      } else {
        ledger.cost(rows, at) == costing.cost(rows, at, row.quantity)
          and not costing.is_unfilled(rows, at)
      }
    }
  } by {
    if row.kind is :purchase {
      ledger.purchase_agrees(rows, at)
    } else {
      ledger.sale_agrees(rows, at)
    }
  }

  claim every older: Size, newer: Size {
    if ledger.has_no_returns(rows) and costing.is_ahead(rows, older, newer) {
      costing.stock_value(rows, older) == 0 or costing.stock_value(rows, newer) == rows[newer].cents
    }
  } by {
    oldest_goes_first(rows, older, newer)
  }
}
