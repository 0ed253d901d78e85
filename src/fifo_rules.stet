// The terms that the claims about matching use. None of this is built.

part of fifo

// The rows as the ledger takes them.
pub spec fn exact(rows: [Movement]) -> [Row] {
  rows.map(row => Row {
    product: row.product,
    date: row.date,
    kind: row.kind,
    quantity: row.quantity,
    cents: row.amount.units,
    original: row.original,
  })
}

// Whether the ledger has nothing against a row, and gives it this line's figures.
pub spec fn is_final(rows: [Row], at: Int, line: Line) -> Bool {
  ledger.is_good(rows, at)
    and line.cost.units == ledger.cost(rows, at)
    and line.stock_value.units == ledger.stock_value(rows, at)
}

// The row that a refusal names, if it's one of matching's own and the row really has that problem.
pub spec fn culprit(rows: [Row], problem: Problem) -> Int {
  match problem {
    :not_held(at) if ledger.is_short(rows, at) => at
    :too_many_returned(at) if ledger.is_too_many(rows, at) => at
    :overflow(at) if ledger.moves_too_much(rows, at) => at
    else => -1
  }
}

spec fn Turn.is_from(self, rows: [Movement]) -> Bool {
  rows.get(@at) is some(row)
    and @product == row.product
    and (@step is :purchases) == (row.kind is :purchase)
}

// Whether each turn is a row's, and they go by product and then in the order that they count.
spec fn are_in_order(rows: [Movement], turns: [Turn]) -> Bool {
  (every turn in turns { turn.is_from(rows) }) and every b in 0..turns.size {
    every a in 0..b {
      turns[a].product < turns[b].product or ledger.is_before(exact(rows), turns[a].at, turns[b].at)
    }
  }
}

// Whether these are all of a product's turns, each at the position that the ledger gives it.
spec fn are_turns_of(rows: [Movement], turns: [Turn], product: Int) -> Bool {
  (every number, turn in turns {
    turn.is_from(rows)
      and turn.product == product
      and ledger.turn_of(exact(rows), turn.at) == number
  })
    and every at, row in rows {
      if row.product == product { turns.get(ledger.turn_of(exact(rows), at))?.at == at }
    }
}

// The units of a row that are still to be bought before a turn.
spec fn pending(rows: [Row], product: Int, turn: Int, at: Int) -> Int {
  row = rows.get(at) else return 0
  is_pending = row.product == product and row.kind is :purchase and ledger.turn_of(rows, at) >= turn
  if is_pending { row.quantity } else { 0 }
}

// Whether a pile has just these units, and the purchases that haven't had their turn.
spec fn shows(pile: Pile, rows: [Movement], product: Int, turn: Int, held: [Int]) -> Bool {
  identical(pile.rows, rows)
    and ledger.is_stock(exact(rows), product, turn, held)
    and every at in 0..rows.size {
      pile.units_of(at) == held[at] + pending(exact(rows), product, turn, at)
    }
}

// Whether a pile is the stock that the ledger has before a turn.
spec fn is_stock_at(stock: Pile, rows: [Movement], product: Int, turn: Int) -> Bool {
  stock.top is :oldest
    and shows(stock, rows, product, turn, ledger.stock(exact(rows), product, turn))
}

// Whether a pile is what the ledger leaves with a sale's customer before a turn.
spec fn is_kept_at(pile: Pile, rows: [Movement], product: Int, turn: Int, sale: Int) -> Bool {
  opaque
  pile.top is :newest
    and pile.units == ledger.unreturned(exact(rows), sale, turn)
    and shows(pile, rows, product, rows.size, ledger.kept(exact(rows), product, turn, sale))
}

// Whether each sale that has had its turn, and has returns, has such a pile.
spec fn are_kept_at(
  sold: Map<Size, Pile>,
  returned_sales: Set<Size>,
  rows: [Movement],
  product: Int,
  turn: Int,
) -> Bool {
  every sale in returned_sales {
    if ledger.is_done(exact(rows), product, turn, sale) and rows[sale].kind is :sale {
      sold.get(sale) is some(pile) and is_kept_at(pile, rows, product, turn, sale)
    }
  }
}

spec fn has_returned_sales(rows: [Movement], returned_sales: Set<Size>) -> Bool {
  every row in rows {
    if row.kind is :customer_return { returned_sales.has(row.original) }
  }
}
