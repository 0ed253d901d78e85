// Lemmas that tie the order of turns, and the piles, to the ledger.

part of fifo

// Each of a product's turns has just those before it in the list to wait for.
proof fn position_is_turn(rows: [Movement], turns: [Turn], product: Int, number: Int) {
  require are_in_order(rows, turns), every turn in turns { turn.product == product }
  require every at, row in rows {
    if row.product == product {
      any turn in turns { turn.at == at }
    }
  }

  require 0 <= number < turns.size
  claim ledger.turn_of(exact(rows), turns[number].at) == number
  decreases number

  now = ledger.earlier(exact(rows), turns[number].at)
  if number == 0 {
    prove every at in 0..rows.size { now[at] == 0 }
  } else {
    position_is_turn(rows, turns, product, number - 1)
    last = turns[number - 1].at
    before = ledger.earlier(exact(rows), last)
    prove before[last] == 0 and now == before.with_item_at(last, 1)
  }
}

// Among purchases that are done, the ledger and a pile agree on which are older.
proof fn older_units_agree(
  pile: Pile,
  rows: [Movement],
  product: Int,
  turn: Int,
  held: [Int],
  purchase: Int,
) {
  require shows(pile, rows, product, turn, held), 0 <= purchase < rows.size
  require rows[purchase].product == product, rows[purchase].kind is :purchase

  spec older =
    ledger.total_before(exact(rows), product, ledger.turn_of(exact(rows), purchase), held)
  claim if ledger.is_done(exact(rows), product, turn, purchase) {
    pile.before(age_at(rows, purchase)) == older and older + held[purchase] <= held.sum()
  } else {
    pile.before(age_at(rows, purchase)) >= held.sum()
  }

  age = age_at(rows, purchase)
  totals_are_right(pile, age)
  prove every at, row in rows {
    if row.product == product and row.kind is :purchase {
      (age_at(rows, at) < age)
        == (ledger.turn_of(exact(rows), at) < ledger.turn_of(exact(rows), purchase))
    }
  } by {
    ledger.compare_turns(exact(rows), at, purchase)
  }

  part = ledger.done_part(exact(rows), product, ledger.turn_of(exact(rows), purchase), held)
  if ledger.is_done(exact(rows), product, turn, purchase) {
    prove pile.unit_column(age) == part
    sums.smaller_terms(part, held)
  }
}

// So they agree on where the oldest `units` come from.
proof fn oldest_agrees(
  pile: Pile,
  rows: [Movement],
  product: Int,
  turn: Int,
  held: [Int],
  units: Int,
) {
  require shows(pile, rows, product, turn, held), units >= 0

  spec most = min(units, held.sum())
  claim every at in 0..rows.size {
    min(most, pile.before(age_at(rows, at) + 1)) - min(most, pile.before(age_at(rows, at)))
      == ledger.oldest(exact(rows), product, held, units)[at]
  } by {
    if rows[at].product == product and rows[at].kind is :purchase {
      older_units_agree(pile, rows, product, turn, held, at)
    }
  }
}

// A day's purchases come first, so its other rows can reach just what's held.
proof fn reach_agrees(stock: Pile, rows: [Movement], at: Int, held: [Int]) {
  require 0 <= at < rows.size, rows[at].kind is not :purchase
  require shows(stock, rows, rows[at].product, ledger.turn_of(exact(rows), at), held)
  claim stock.before(end_of(rows[at].date)) == held.sum()

  totals_are_right(stock, end_of(rows[at].date))
  prove every other, row in rows {
    if row.product == rows[at].product and row.kind is :purchase {
      (row.date <= rows[at].date)
        == (ledger.turn_of(exact(rows), other) < ledger.turn_of(exact(rows), at))
    }
  } by {
    ledger.compare_turns(exact(rows), other, at)
  }
}

spec fn pending_cents(rows: [Row], product: Int, turn: Int) -> [Int] {
  range_list(0, rows.size)
    .map(at => if pending(rows, product, turn, at) > 0 { rows[at].cents } else { 0 })
}

proof fn value_agrees(stock: Pile, rows: [Movement], product: Int, turn: Int) {
  require is_stock_at(stock, rows, product, turn)
  claim stock.cents
    == ledger.values(exact(rows), product, turn).sum()
      + pending_cents(exact(rows), product, turn).sum()

  totals_are_right(stock, 0)
  prove every at, row in rows {
    worth(row, stock.units_of(at))
      == ledger.values(exact(rows), product, turn)[at]
        + pending_cents(exact(rows), product, turn)[at]
  } by {
    prove worth(row, ledger.stock(exact(rows), product, turn)[at])
      == ledger.values(exact(rows), product, turn)[at]
  }

  sums.two_sums_add_up(
    ledger.values(exact(rows), product, turn),
    pending_cents(exact(rows), product, turn),
    stock.cent_column(),
  )
}

proof fn rise_agrees(before: Pile, after: Pile, rows: [Movement], at: Int) {
  require 0 <= at < rows.size, rows[at].kind is not :purchase

  spec product = rows[at].product
  spec turn = ledger.turn_of(exact(rows), at)

  require is_stock_at(before, rows, product, turn), is_stock_at(after, rows, product, turn + 1)

  claim after.cents - before.cents == ledger.rise(exact(rows), at)

  value_agrees(before, rows, product, turn)
  value_agrees(after, rows, product, turn + 1)
  ledger.has_its_turn(exact(rows), at)
  ledger.next_is_done(exact(rows), product, turn)
  prove pending_cents(exact(rows), product, turn) == pending_cents(exact(rows), product, turn + 1)
}

// A purchase's turn changes no pile, since the stock has had it from the start.
proof fn purchase_changes_no_pile(stock: Pile, rows: [Movement], at: Int) {
  require are_linked(rows), 0 <= at < rows.size, rows[at].kind is :purchase

  spec product = rows[at].product
  spec turn = ledger.turn_of(exact(rows), at)

  require is_stock_at(stock, rows, product, turn)

  claim is_stock_at(stock, rows, product, turn + 1)

  ledger.has_its_turn(exact(rows), at)
  ledger.next_is_done(exact(rows), product, turn)
  ledger.next_stock(exact(rows), product, turn)
}

// A customer's pile fits back into the stock, and its oldest units are those that were the oldest
// on offer.
proof fn customer_agrees(
  taken: Pile,
  rows: [Movement],
  product: Int,
  turn: Int,
  sale: Int,
  keeps: Int,
) {
  require are_linked(rows),
    ledger.is_done(exact(rows), product, turn, sale),
    rows[sale].kind is :sale
  require is_kept_at(taken, rows, product, turn, sale), 0 <= keeps <= taken.units

  spec had = ledger.kept(exact(rows), product, turn, sale)
  spec offered = ledger.stock(exact(rows), product, ledger.turn_of(exact(rows), sale))
  claim shows(taken, rows, product, rows.size, had)
  claim every at, row in rows {
    taken.units_of(at) == had[at]
      and had[at]
          + ledger.stock(exact(rows), product, turn)[at]
          + pending(exact(rows), product, turn, at)
        <= row.quantity
  }

  claim every at in 0..rows.size {
    min(keeps, taken.before(age_at(rows, at) + 1)) - min(keeps, taken.before(age_at(rows, at)))
      == ledger.oldest(exact(rows), product, offered, keeps)[at]
  }

  prove shows(taken, rows, product, rows.size, had)
  ledger.all_have_turns(exact(rows))
  ledger.fits_back(exact(rows), product, turn, sale)
  ledger.stays_in_bounds(exact(rows), product, ledger.turn_of(exact(rows), sale))
  ledger.oldest_of_oldest(exact(rows), product, offered, taken.units, keeps)
  totals_are_right(taken, age_limit)
  prove taken.unit_column(age_limit) == had
  oldest_agrees(taken, rows, product, rows.size, had, keeps)
}

// A customer's pile only changes with a return of that sale.
proof fn others_are_kept(rows: [Movement], at: Int) {
  require are_linked(rows), 0 <= at < rows.size

  spec product = rows[at].product
  spec turn = ledger.turn_of(exact(rows), at)
  claim every pile: Pile, sale: Size {
    if sale < rows.size
        and rows[sale].product == product
        and is_kept_at(pile, rows, product, turn, sale)
        and not (is_return(rows[at].kind) and rows[at].original == sale) {
      is_kept_at(pile, rows, product, turn + 1, sale)
    }
  }

  ledger.has_its_turn(exact(rows), at)
  ledger.next_unreturned(exact(rows), product, turn)
}
