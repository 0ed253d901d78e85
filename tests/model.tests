// Compares the library with a slow model that follows the calendar, and moves one unit at a time.

import random
import ./helpers
import /src/movements { Kind, Money }
import /src/price_index { Series }
import /src/problem { Link }

// The model's months are numbered from 1 to 6. A series has a level or a change, or neither, for
// each.
const months = 6

// A movement in the model's own months and units.
data Row {
  product: Int,
  month: Int,
  day: Int,
  kind: Kind,
  quantity: Int,
  cents: Int,
  original: Int = -1,
}

fn Row.date(self) -> (Int, Int) { (@month, @day) }

fn Row.is_return(self) -> Bool { @kind is :customer_return | :supplier_return }

data Books {
  rows: List<Row>,
  series: List<Map<Int, Int>>,
  // The numbers of the series that give changes. They need the calendar's months to be in a row.
  of_changes: List<Int> = [],
  closing: Int,
  // The library is given these for the model's months, and this many units for each of the model's.
  // Neither should change a figure.
  calendar: List<Int> = [2024_01, 2024_02, 2024_03, 2024_04, 2024_05, 2024_06],
  pack_size: Int = 1,
}

data Figures { cost: Int = 0, margin: Int = 0, stock: Int = 0 }

type Outcome =
  | filled(List<Figures>)
  | missing_month
  | not_held(Int)
  | overflow(Int)
  | bad_original(Int)
  | too_many_returned(Int)
  | same_start(Link)

fn start(books: Books, number: Int) -> Int {
  earliest = books.series[number].keys().min() else panic("a series has a month")
  if books.of_changes.has(number) { earliest - 1 } else { earliest }
}

// Carries an amount forward through one series after another. Returns none if a level is missing.
fn carried(books: Books, cents: Int, from: Int) -> i128? {
  if from < start(books, 0) { return none }

  var top = i128(cents), bottom = i128(1), month = from
  for number, series in books.series {
    next = if number + 1 < books.series.size { start(books, number + 1) } else { months + 1 }
    if month >= next { continue }
    if books.of_changes.has(number) {
      if month != start(books, number) and not series.has(month) { return none }
      while month < min(next, books.closing) {
        month += 1
        top *= 10_000 + try series.get(month)
        bottom *= 10_000
      }
    } else {
      bottom *= try series.get(month)
      month = min(next, books.closing)
      top *= try series.get(month)
    }

    if next > books.closing { break }
  }

  (2 * top + bottom) / (2 * bottom)
}

fn has_good_original(rows: [Row], row: Row) -> Bool {
  original = rows.get(row.original) else return false
  (row.kind, original.kind) is (:customer_return, :sale) | (:supplier_return, :purchase)
    and original.product == row.product
    and original.date() <= row.date()
}

fn modeled(books: Books) -> Outcome {
  for at, row in books.rows {
    if row.is_return() and not has_good_original(books.rows, row) { return :bad_original(at) }
  }

  for number in 1..books.series.size {
    first = start(books, number)
    listed = books.series[number - 1].size + if books.of_changes.has(number - 1) { 1 } else { 0 }
    if first == start(books, number - 1) and listed > 1 {
      return :same_start(Link { series: number, month: books.calendar[first - 1] })
    }
  }

  if carried(books, 0, books.closing) is none { return :missing_month }
  var restated = List<Int>()
  for at, row in books.rows {
    cents = carried(books, row.cents, row.month) else return :missing_month
    restated.push(Int.of(cents) else return :overflow(at))
  }

  // The shelf has an item for each unit in stock, oldest first, which is the row that bought it.
  // Products are taken one at a time, since that decides which short sale is named.
  var shelf = List<Int>(), figures = List.filled(books.rows.size, Figures {})

  // Each sale's units in the order that it took them, and the units returned against each row.
  var sold = List.filled(books.rows.size, List<Int>()), returned = List.filled(books.rows.size, 0)
  for at in in_calendar_order(books.rows).sorted_by(at => books.rows[at].product) {
    row = books.rows[at]
    if row.kind is :purchase {
      shelf.grow_by(row.quantity, at)
      figures[at] = Figures { cost: restated[at], stock: restated[at] }
      continue
    }

    if row.is_return() {
      returned[row.original] += row.quantity
      if returned[row.original] > books.rows[row.original].quantity {
        return :too_many_returned(at)
      }
    }

    var moved = 0
    for _ in 0..row.quantity {
      lot = if row.kind is :customer_return {
        unit = sold[row.original].pop() else panic("the customer has a unit left")
        shelf.push(unit)
        shelf.sort_by(one => (books.rows[one].date(), one))
        unit
      } else {
        own = if row.kind is :supplier_return { shelf.find(row.original) } else { none }
        oldest = shelf.find_where(unit => books.rows[unit].product == row.product)
        shelf.remove((own else oldest) else return :not_held(at))
      }

      if row.kind is :sale { sold[at].push(lot) }
      bought = books.rows[lot].quantity
      left = shelf.count(unit => unit == lot)
      worth = Int((2 * i128(restated[lot]) * left + bought) / (2 * bought))
      moved = moved.checked_add((figures[lot].stock - worth).abs()) else return :overflow(at)
      figures[lot].stock = worth
    }

    figures[at] = match row.kind {
      :customer_return => Figures { cost: -moved, margin: moved - restated[at] }
      :supplier_return => Figures { cost: -moved, margin: restated[at] - moved }
      else => Figures { cost: moved, margin: restated[at] - moved }
    }
  }

  :filled(figures)
}

fn in_calendar_order(rows: [Row]) -> List<Int> {
  var order = List<Int>()
  for month in 1..=months {
    for day in 1..=2 {
      today = List.filled_by(rows.size, at => Int(at)).filter(at => rows[at].date() == (month, day))
      returns = today.filter(at => rows[at].kind is :customer_return)
      order += today.filter(at => rows[at].kind is :purchase)
      order += returns.filter(at => not today.has(rows[at].original))
      for sale in today.filter(at => rows[at].kind is :sale) {
        order.push(sale)
        order += returns.filter(at => rows[at].original == sale)
      }

      order += today.filter(at => rows[at].kind is :supplier_return)
    }
  }

  order
}

fn actual(books: Books) -> Outcome {
  rows = books.rows.map(row => helpers.Row {
    product: row.product,
    date: 100 * books.calendar[row.month - 1] + row.day,
    kind: row.kind,
    quantity: row.quantity * books.pack_size,
    amount: Money.units(row.cents),
    original: row.original,
  })

  listed = books.series.map(one => one.map((month, _) => books.calendar[month - 1]))
  given = books.series.map(one => one.values())
  series = List.filled_by(listed.size, at => if books.of_changes.has(at) {
    Series { months: listed[at], changes: given[at] }
  } else {
    Series { months: listed[at], levels: given[at] }
  })

  columns = helpers.filled(rows, series, books.calendar[books.closing - 1]) catch problem {
    if problem is :missing_month(_) { return :missing_month }
    if problem is :overflow(at) { return :overflow(at) }
    if problem is :bad_original(at) { return :bad_original(at) }
    if problem is :too_many_returned(at) { return :too_many_returned(at) }
    if problem is :same_start(link) { return :same_start(link) }
    :not_held(row) = problem else panic("refused because {problem}")
    expect rows[row].kind is :sale | :supplier_return
    return :not_held(row)
  }

  :filled(List.filled_by(rows.size, at => Figures {
    cost: columns.costs[at].units,
    margin: columns.margins[at].units,
    stock: columns.stock[at].units,
  }))
}

// Makes up to three linked series, which run on past their links, and now and then lack a month.
// One that begins with the next usually lists no other month, since it's refused if it does.
fn random_series(edit rng: random.Rng) -> List<Map<Int, Int>> {
  var starts = List.filled_by(1 + rng.below(3), _ => 1 + rng.below(months))
  if rng.below(20) > 0 { starts[0] = 1 }
  starts.sort()

  List.filled_by(starts.size, number => {
    first = starts[number]
    last = if starts.get(number + 1) == first and rng.below(4) > 0 { first } else { months }
    var series = Map<Int, Int>()
    for month in reverse first..=last {
      if starts.has(month) or rng.below(20) > 0 { series[month] = 1 + rng.below(999) }
    }

    series
  })
}

// There are few products and days, so that rows often tie, and purchases tend to come first.
fn random_books(seed: Int) -> Books {
  var rng = random.new(seed)
  closing = 1 + rng.below(months)
  rows = List.filled_by(rng.below(30), _ => {
    kind: Kind = if rng.below(3) == 0 { :sale } else { :purchase }
    days = (rng.below(2 * closing), rng.below(2 * closing))
    day = if kind is :sale { max(days.0, days.1) } else { min(days.0, days.1) }
    cents = rng.below(if rng.below(2) == 0 { 5 } else { 1_000_000 })
    quantity = 1 + rng.below(7)
    Row { product: rng.below(3) - 1, month: 1 + day / 2, day: 1 + day % 2, kind, quantity, cents }
  })

  Books { rows, series: random_series(edit rng), closing }
}

test "the library agrees with the model, in filling the columns and in refusing to" {
  var filled = 0, missing_month = 0, not_held = 0, same_start = 0, shared_start = 0
  for seed in 0..3000 {
    books = random_books(seed)
    expected = modeled(books)
    expect (seed, actual(books)) == (seed, expected)
    match expected {
      :filled(_) => filled += 1
      :missing_month => missing_month += 1
      :not_held(_) => not_held += 1
      :same_start(_) => same_start += 1
      :overflow(_) => panic("these amounts are small")
      :bad_original(_) | :too_many_returned(_) => panic("these books have no returns")
    }

    if expected is :filled(_) and books.series.size > 1 and start(books, 0) == start(books, 1) {
      shared_start += 1
    }
  }

  // The comparison shows little unless every outcome is common.
  expect filled > 1000 and missing_month > 200 and not_held > 200
  expect same_start > 100 and shared_start > 100
}

// Spreads the books over as many as 9,000 years, with quantities and amounts up to the limit.
fn extreme_books(seed: Int) -> Books {
  var rng = random.new(-1 - seed), books = random_books(seed)
  stride = 1 + rng.below(if rng.below(2) == 0 { 12 } else { 21_000 })
  first = 1000 * 12 + rng.below(9000 * 12 - (months - 1) * stride)
  books.calendar = List.filled_by(months, n => {
    month = first + n * stride
    month / 12 * 100 + month % 12 + 1
  })

  books.pack_size = 1 + rng.below(Int.max_value() / 7)

  // If prices barely move, an amount that's near the limit may end up on either side of it.
  spread = 1 + rng.below(3)
  for edit series in books.series {
    for _, edit level in series { level = 999 - level % spread }
  }

  for edit row in books.rows {
    row.cents = match rng.below(8) {
      0 => Int.max_value() - rng.below(3)
      1 | 2 | 3 => rng.below(Int.max_value())
      else => row.cents
    }
  }

  books
}

test "the library agrees with the model at the limits of dates, quantities and amounts" {
  var filled_to_limit = 0, amount_overflows = 0, cost_overflows = 0
  for seed in 0..3000 {
    books = extreme_books(seed)
    expected = modeled(books)
    expect (seed, actual(books)) == (seed, expected)
    if expected is :filled(figures) and figures.any(row => row.cost == Int.max_value()) {
      filled_to_limit += 1
    }

    if expected is :overflow(at) {
      fits = carried(books, books.rows[at].cents, books.rows[at].month) is some(cents)
        and cents <= Int.max_value()
      if fits { cost_overflows += 1 } else { amount_overflows += 1 }
    }
  }

  expect filled_to_limit > 100 and amount_overflows > 100 and cost_overflows > 100
}

// Adds returns, now and then a bad one, and then shuffles the rows.
fn with_returns(take books: Books, seed: Int) -> Books {
  var rng = random.new(seed ^ 0x5eed), rows = copy books.rows
  var returnable = rows.map(row => row.quantity)
  for _ in 0..rng.below(books.rows.size + 1) + books.rows.size / 2 {
    original = rng.below(books.rows.size)
    row = rows[original]
    if row.kind is :purchase and (returnable[original] == 0 or rng.below(2) == 0) { continue }

    least = if row.kind is :sale { 0 } else { 1 }
    is_too_many = returnable[original] < 7 and rng.below(60) == 0
    quantity = if is_too_many {
      returnable[original] + 1
    } else {
      least + rng.below(returnable[original] + 1 - least)
    }

    returnable[original] = max(0, returnable[original] - quantity)
    first_day = 2 * row.month + row.day - 3
    day = first_day + rng.below(2 * books.closing - first_day)
    rows.push(Row {
      product: row.product,
      month: 1 + day / 2,
      day: 1 + day % 2,
      kind: if row.kind is :sale { :customer_return } else { :supplier_return },
      quantity,
      cents: rows[rng.below(rows.size)].cents,
      original,
    })
  }

  var order = List.filled_by(rows.size, at => Int(at))
  rng.shuffle(edit order)
  books.rows = order.map(at => {
    is_random = not rows[at].is_return() or rng.below(100) == 0
    original = if is_random { rng.below(rows.size + 2) - 1 } else { order.find(rows[at].original) }
    Row { ..rows[at], original: original else panic("every row has a place") }
  })

  books
}

test "the library agrees with the model on books with returns" {
  var outcomes = Map<Text, Int>()
  for seed in 0..6000 {
    for books in [with_returns(random_books(seed), seed), with_returns(extreme_books(seed), seed)] {
      expected = modeled(books)
      expect (seed, actual(books)) == (seed, expected)
      outcomes.increment(match expected {
        :filled(_) => "filled, with returns: {books.rows.any(row => row.is_return())}"
        :missing_month => "missing month"
        :not_held(at) => "{books.rows[at].kind} not held"
        :overflow(at) => "{books.rows[at].kind} overflows"
        :bad_original(at) => "{books.rows[at].kind} has a bad original"
        :too_many_returned(at) => "{books.rows[at].kind} is too many"
        :same_start(_) => "same start"
      })
    }
  }

  // That's all the outcomes that there are.
  expect outcomes.size == 14 and outcomes.all((_, count) => count > 20)
  expect outcomes["filled, with returns: true"] > 1000
}

// Turns most of the series into series of changes that begin in the same month, with more gaps. The
// calendar may run over the end of a year. One that begins with the next is usually left alone.
fn with_changes(take books: Books, seed: Int) -> Books {
  var rng = random.new(seed ^ 0xc4a9)
  first = 2023 * 12 + rng.below(12)
  books.calendar = List.filled_by(months, n => (first + n) / 12 * 100 + (first + n) % 12 + 1)
  starts = List.filled_by(books.series.size, number => start(books, number))
  for number, begins in starts {
    if begins == months or rng.below(3) == 0 { continue }
    if starts.get(number + 1) == begins and rng.below(4) > 0 { continue }

    var changes = Map<Int, Int>()
    for month in reverse begins + 1..=months {
      if month == begins + 1 or starts.has(month) or rng.below(6) > 0 {
        changes[month] = if rng.below(5) == 0 { 0 } else { rng.below(30_000) - 9999 }
      }
    }

    books.series[number] = changes
    books.of_changes.push(number)
  }

  books
}

test "the library agrees with the model on series of changes" {
  var mixed = 0, filled = 0, crossed_gaps = 0
  for seed in 0..3000 {
    // With one row, a gap can come between it and closing, or before it.
    whole = with_changes(with_returns(random_books(seed), seed), seed)
    purchases = whole.rows.filter(row => row.kind is :purchase)
    for books in [copy whole, Books { ..whole, rows: copy purchases.first_items(1) }] {
      expected = modeled(books)
      expect (seed, actual(books)) == (seed, expected)
      if expected is :filled(_) and not books.of_changes.is_empty() {
        if books.of_changes.size < books.series.size { mixed += 1 } else { filled += 1 }
      }

      ends = books.rows.map(row => row.month) + [books.closing]
      are_listed =
        ends.all(month => carried(Books { ..books, closing: month }, 0, month) is not none)
      if expected is :missing_month and are_listed { crossed_gaps += 1 }
    }
  }

  expect mixed > 500 and filled > 500 and crossed_gaps > 100
}

test "a return never changes the cost or margin of a row that comes before it" {
  var compared = 0
  for seed in 0..500 {
    books = with_returns(random_books(seed), seed)
    :filled(figures) = actual(books) else continue
    order = in_calendar_order(books.rows)
    for turn, at in order {
      if not books.rows[at].is_return() { continue }

      // Buying another product in its place keeps the other rows' numbers.
      var without = copy books
      without.rows[at] = Row { ..books.rows[at], product: 9, kind: :purchase, quantity: 1 }
      :filled(others) = actual(without) else continue
      for row in order[..turn] {
        expect (others[row].cost, others[row].margin) == (figures[row].cost, figures[row].margin)
      }

      compared += 1
    }
  }

  expect compared > 500
}

// The tests above fix their seeds in order to count outcomes. `stet test --for` can vary this one.
test "the library agrees with the model from any seed" (seed: Int) {
  for books in [random_books(seed), extreme_books(seed), with_changes(random_books(seed), seed)] {
    expect actual(books) == modeled(books)
    returns = with_returns(books, seed)
    expect actual(returns) == modeled(returns)
  }
}
