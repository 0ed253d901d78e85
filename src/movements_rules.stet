// The terms that claims use about the caller's columns. None of this is built.

part of movements

pub spec fn Movements.sizes(self) -> [Int] {
  originals = if @originals.size == 0 { @dates.size } else { @originals.size }
  [@products.size, @dates.size, @kinds.size, @quantities.size, @amounts.size, originals]
}

// Whether a problem is one of the columns' own or the closing month's, and they really have it.
pub spec fn Movements.has_problem(self, closing: Month, problem: Problem) -> Bool {
  match problem {
    :uneven_columns => any size in @sizes() { size != @dates.size }
    :bad_closing_month => not is_real_month(closing)
    :bad_date(row) => @dates.get(row) is some(date) and not is_real_date(date)
    :after_closing(row) => @dates.get(row) is some(date) and date / 100 > closing
    :bad_quantity(row) => @quantities.get(row) is some(quantity)
      and (quantity < 0 or (quantity == 0 and @kinds.get(row) is not some(:customer_return)))
    :negative_amount(row) => @amounts.get(row) is some(amount) and amount < 0
    :bad_original(row) => @kinds.get(row) is some(:customer_return | :supplier_return)
      and not (@originals.get(row) is some(original) and @may_reverse(row, original))
    else => false
  }
}

spec fn Movements.may_reverse(self, row: Int, original: Int) -> Bool {
  @has_size(@dates.size)
    and 0 <= row < @dates.size
    and 0 <= original < @dates.size
    and (@kinds[row], @kinds[original]) is (:customer_return, :sale) | (:supplier_return, :purchase)
    and @products[original] == @products[row]
    and @dates[original] <= @dates[row]
}

pub spec fn is_return(kind: Kind) -> Bool { kind is :customer_return | :supplier_return }

// Whether each return names a row that it may reverse.
pub spec fn are_linked(rows: [Movement]) -> Bool {
  every row in rows {
    if is_return(row.kind) {
      row.original < rows.size
        and rows[row.original].kind
          == (if row.kind is :customer_return { :sale } else { :purchase })
        and rows[row.original].product == row.product
        and rows[row.original].date <= row.date
    }
  }
}

// Whether `rows` says just what the columns do.
pub spec fn Movements.has_rows(self, rows: [Movement]) -> Bool {
  @has_size(@products.size) and rows.size == @products.size and every at, row in rows {
    row.product == @products[at]
      and row.date == @dates[at]
      and row.kind == @kinds[at]
      and row.quantity == @quantities[at]
      and row.amount == @amounts[at]
      and if is_return(row.kind) { @originals.get(at) == row.original } else { row.original == 0 }
  }
}

// Whether both rows are purchases of one product, and `a` has the earlier date, or on the same date
// the earlier row.
pub spec fn Movements.is_older_purchase(self, a: Int, b: Int) -> Bool {
  @has_size(@dates.size)
    and 0 <= a < @dates.size
    and 0 <= b < @dates.size
    and @kinds[a] is :purchase
    and @kinds[b] is :purchase
    and @products[a] == @products[b]
    and (@dates[a] < @dates[b] or (@dates[a] == @dates[b] and a < b))
}

// The cents in a column, over one product's rows of one kind.
pub spec fn Movements.total(self, column: [Money], product: Int, kind: Kind) -> Int {
  @cents_of(column, product, kind).sum()
}

pub spec fn Movements.cents_of(self, column: [Money], product: Int, kind: Kind) -> [Int] {
  range_list(0, column.size).map(row => {
    is_counted = @products.get(row) == product and @kinds.get(row) == kind
    if is_counted { column[row].units } else { 0 }
  })
}

// The units of a product that came in up to the end of a day, less those that went out.
pub spec fn Movements.held(self, product: Int, date: Date) -> Int {
  @units_added(product, date).sum()
}

// For each row of a product up to a date, the units that it adds to the stock.
pub spec fn Movements.units_added(self, product: Int, date: Date) -> [Int] {
  if not @has_size(@dates.size) { return [] }

  range_list(0, @dates.size).map(row => {
    if @products[row] != product or @dates[row] > date { return 0 }
    if @kinds[row] is :purchase | :customer_return { @quantities[row] } else { -@quantities[row] }
  })
}

// The units that have been returned against a row.
pub spec fn Movements.returned(self, original: Int) -> Int { @returns_against(original).sum() }

pub spec fn Movements.returns_against(self, original: Int) -> [Int] {
  range_list(0, @quantities.size).map(row => {
    is_against = @kinds.get(row) is some(kind)
      and is_return(kind)
      and @originals.get(row) is some(named)
      and named == original
    if is_against { @quantities[row] } else { 0 }
  })
}
