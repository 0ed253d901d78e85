// Reads a good purchase, and then a sale with these values, for a closing in March 2024.
fn second_row(date: Date, quantity: Int, amount: Money) -> Movement {
  dates = [2024_01_10, date]
  quantities = [5, quantity]
  amounts: [Money; 2] = [10.00, amount]
  kinds: [Kind; 2] = [:purchase, :sale]
  Movements { products: [7, 8], dates, kinds, quantities, amounts, originals: [] }.rows(2024_03)[1]
}

test "a row has its columns' values" {
  expected = Movement { product: 8, date: 2024_03_31, kind: :sale, quantity: 2, amount: 9.99 }
  expect second_row(2024_03_31, 2, 9.99) == expected
}

test "goods can be given away" { expect second_row(2024_03_01, 1, 0).amount == 0 }

test "a bad row is refused by its number" {
  expect second_row(2024_02_30, 1, 1) fails :bad_date(1)
  expect second_row(2024_04_01, 1, 1) fails :after_closing(1)
  expect second_row(2024_03_01, each(0, -1), 1) fails :bad_quantity(1)
  expect second_row(2024_03_01, 1, -0.01) fails :negative_amount(1)
}

test "any one column that's short is refused" {
  short = each(0..5)
  sizes = List.filled_by(5, column => if column == short { 0 } else { 1 })
  products = List.filled(sizes[0], 7)
  dates = List.filled(sizes[1], 2024_01_10)
  kinds = List.filled(sizes[2], Kind.purchase)
  quantities = List.filled(sizes[3], 1)
  amounts = List.filled(sizes[4], Money(1))
  movements = Movements { products, dates, kinds, quantities, amounts, originals: [] }
  expect movements.rows(2024_03) fails :uneven_columns
}

test "the closing month has to be a month" {
  nothing = Movements {
    products: [],
    dates: [],
    kinds: [],
    quantities: [],
    amounts: [],
    originals: [],
  }

  expect nothing.rows(2024_03) == []
  expect nothing.rows(2024_03_31) fails :bad_closing_month
}
