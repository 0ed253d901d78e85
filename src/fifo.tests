import ./movements { Amount, Quantity }

fn buy(day: i32, quantity: Quantity, amount: Amount, product: Int = 1) -> Movement {
  Movement { product, date: 2024_01_00 + day, kind: :purchase, quantity, amount }
}

fn sell(day: i32, quantity: Quantity, product: Int = 1) -> Movement {
  Movement { product, date: 2024_01_00 + day, kind: :sale, quantity, amount: 0 }
}

fn costs(rows: [Movement]) -> List<Money> { match_movements(rows).map(line => line.cost) }

fn stock(rows: [Movement]) -> List<Money> { match_movements(rows).map(line => line.stock_value) }

test "a sale uses up the oldest purchase, and then draws on the next" {
  rows = [buy(1, 10, 100.00), buy(2, 10, 200.00), buy(3, 10, 300.00), sell(4, 15)]
  expect costs(rows) == [100.00, 200.00, 300.00, 200.00]
  expect stock(rows) == [0, 100.00, 300.00, 0]
}

test "age goes by date, and not by row" {
  rows = [sell(9, 1), buy(2, 1, 2.00), sell(8, 1), buy(1, 1, 1.00)]
  expect costs(rows) == [2.00, 2.00, 1.00, 1.00]
}

test "on one day, purchases come before sales, and otherwise rows keep their order" {
  rows = [sell(1, 1), buy(1, 1, 5.00), sell(1, 1), buy(1, 1, 3.00)]
  expect costs(rows) == [5.00, 5.00, 3.00, 3.00]
}

test "products don't share stock" {
  rows = [buy(1, 2, 2.00, product: -5), buy(2, 2, 8.00, product: 7), sell(3, 1, product: 7)]
  expect stock(rows) == [2.00, 4.00, 0]
  expect match_movements([buy(1, 1, 1.00, product: each(0, 2)), sell(2, 1)]) fails :not_held(1)
}

test "a cost that doesn't divide evenly loses no cent" {
  rows = [buy(1, 3, 1.00), sell(2, 1), sell(3, 1), sell(4, 1)]
  expect costs(rows) == [1.00, 0.33, 0.34, 0.33]
  expect stock(rows) == [0, 0, 0, 0]
}

test "stock that isn't held can't be sold" {
  expect match_movements([sell(1, 1)]) fails :not_held(0)
  expect match_movements([buy(1, 5, 1.00), sell(2, 3), sell(3, 3)]) fails :not_held(2)
  expect match_movements([buy(2, 5, 1.00), sell(1, 1)]) fails :not_held(1)
  expect match_movements([buy(1, 5, 0), sell(2, 6)]) fails :not_held(1)
}

test "of several short sales, the lowest product's earliest is named" {
  expect match_movements([
    sell(1, 1, product: 2),
    sell(9, 1, product: -3),
    sell(5, 1),
  ]) fails :not_held(1)
  expect match_movements([sell(9, 1), sell(3, 2), sell(2, 1), buy(1, 2, 0)]) fails :not_held(1)

  // A later purchase makes up the shortfall, but too late.
  expect match_movements([sell(9, 9), buy(3, 5, 0), sell(2, 1)]) fails :not_held(2)
}

test "on a day that ends short, the first sale that can't be filled is named" {
  rows = [sell(1, 2), sell(1, 2), sell(1, 1), sell(1, 9), buy(1, 3, 0)]
  expect match_movements(rows) fails :not_held(1)
}

test "the largest quantities and amounts work, until one sale's cost overflows" {
  most = Amount(Money.units(Int.max_value()))
  units = Quantity(Int.max_value())
  expect costs([buy(1, units, most), buy(2, units, most), sell(3, units), sell(4, 1)])[2..]
    == [most, 0.01]
  expect match_movements([buy(1, 1, most), buy(2, 1, 0.01), sell(3, 2)]) fails :overflow(2)
}
