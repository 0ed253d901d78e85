// Prices double from January to March, and on the new base they go up by half again by May.
const old_base = Series { months: [2024_01, 2024_02, 2024_03], levels: [400, 500, 800] }
const new_base = Series { months: [2024_03, 2024_04, 2024_05], levels: [100_0, 120_0, 150_0] }

fn restated(series: [Series], amount: Amount, from: Month, to: Month) -> Amount? {
  index = splice(series)
  index.level(to).over(index.level(from)).of(amount)
}

test "an amount follows its series" {
  expect restated([old_base], 10.00, 2024_01, 2024_03) == 20.00
  expect restated([old_base], 10.00, 2024_02, 2024_02) == 10.00
}

test "an amount is carried across a change of base" {
  expect restated([old_base, new_base], 10.00, 2024_01, 2024_05) == 30.00
  expect restated([old_base, new_base], 10.00, 2024_03, 2024_04) == 12.00
}

test "prices may fall, and months may be in any order" {
  falling = Series { months: [2024_02, 2024_01], levels: [90, 100] }
  expect restated([falling], 10.00, 2024_01, 2024_02) == 9.00
}

test "an amount is rounded to the nearest cent, and half a cent goes up" {
  expect restated([old_base], 0.01, 2024_01, 2024_02) == 0.01
  expect restated([old_base], 0.02, 2024_01, 2024_02) == 0.03
  expect restated([old_base], 0.03, 2024_01, 2024_02) == 0.04
}

test "links are exact, however long their product is" {
  // Each series' levels are about 2^63, and together they undo each other.
  top = Int.max_value()
  months = List.filled_by(6, n => [2024_01 + n, 2024_02 + n])
  levels = List.filled_by(6, n => if n < 3 { [top - n, top - 9] } else { [top - 9, top - n + 3] })
  series = List.filled_by(6, n => Series { months: months[n], levels: levels[n] })
  most = Amount(Money.units(top))
  expect restated(series, most, 2024_01, 2024_07) == most
}

test "an amount that doesn't fit is none" {
  expect restated([old_base], Amount(Money.units(1 << 62)), 2024_01, 2024_03) is none
  expect restated([old_base], Amount(Money.units((1 << 62) - 1)), 2024_01, 2024_03) is not none
}

test "a month before, inside or after the series is never guessed" {
  gappy = Series { months: [2024_01, 2024_03], levels: [100, 100] }
  month = each(2023_12, 2024_02, 2024_04)
  expect splice([gappy]).level(month) fails Problem.missing_month(missing) and missing == month
  expect splice([]).level(2024_01) fails :missing_month(2024_01)
}

test "the newer series rules from its first month, even where only the older has a level" {
  older = Series { months: [2024_01, 2024_02, 2024_03, 2024_04, 2024_05], levels: [1, 2, 3, 4, 5] }
  newer = Series { months: [2024_02, 2024_04], levels: [10, 50] }
  expect restated([older, newer], 1.00, 2024_01, 2024_04) == 10.00
  expect splice([older, newer]).level(2024_03) fails :missing_month(2024_03)
  expect splice([older, newer]).level(2024_05) fails :missing_month(2024_05)
}

test "series that don't meet, or come newest first, aren't linked" {
  next_month = Series { months: [2024_04], levels: [100] }
  expect splice([old_base, next_month]) fails :no_link(Link { series: 1, month: 2024_04 })
  expect splice([new_base, old_base]) fails :no_link(Link { series: 1, month: 2024_01 })
}

fn splice_second(months: [Month], levels: [Int]) {
  _ = splice([old_base, Series { months, levels }])
}

test "a bad series is refused by its place" {
  expect splice_second([], []) fails :bad_series(1)
  expect splice_second([2024_03], [1, 2]) fails :bad_series(1)
  expect splice_second([2024_13], [1]) fails :bad_index_month(Entry {
    series: 1,
    position: 0,
    is_change: false,
  })

  expect splice_second([2024_03], [each(0, -1)]) fails :bad_index_level(Entry {
    series: 1,
    position: 0,
    is_change: false,
  })

  expect splice_second([2024_03, 2024_03], [1, 2]) fails :conflicting_levels(Entry {
    series: 1,
    position: 1,
    is_change: false,
  })
}

test "a month may be repeated with the same level" { splice_second([2024_03, 2024_03], [1, 1]) }
