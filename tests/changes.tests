// Series of changes, worked out by hand. The books close in May 2024.

import ./helpers {
  Columns, Row, buy, filled, index_changes, index_levels, message, purchase_cost, sell, take_back,
}
import /src/price_index { Series }
import /src/problem { Entry, Link }

const books: List<Row> = [
  buy(2024_01_10, 10, 1000),
  buy(2024_02_10, 10, 1500),
  sell(2024_03_10, 12, 2400),
  take_back(2024_04_10, 3, 600, of: 2),
]

const expected = Columns {
  costs: [2500, 3000, 3100, -850],
  margins: [0, 0, 650, 100],
  stock: [250, 3000, 0, 0],
}

const from_march = Series { months: [2024_04, 2024_05], changes: [2500, 2500] }
const until_march = Series { months: [2024_02, 2024_03], changes: [2500, 2800] }

test "changes are compounded from the month before the earliest" {
  expect filled(books, [index_changes]) == expected
  expect purchase_cost(2023_12_31, 1, [index_changes]) fails :missing_month(2023_12)
}

test "changes may be in any order, and may be repeated" {
  shuffled = Series {
    months: [2024_05, 2024_02, 2024_04, 2024_03, 2024_02],
    changes: [2500, 2500, 2500, 2800, 2500],
  }

  expect filled(books, [shuffled]) == expected
}

test "changes take over from levels in the month before the earliest" {
  levels = Series { months: [2024_01, 2024_02, 2024_03], levels: [100, 125, 160] }
  longer = Series { months: [2024_01, 2024_02, 2024_03, 2024_04], levels: [100, 125, 160, 999] }
  expect filled(books, [each(levels, longer), from_march]) == expected
}

test "levels or more changes take over from changes" {
  levels = Series { months: [2024_03, 2024_04, 2024_05], levels: [80, 100, 125] }
  expect filled(books, [until_march, each(levels, from_march)]) == expected
}

test "a series that begins later takes over where it overlaps" {
  later = Series { ..from_march, changes: [1000, 1000] }
  expect purchase_cost(2024_01_10, 1000, [index_levels, later]) == 1936
}

test "no level is rounded" {
  changes = Series {
    months: [2024_01, 2024_02, 2024_03, 2024_04, 2024_05],
    changes: [2060, 1320, 1100, 880, 420],
  }

  expect purchase_cost(2023_12_15, 10_000_000, [changes]) == 17_179_611.08
}

test "a change may be 0 or a fall" {
  expect purchase_cost(2024_01_10, 1000, [Series { ..index_changes, changes: [0, -1000, 1000, 0] }])
    == 990
}

test "a change may be as low as -9999, and as high as an Int" {
  // 0.01 times (2^63 + 9999) / 10000 is 9223372036854.785807.
  changes = Series { ..index_changes, changes: [0, 0, -9999, Int.max_value()] }
  expect purchase_cost(2024_04_10, 0.01, [changes]) == 9_223_372_036_854.79
  expect purchase_cost(2024_03_10, 100, [changes]) == 9_223_372_036_854.79
  expect purchase_cost(2024_04_10, 100, [changes]) fails :overflow(0)
}

test "a change of -10000 or lower is a bad level" {
  bad = Series {
    ..index_changes,
    changes: [2500, each(-10000, -10001, Int.min_value()), 2500, 2500],
  }

  expect filled(books, [bad]) fails :bad_index_level(Entry {
    series: 0,
    position: 1,
    is_change: true,
  })

  expect message(books, [bad])
    == "series 0, entry 1: the change is -10000 or lower, a fall of 100% or more"
}

test "a month that's repeated with another change conflicts" {
  bad = Series {
    months: [2024_02, 2024_03, 2024_04, 2024_05, 2024_02],
    changes: [2500, 2800, 2500, 2500, 2400],
  }

  expect filled(books, [bad]) fails :conflicting_levels(Entry {
    series: 0,
    position: 4,
    is_change: true,
  })

  expect message(books, [bad]) == "series 0, entry 4: the month already has another change"
}

test "a series with both levels and changes, neither, or the wrong number is malformed" {
  bad = each(
    Series { ..index_changes, levels: [125, 160, 200, 250] },
    Series { ..index_changes, levels: [125] },
    Series { ..index_changes, levels: [125, 160, 200, 250], changes: [2500] },
    Series { ..index_changes, changes: [] },
    Series { ..index_changes, changes: [2500, 2800, 2500] },
    Series { ..index_changes, months: [2024_02] },
    Series { ..index_changes, months: [] },
  )

  expect filled(books, [bad]) fails :bad_series(0)
  expect message(books, [bad])
    == "series 0 needs at least one month, and either a level for each or a change for each"
}

test "a change needs a real month, though the one before it may be in the year 999" {
  bad = Series { months: [2024_05, each(2024_00, 999_12, Int.min_value())], changes: [1, 1] }
  expect filled([], [bad]) fails :bad_index_month(Entry { series: 0, position: 1, is_change: true })
  expect purchase_cost(2024_05_10, 1, [Series { months: [2024_05, 1000_01], changes: [1, 1] }]) == 1
}

test "changes that begin before their predecessor are unlinked" {
  levels = Series { months: [2024_04, 2024_05], levels: [200, 250] }
  expect purchase_cost(2024_05_10, 1000, [levels, from_march]) fails :no_link(Link {
    series: 1,
    month: 2024_03,
  })
}

const without_march = Series { months: [2024_02, 2024_04, 2024_05], changes: [2500, 2500, 2500] }

test "money isn't carried across a month that has no change" {
  date = each(2024_01_10, 2024_02_10, 2024_03_10)
  later = Series { months: [2024_04, 2024_05], levels: [100, 150] }
  expect purchase_cost(date, 1000, [without_march]) fails :missing_month(2024_03)
  expect purchase_cost(date, 1000, [without_march, later]) fails :missing_month(2024_03)

  earlier = Series { months: [2023_06, 2024_01, 2024_03], levels: [100, 150, 200] }
  expect purchase_cost(2023_06_10, 1000, [earlier, without_march]) fails :missing_month(2024_03)

  // The caller passed only changes, so the message can't speak of a level alone.
  expect message(books, [without_march]) == "the price index has no level or change for 2024-03"
}

test "of several months that have no change, the first after the movement is named" {
  gappy = Series { months: [2023_10, 2023_12, 2024_05], changes: [1, 1, 1] }
  expect purchase_cost(2023_10_10, 1000, [gappy]) fails :missing_month(2023_11)
  expect purchase_cost(2023_12_10, 1000, [gappy]) fails :missing_month(2024_01)
}

test "a gap before every movement, after closing or after a link doesn't matter" {
  expect purchase_cost(2024_04_10, 1000, [without_march]) == 1250
  expect filled([], [without_march]).costs == []

  runs_on = Series { months: [2024_05, 2024_08], changes: [2500, 2500] }
  expect purchase_cost(2024_04_10, 1000, [runs_on]) == 1250

  levels = Series { months: [2024_02, 2024_05], levels: [100, 200] }
  expect purchase_cost(2024_01_10, 1000, [without_march, levels]) == 2500
}

// The library keeps a level for every tenth year from a series' start, which here is January 2014.
test "a change or a gap in the month that ends a decade counts as any other does" {
  months = List.filled_by(124, n => 2014_01 + (n + 1) / 12 * 100 + (n + 1) % 12)
  changes = months.map(month => match month {
    2024_01 => 10_000
    2024_02 => 5000
    else => 0
  })

  rows = [2014_01_10, 2023_12_10, 2024_01_10, 2024_02_10].map(date => buy(date, 1, 100))
  columns = filled(rows, [Series { months, changes }])
  expect columns.costs == [300, 300, 150, 100] and columns.stock == columns.costs

  other_months = months.filter(month => month != 2024_01)
  other_changes = changes.filter(change => change != 10_000)
  skipping = Series { months: other_months, changes: other_changes }
  expect filled(rows, [skipping]) fails :missing_month(2024_01)
  expect purchase_cost(2024_02_10, 100, [skipping]) == 100
}

test "a link can't be in a gap" {
  expect filled([], [without_march, from_march]) fails :no_link(Link { series: 1, month: 2024_03 })
}

// There are few of these, so that months often repeat or meet. The first isn't a real one.
type NearMonth = Int where 2024_00 <= it <= 2024_05

test "a refusal that speaks of levels or changes names the kind that was passed" (
  drawn: List<List<(NearMonth, Int)>>,
) {
  months = drawn.map(entries => entries.map(entry => Int(entry.0)))
  figures = drawn.map(entries => entries.map(entry => entry.1))
  levels = List.filled_by(drawn.size, at => Series { months: months[at], levels: figures[at] })
  changes = List.filled_by(drawn.size, at => Series { months: months[at], changes: figures[at] })
  of_levels = message(books, levels)
  of_changes = message(books, changes)
  expect of_levels.contains("level") or not of_levels.contains("change")
  expect of_changes.contains("change") or not of_changes.contains("level")
}
