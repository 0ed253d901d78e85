// Series that begin in the same month, worked out by hand. The books close in May 2024.

import ./helpers { buy, filled, index_changes, index_levels, message, purchase_cost }
import /src/price_index { Series }
import /src/problem { Link }

// These changes begin in January, as the index does.
const tenths = Series { ..index_changes, changes: [1000, 1000, 1000, 1000] }

const in_january = Link { series: 1, month: 2024_01 }

test "series that begin together are refused, even if they agree or no movement needs them" {
  other = each(index_levels, tenths, Series { months: [2024_01, 2024_03], levels: [100, 120] })
  series = each([index_levels, other], [other, index_levels])
  rows = List.filled(each(1, 0), buy(2024_01_10, 1, 1000))
  expect filled(rows, series) fails :same_start(link) and link == in_january
  expect message(rows, series) == "series 1 and the one before it both begin in 2024-01"
}

test "a series in the middle isn't ignored either" {
  first = Series { months: [2024_01, 2024_02, 2024_03], levels: [100, 125, 160] }
  middle = Series { months: [2024_03, 2024_04], levels: [80, 100] }
  last = Series { months: [2024_04, 2024_05], changes: [2500, 2500] }
  expect purchase_cost(2024_01_10, 1000, [first, middle, last]) fails :same_start(link)
    and link == Link { series: 2, month: 2024_03 }
  expect purchase_cost(2024_01_10, 1000, [first, last]) == 2500
}

test "a series of just one month may begin with the next, but not with the one before" {
  january = each(
    Series { months: [2024_01], levels: [100] },
    Series { months: [2024_01, 2024_01], levels: [100, 100] },
  )

  expect purchase_cost(2024_01_10, 1000, [january, tenths]) == 1464.10
  expect purchase_cost(2024_01_10, 1000, [tenths, january]) fails :same_start(link)
    and link == in_january
}

test "series of just one month may come between two others, and change nothing" {
  first = Series { months: [2024_01, 2024_02, 2024_03], levels: [100, 125, 160] }
  march = Series { months: [2024_03], levels: [80] }
  march_again = Series { months: [2024_03], levels: [7] }
  last = Series { months: [2024_04, 2024_05], changes: [2500, 2500] }
  expect purchase_cost(2024_01_10, 1000, [first, march, last]) == 2500
  expect purchase_cost(2024_01_10, 1000, [first, march, march_again, last]) == 2500
}

test "a single change lists two months, so the next series can't begin in the first" {
  single = Series { months: [2024_02], changes: [9999] }
  expect purchase_cost(2024_01_10, 1000, [single, index_changes]) fails :same_start(link)
    and link == in_january
}
