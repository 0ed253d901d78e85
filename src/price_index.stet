// Splices price index series that have different base months into one index.
//
// The series come oldest first. Each takes over at its own first month, its link, which the series
// before it has to list too. The two levels for that month give the ratio between their bases.

import big { Integer }
import ./calendar { Month, is_month }
import ./movements { Amount, Money }
import ./problem { Entry, Link, Problem }

// A price index on one base. The months may be in any order. Only the ratios between levels matter,
// so drop the decimal point, keeping the same number of places throughout the series.
pub data Series { months: [Month], levels: [Int] }

spec fn Series.start(self) -> Int { @months.min() else 0 }

// The level that the series lists for a month, or 0 if it lists none.
spec fn Series.listed(self, month: Int) -> Int {
  at = @months.find(month) else return 0
  @levels.get(at) else 0
}

// The last of the series that have begun by this month, or -1 if none has.
spec fn in_force(series: [Series], month: Int) -> Int {
  series.find_last_where(one => one.start() <= month) else -1
}

// Whether the series that's in force in a month lists it.
pub spec fn has_month(series: [Series], month: Int) -> Bool {
  at = in_force(series, month)
  at >= 0 and series[at].months.has(month)
}

// The product of the levels at each link up to series `last`, on the older side of the link.
spec fn older_links(series: [Series], last: Int) -> Int {
  if not 0 < last < series.size { return 1 }
  older_links(series, last - 1) * series[last - 1].listed(series[last].start())
}

// The same, on the newer side.
spec fn newer_links(series: [Series], last: Int) -> Int {
  if not 0 < last < series.size { return 1 }
  newer_links(series, last - 1) * series[last].listed(series[last].start())
}

// A month's spliced level is exactly `level_numerator / level_denominator`.
pub spec fn level_numerator(series: [Series], month: Int) -> Int {
  at = in_force(series, month)
  if at < 0 { 0 } else { older_links(series, at) * series[at].listed(month) }
}

pub spec fn level_denominator(series: [Series], month: Int) -> Int {
  newer_links(series, in_force(series, month))
}

// Money of month `from` is worth `factor_numerator / factor_denominator` times as much in month
// `to`, which is the spliced level of `to` over that of `from`.
spec fn factor_numerator(series: [Series], from: Int, to: Int) -> Int {
  level_numerator(series, to) * level_denominator(series, from)
}

spec fn factor_denominator(series: [Series], from: Int, to: Int) -> Int {
  level_denominator(series, to) * level_numerator(series, from)
}

pub spec fn is_factor(factor: Ratio, series: [Series], from: Int, to: Int) -> Bool {
  factor.is_exactly(factor_numerator(series, from, to), factor_denominator(series, from, to))
}

// Whether `restated` is what `cents` of month `from` are worth in month `to`, to the nearest cent.
pub spec fn is_restated(restated: Int, cents: Int, series: [Series], from: Int, to: Int) -> Bool {
  is_nearest(
    restated,
    cents * factor_numerator(series, from, to),
    factor_denominator(series, from, to),
  )
}

// An exact, positive fraction. It has no size limit, since every link makes it longer.
pub type Ratio { pub readonly numerator: Integer, pub readonly denominator: Integer }
  claim @numerator.value() > 0 and @denominator.value() > 0

type Level = Int where it > 0

// A series that has been checked. `to_first_base` converts its levels to the first series' base.
type Segment { start: Month, levels: Map<Month, Level>, to_first_base: Ratio }

pub type PriceIndex { pub readonly series: [Series], segments: List<Segment> }
  claim @segments.size == @series.size
  claim every number, segment in @segments { segment.is_from(@series, number) }

pub spec fn Ratio.is_exactly(self, numerator: Int, denominator: Int) -> Bool {
  @numerator.value() == numerator and @denominator.value() == denominator
}

spec fn has_levels_of(levels: Map<Month, Level>, series: Series) -> Bool {
  every month: Int {
    levels.has(month) == series.months.has(month)
      and (levels.get(month) else 0) == series.listed(month)
  }
}

spec fn Segment.is_from(self, series: [Series], number: Int) -> Bool {
  0 <= number < series.size
    and @start == series[number].start()
    and has_levels_of(@levels, series[number])
    and @to_first_base.is_exactly(older_links(series, number), newer_links(series, number))
}

pub fn splice(series: [Series]) -> PriceIndex fails Problem {
  claim if succeeds { identical(result.series, series) }

  var segments = List<Segment>()
  for number, one in series {
    invariant segments.size == number
    invariant every at, segment in segments { segment.is_from(series, at) }

    if one.months.size != one.levels.size { fail :bad_series(number) }
    start = one.months.min() else fail :bad_series(number)
    levels = levels_by_month(one, number)
    to_first_base = if segments.last() is some(previous) {
      old_level =
        previous.levels.get(start) else fail :no_link(Link { series: number, month: start })
      previous.to_first_base.scaled(old_level, levels[start])
    } else {
      Ratio { numerator: Integer.from_int(1), denominator: Integer.from_int(1) }
    }

    segments.push(Segment { start, levels, to_first_base })
  }

  PriceIndex { series, segments }
}

fn levels_by_month(series: Series, number: Size) -> Map<Month, Level> fails Problem {
  require series.months.size == series.levels.size
  claim if succeeds { has_levels_of(result, series) }

  var levels = Map<Month, Level>()
  for position, month in series.months {
    invariant every at in 0..position { levels.get(series.months[at]) == series.levels[at] }
    invariant every known: Int {
      if levels.has(known) { series.months.has(known) }
    }

    entry = Entry { series: number, position }
    if not is_month(month) { fail :bad_index_month(entry) }
    level = Level.of(series.levels[position]) else fail :bad_index_level(entry)
    if levels.get_or_insert(month, level) != level { fail :conflicting_levels(entry) }
  }

  levels
}

// Returns a month's level on the first series' base.
pub fn PriceIndex.level(self, month: Month) -> Ratio fails Problem {
  claim succeeds == has_month(@series, month)
  claim if succeeds {
    result.is_exactly(level_numerator(@series, month), level_denominator(@series, month))
  }

  // An older series may list a month that this one lacks. But two indexes drift apart after their
  // link, so its figure would only be a guess.
  at = @segments.find_last_where(segment => segment.start <= month) else fail :missing_month(month)
  segment = @segments[at]
  level = segment.levels.get(month) else fail :missing_month(month)
  segment.to_first_base.scaled(level, 1)
}

fn Ratio.scaled(self, times: Level, over: Level) -> Ratio {
  Ratio { numerator: @numerator.mul_int(times), denominator: @denominator.mul_int(over) }
}

pub fn Ratio.over(self, other: Ratio) -> Ratio {
  Ratio {
    numerator: @numerator.mul(other.denominator),
    denominator: @denominator.mul(other.numerator),
  }
}

// Whether `cents` is the whole number nearest to `numerator / denominator`, with halves going up.
pub spec fn is_nearest(cents: Int, numerator: Int, denominator: Int) -> Bool {
  -denominator < 2 * (cents * denominator - numerator) <= denominator
}

// Returns this multiple of an amount, to the nearest cent, or none if that overflows. Half a cent
// is rounded up.
pub fn Ratio.of(self, amount: Amount) -> Amount? {
  claim if result is some(restated) {
    is_nearest(restated.units, amount.units * @numerator.value(), @denominator.value())
  }

  cents = @numerator.mul_int(amount.units).div_rounded(@denominator, :half_up)
    else panic("a denominator is positive")
  Amount(Money.units(try cents.to_int()))
}
