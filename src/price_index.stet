// Splices price index series that have different base months into one index.
//
// The series come oldest first. Each takes over at its own first month, its link, which the series
// before it has to list too. The two levels for that month give the ratio between their bases.

part price_index_rules

import big { Integer }
import ./calendar { Month, is_month, is_real_month }
import ./movements { Amount, Money }
import ./problem { Entry, Link, Problem }

// A price index on one base. The months may be in any order. Only the ratios between levels matter,
// so drop the decimal point, keeping the same number of places throughout the series.
pub data Series { months: [Month], levels: [Int] }

// An exact, positive fraction. It has no size limit, since every link makes it longer.
pub type Ratio { pub readonly numerator: Integer, pub readonly denominator: Integer }
  claim @numerator.value() > 0 and @denominator.value() > 0

type Level = Int where it > 0

// A series that has been checked. `to_first_base` converts its levels to the first series' base.
type Segment { start: Month, levels: Map<Month, Level>, to_first_base: Ratio }

pub type PriceIndex { pub readonly series: [Series], segments: List<Segment> }
  claim @segments.size == @series.size
  claim every number, segment in @segments { segment.is_from(@series, number) }

pub fn splice(series: [Series]) -> PriceIndex fails Problem {
  claim if succeeds { identical(result.series, series) and are_good(series) }
  claim if fails problem { has_problem(series, problem) }
  claim if succeeds {
    every problem: Problem { not has_problem(series, problem) }
  }

  claim never fails :missing_month(_)

  var segments = List<Segment>()
  for number, one in series {
    invariant segments.size == number
    invariant every at, segment in segments { segment.is_from(series, at) }
    invariant every done in 0..number { is_good(series, done) }

    if one.months.size != one.levels.size { fail :bad_series(number) }
    start = one.months.min() else fail :bad_series(number)
    levels = levels_by_month(one, number)
    to_first_base = if segments.last() is some(previous) {
      old_level =
        previous.levels.get(start) else fail :no_link(Link { series: number, month: start })
      previous.to_first_base.scaled(old_level, levels[start])
    } else {
      Ratio { numerator: Integer.from_int(1), denominator: Integer.from_int(1) }
    }

    segments.push(Segment { start, levels, to_first_base })
  }

  PriceIndex { series, segments }
}

fn levels_by_month(series: Series, number: Size) -> Map<Month, Level> fails Problem {
  require series.months.size == series.levels.size
  claim if succeeds { has_levels_of(result, series) }
  claim if succeeds {
    every at in 0..series.months.size { series.is_good_at(at) }
  }

  claim if fails problem {
    problem is :bad_index_month(entry) | :bad_index_level(entry) | :conflicting_levels(entry)
      and entry.series == number
      and series.has_bad_entry(entry.position, problem)
  }

  var levels = Map<Month, Level>()
  for position, month in series.months {
    invariant every at in 0..position { levels.get(series.months[at]) == series.levels[at] }
    invariant every known: Int {
      if levels.has(known) { series.months[..position].has(known) }
    }

    entry = Entry { series: number, position }
    if not is_month(month) { fail :bad_index_month(entry) }
    level = Level.of(series.levels[position]) else fail :bad_index_level(entry)
    if levels.get_or_insert(month, level) != level { fail :conflicting_levels(entry) }
  }

  levels
}

// Returns a month's level on the first series' base.
pub fn PriceIndex.level(self, month: Month) -> Ratio fails Problem {
  claim succeeds == has_month(@series, month)
  claim if succeeds {
    result.is_exactly(level_numerator(@series, month), level_denominator(@series, month))
  }

  // An older series may list a month that this one lacks. But two indexes drift apart after their
  // link, so its figure would only be a guess.
  at = @segments.find_last_where(segment => segment.start <= month) else fail :missing_month(month)
  segment = @segments[at]
  level = segment.levels.get(month) else fail :missing_month(month)
  segment.to_first_base.scaled(level, 1)
}

fn Ratio.scaled(self, times: Level, over: Level) -> Ratio {
  Ratio { numerator: @numerator.mul_int(times), denominator: @denominator.mul_int(over) }
}

pub fn Ratio.over(self, other: Ratio) -> Ratio {
  Ratio {
    numerator: @numerator.mul(other.denominator),
    denominator: @denominator.mul(other.numerator),
  }
}

// Returns this multiple of an amount, to the nearest cent, or none if that overflows. Half a cent
// is rounded up.
pub fn Ratio.of(self, amount: Amount) -> Amount? {
  claim (result is none)
    == (2 * amount.units * @numerator.value() >= (2 * Int.max_value() + 1) * @denominator.value())
  claim if result is some(restated) {
    is_nearest(restated.units, amount.units * @numerator.value(), @denominator.value())
  }

  cents = @numerator.mul_int(amount.units).div_rounded(@denominator, :half_up)
    else panic("a denominator is positive")
  Amount(Money.units(try cents.to_int()))
}
