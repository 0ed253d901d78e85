// Splices price index series that have different base months into one index.
//
// The series come oldest first. Each takes over at its own first month, its link, which the series
// before it has to list too. The two levels for that month give the ratio between their bases.
// The link has to come after that series' own first month, unless it lists no other.

part price_index_rules, price_index_storage, price_index_proofs

import big { Integer }
import ./calendar {
  Month, is_month, is_real_month, month_before, months_between, real_month_before,
}
import ./movements { Amount, Money }
import ./problem { Entry, Link, Problem }
import ./rounding { is_nearest, nearest }

// A price index on one base, which gives either a level or a change for each of its months. The
// months may be in any order.
pub data Series {
  months: [Month],
  // Only the ratios between levels matter, so drop the decimal point, keeping the same number of
  // places throughout the series.
  levels: [Int] = [],
  // In hundredths of a percent, from the calendar month before. So the series begins a month before
  // its earliest change.
  changes: [Int] = [],
}

// 100%, in the units of a change.
const whole = 10_000

// An exact, positive fraction. It has no size limit, since every link and change makes it longer.
pub type Ratio { pub readonly numerator: Integer, pub readonly denominator: Integer }
  claim @numerator.value() > 0 and @denominator.value() > 0

type Level = Int where it > 0

// Adding this to a month gives the same month ten years later.
const decade = 10_00

// The level or the change that a good series gives for each month.
type Figures { series: ProofOnly<Series>, by_month: Map<Month, Int> }
  claim @series.is_good() and has_figures_of(@by_month, @series)

// A series that has been checked.
type Segment {
  start: Month,
  has_changes: Bool,
  figures: Figures,
  // This converts its levels to the first series' base. A series of changes starts at a level of 1.
  to_first_base: Ratio,
  // For changes, the converted level at the start and at every decade after it. Keeping every
  // month's could take gigabytes, and compounding each from the start would be slow.
  decades: List<Ratio>,
}
  claim @start == @figures.series.start() and @has_changes == @figures.series.has_changes()
  claim if @has_changes { @figures.series.has_decades(@to_first_base, @decades) }

pub type PriceIndex { pub readonly series: [Series], segments: List<Segment> }
  claim @segments.size == @series.size and are_good(@series)
  claim every number, segment in @segments { segment.is_from(@series, number) }

pub fn splice(series: [Series]) -> PriceIndex fails Problem {
  claim if succeeds { identical(result.series, series) and are_good(series) }
  claim if fails problem { has_problem(series, problem) }
  claim if succeeds {
    every problem: Problem { not has_problem(series, problem) }
  }

  claim never fails :missing_month(_)

  var segments = List<Segment>()
  for number, one in series {
    invariant segments.size == number
    invariant every at, segment in segments { segment.is_from(series, at) }
    invariant every done in 0..number { is_good(series, done) }

    has_changes = not one.changes.is_empty()
    if has_changes and not one.levels.is_empty() { fail :bad_series(number) }
    if one.months.size != max(one.levels.size, one.changes.size) { fail :bad_series(number) }
    earliest = one.months.min() else fail :bad_series(number)
    figures = figures_of(one, number)
    start = if has_changes { month_before(earliest) } else { earliest }
    to_first_base = if segments.last() is some(previous) {
      link = Link { series: number, month: start }
      if start == previous.start and series[number - 1].months.any(month => month != start) {
        fail :same_start(link)
      }

      old_level = previous.level(start) else fail :no_link(link)
      if has_changes { old_level } else { old_level.scaled(1, figures.by_month[start]) }
    } else {
      Ratio { numerator: Integer.from_int(1), denominator: Integer.from_int(1) }
    }

    // This step keeps the proof of the loop's invariant steady.
    prove to_first_base.is_exactly(older_links(series, number), newer_links(series, number))

    decades = if has_changes { figures.by_decade(to_first_base, start) } else { [] }
    segments.push(Segment { start, has_changes, figures, to_first_base, decades })
  }

  PriceIndex { series, segments }
}

fn figures_of(series: Series, number: Size) -> Figures fails Problem {
  proved require series.is_well_formed()
  claim if succeeds { identical(result.series, series) }
  claim if fails problem {
    problem is :bad_index_month(entry) | :bad_index_level(entry) | :conflicting_levels(entry)
      and entry.series == number
      and series.has_bad_entry(entry, problem)
  }

  is_change = not series.changes.is_empty()
  given = if is_change { series.changes } else { series.levels }
  too_low = if is_change { -whole } else { 0 }
  var figures = Map<Month, Int>()
  for position, month in series.months {
    invariant every at in 0..position { figures.get(series.months[at]) == given[at] }
    invariant every known: Int {
      if figures.has(known) { series.months[..position].has(known) }
    }

    entry = Entry { series: number, position, is_change }
    if not is_month(month) { fail :bad_index_month(entry) }
    figure = given[position]
    if figure <= too_low { fail :bad_index_level(entry) }
    if figures.get_or_insert(month, figure) != figure { fail :conflicting_levels(entry) }
  }

  Figures { series: proof_only(series), by_month: figures }
}

// Returns the level of month `start`, and of each decade after it that the changes reach.
fn Figures.by_decade(self, first: Ratio, start: Month) -> List<Ratio> {
  proved require @series.has_changes() and start == @series.start()
  claim @series.has_decades(first, result)

  last = @by_month.keys().max() else start
  var decades: List<Ratio> = [first]
  for done in 0..(last - start) / decade {
    invariant decades.size == done + 1
    invariant every at, level in decades {
      @series.carries(first, start, start + at * decade, level)
    }

    from = start + done * decade
    proof carries_on(@series, start, from, from + decade)
    decades.push(@carried(decades[done], from, from + decade))
  }

  decades
}

// Carries the level of month `from` through the changes up to month `to`.
fn Figures.carried(self, take level: Ratio, from: Month, to: Month) -> Ratio {
  proved require @series.has_changes() and from <= to
  claim @series.carries(old level, from, to, result)

  for before in from..to {
    invariant @series.carries(old level, from, before, level)

    if @by_month.get(before + 1) is some(change) { level = level.changed_by(change) }
  }

  level
}

fn Segment.has(self, month: Month) -> Bool { month == @start or @figures.by_month.has(month) }

// Returns a month's level on the first series' base, if this series lists it.
fn Segment.level(self, month: Month) -> Ratio? {
  spec series = @figures.series
  claim (result is not none) == series.lists(month)
  claim if result is some(level) {
    level.is_exactly(
      @to_first_base.numerator.value() * series.numerator(month),
      @to_first_base.denominator.value() * series.denominator(month),
    )
  }

  if not @has_changes {
    return @to_first_base.scaled(try @figures.by_month.get(month), 1)
  }

  if not @has(month) { return none }

  done = (month - @start) / decade
  from = @start + done * decade
  proof carries_on(series, @start, from, month)
  @figures.carried(@decades[done], from, month)
}

// Returns a month's level on the first series' base. Two levels can only be compared if `first_gap`
// finds none between them.
pub fn PriceIndex.level(self, month: Month) -> Ratio fails Problem {
  claim succeeds == has_month(@series, month)
  claim if succeeds {
    result.is_exactly(level_numerator(@series, month), level_denominator(@series, month))
  }

  // An older series may list a month that this one lacks. But two indexes drift apart after their
  // link, so its figure would only be a guess.
  at = @segments.find_last_where(segment => segment.start <= month) else fail :missing_month(month)
  @segments[at].level(month) else fail :missing_month(month)
}

// Returns the first month in `from..to` for which a series of changes is in force, but has no
// change. Money can't be carried across that month, since its change would have to be guessed.
pub fn PriceIndex.first_gap(self, from: Month, to: Month) -> Month? {
  claim if result is some(gap) {
    from <= gap < to and is_gap(@series, gap) and has_no_gap(@series, from, gap)
  } else {
    has_no_gap(@series, from, to)
  }

  proof starts_are_in_order(@series, @series.size)
  for at, segment in @segments {
    invariant every month in from..to {
      if in_force(@series, month) < at { not is_gap(@series, month) }
    }

    if not segment.has_changes { continue }
    end = if @segments.get(at + 1) is some(next) { min(next.start, to) } else { to }
    for month in max(segment.start, from)..end {
      invariant every done in max(segment.start, from)..month { not is_gap(@series, done) }

      if is_month(month) and not segment.has(month) { return month }
    }
  }

  none
}

fn Ratio.scaled(self, times: Level, over: Level) -> Ratio {
  Ratio { numerator: @numerator.mul_int(times), denominator: @denominator.mul_int(over) }
}

fn Ratio.changed_by(self, change: Int) -> Ratio {
  proved require change > -whole

  // The sum may not fit in an Int.
  growth = Integer.from_int(change).add_int(whole)
  Ratio { numerator: @numerator.mul(growth), denominator: @denominator.mul_int(whole) }
}

pub fn Ratio.over(self, other: Ratio) -> Ratio {
  Ratio {
    numerator: @numerator.mul(other.denominator),
    denominator: @denominator.mul(other.numerator),
  }
}

// Returns this multiple of an amount, to the nearest cent, or none if that overflows. Half a cent
// is rounded up.
pub fn Ratio.of(self, amount: Amount) -> Amount? {
  claim (result is none)
    == (2 * amount.units * @numerator.value() >= (2 * Int.max_value() + 1) * @denominator.value())
  claim if result is some(restated) {
    is_nearest(restated.units, amount.units * @numerator.value(), @denominator.value())
  }

  cents = @numerator.mul_int(amount.units).div_rounded(@denominator, :half_up)
    else panic("a denominator is positive")
  Amount(Money.units(try cents.to_int()))
}
