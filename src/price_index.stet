// Splices price index series that have different base months into one index.
//
// The series come oldest first. Each takes over at its own first month, its link, which the series
// before it has to list too. The two levels for that month give the ratio between their bases.
// The link has to come after that series' own first month, unless it lists no other.

part price_index_rules, price_index_storage, price_index_proofs

import big { Integer }
import ./calendar {
  Month, is_month, is_real_month, month_before, months_between, real_month_before,
}
import ./movements { Amount, Money }
import ./problem { Entry, Link, Problem }
import ./rounding { is_nearest, nearest }

// A price index on one base, which gives either a level or a change for each of its months. The
// months may be in any order.
pub data Series {
  months: [Month],
  // Only the ratios between levels matter, so drop the decimal point, keeping the same number of
  // places throughout the series.
  levels: [Int] = [],
  // In hundredths of a percent, from the calendar month before. So the series begins a month before
  // its earliest change.
  changes: [Int] = [],
}

// 100%, in the units of a change.
const whole = 10_000

// An exact, positive fraction. It has no size limit, since every link and change makes it longer.
pub type Ratio { pub readonly numerator: Integer, pub readonly denominator: Integer }
  claim @numerator.value() > 0 and @denominator.value() > 0

type Level = Int where it > 0

// What a series gives for each month, which has to be above `too_low`.
table Kind | too_low: Int {
  levels   | 0
  changes  | -whole
}

// A series that has been checked, and is still on its own base.
type Figures {
  series: ProofOnly<Series>,
  kind: Kind,
  by_month: Map<Month, Int>,
  start: Month,
  start_level: Level,
}
  claim @series.is_good() and has_figures_of(@by_month, @series)
  claim (@kind is :changes) == @series.has_changes()
  claim @start == @series.start() and @start_level == @series.numerator(@start)

// A series that has been put on the first series' base.
type Segment = levels(Levels) | changes(Changes)

type Levels { figures: Figures, to_first_base: Ratio }
  claim @figures.kind is :levels

// `decades` has the level at the start, and at every decade after it. Keeping every month's could
// take gigabytes, and compounding each from the start would be slow.
type Changes { figures: Figures, decades: List<Ratio> }
  claim @figures.kind is :changes and @figures.series.has_decades(@decades)

// Adding this to a month gives the same month ten years later.
const decade = 10_00

pub type PriceIndex { pub readonly series: [Series], segments: List<Segment> }
  claim @segments.size == @series.size and are_good(@series)
  claim every number, segment in @segments { segment.is_from(@series, number) }

pub fn splice(series: [Series]) -> PriceIndex fails Problem {
  claim if succeeds { identical(result.series, series) and are_good(series) }
  claim if fails problem { has_problem(series, problem) }
  claim if succeeds {
    every problem: Problem { not has_problem(series, problem) }
  }

  claim never fails :missing_month(_)

  var segments = List<Segment>()
  for number, one in series {
    invariant segments.size == number
    invariant every at, segment in segments { segment.is_from(series, at) }
    invariant every done in 0..number { is_good(series, done) }

    figures = one.checked(number)
    to_first_base = if segments.last() is some(previous) {
      previous.link(figures, number)
    } else {
      Ratio { numerator: Integer.from_int(1), denominator: Integer.from_int(1) }
    }

    // This step keeps the proof of the loop's invariant steady.
    prove to_first_base.is_exactly(older_links(series, number), newer_links(series, number))

    segments.push(Segment(figures, to_first_base))
  }

  PriceIndex { series, segments }
}

// Returns a series' figures, or fails if something is wrong with the series by itself.
fn Series.checked(self, number: Size) -> Figures fails Problem {
  claim if succeeds { identical(result.series, self) }
  claim if fails problem {
    match problem {
      :bad_series(named) => named == number and not @is_well_formed()
      :bad_index_month(entry) | :bad_index_level(entry) | :conflicting_levels(entry) =>
        entry.series == number and @has_bad_entry(entry, problem)
      else => false
    }
  }

  (kind, given) = match (@levels.is_empty(), @changes.is_empty()) {
    (false, true) => (Kind.levels, @levels)
    (true, false) => (Kind.changes, @changes)
    else => fail :bad_series(number)
  }

  if @months.size != given.size { fail :bad_series(number) }

  var by_month = Map<Month, Int>()
  for position, month in @months {
    invariant every at in 0..position { by_month.get(@months[at]) == given[at] }
    invariant every known: Int {
      if by_month.has(known) { @months[..position].has(known) }
    }

    entry = Entry { series: number, position, is_change: kind is :changes }
    if not is_month(month) { fail :bad_index_month(entry) }
    figure = given[position]
    if figure <= kind.too_low { fail :bad_index_level(entry) }
    if by_month.get_or_insert(month, figure) != figure { fail :conflicting_levels(entry) }
  }

  earliest = @months.min() else panic("there's a month for each figure")
  (start, start_level) = match kind {
    :levels => (earliest, by_month[earliest])
    :changes => (month_before(earliest), 1)
  }

  Figures { series: proof_only(self), kind, by_month, start, start_level }
}

// Links series `number` to this segment, which is the one before it. Returns the ratio that
// converts its levels to the first series' base.
fn Segment.link(self, next: Figures, number: Size) -> Ratio fails Problem {
  spec series = @figures().series
  claim if succeeds {
    series.lists(next.start)
      and not series.is_lost_at(next.start)
      and result.is_exactly(
        @base().numerator.value() * series.numerator(next.start),
        @base().denominator.value() * series.denominator(next.start) * next.start_level,
      )
  }

  claim if fails problem {
    spec link = Link { series: number, month: next.start }
    (problem == :same_start(link) and series.is_lost_at(next.start))
      or (problem == :no_link(link) and not series.lists(next.start))
  }

  link = Link { series: number, month: next.start }
  own = @figures()
  if next.start == own.start and own.by_month.any((month, _) => month != own.start) {
    fail :same_start(link)
  }

  level = @level(next.start) else fail :no_link(link)
  level.scaled(1, next.start_level)
}

fn Segment.new(take figures: Figures, take to_first_base: Ratio) -> Segment {
  claim identical(result.figures(), old figures) and identical(result.base(), old to_first_base)

  match figures.kind {
    :levels => :levels(Levels { figures, to_first_base })
    // Its own base has a level of 1 at its start, so there the ratio is the level.
    :changes => :changes(Changes(figures, to_first_base))
  }
}

fn Segment.figures(self) -> read Figures {
  match self {
    :levels(levels) => levels.figures
    :changes(changes) => changes.figures
  }
}

// Returns a month's level on the first series' base, if this series lists it.
fn Segment.level(self, month: Month) -> Ratio? {
  spec series = @figures().series
  claim (result is not none) == series.lists(month)
  claim if result is some(level) {
    level.is_exactly(
      @base().numerator.value() * series.numerator(month),
      @base().denominator.value() * series.denominator(month),
    )
  }

  match self {
    :levels(levels) => levels.level(month)
    :changes(changes) => changes.level(month)
  }
}

fn Levels.level(self, month: Month) -> Ratio? {
  @to_first_base.scaled(try @figures.by_month.get(month), 1)
}

fn Changes.new(take figures: Figures, take first_level: Ratio) -> Changes {
  proved require figures.kind is :changes
  claim identical(result.figures, old figures) and identical(result.decades[0], old first_level)

  start = figures.start
  last = figures.by_month.keys().max() else start
  var decades: List<Ratio> = [first_level]
  for done in 0..(last - start) / decade {
    invariant decades.size == done + 1 and identical(decades[0], old first_level)
    invariant every at, level in decades {
      figures.series.carries(decades[0], start, start + at * decade, level)
    }

    from = start + done * decade
    proof carries_on(figures.series, start, from, from + decade)
    decades.push(figures.carried(decades[done], from, from + decade))
  }

  Changes { figures, decades }
}

fn Changes.has(self, month: Month) -> Bool {
  month == @figures.start or @figures.by_month.has(month)
}

fn Changes.level(self, month: Month) -> Ratio? {
  claim (result is not none) == @figures.series.lists(month)
  claim if result is some(level) {
    @figures.series.carries(@decades[0], @figures.start, month, level)
  }

  if not @has(month) { return none }

  done = (month - @figures.start) / decade
  from = @figures.start + done * decade
  proof carries_on(@figures.series, @figures.start, from, month)
  @figures.carried(@decades[done], from, month)
}

// Carries the level of month `from` through the changes up to month `to`.
fn Figures.carried(self, take level: Ratio, from: Month, to: Month) -> Ratio {
  proved require @kind is :changes and from <= to
  claim @series.carries(old level, from, to, result)

  // This counts through YYYYMM numbers, as the rule does. Most of them, such as 202413, aren't
  // months, and so have no change.
  for number in from..to {
    invariant @series.carries(old level, from, number, level)

    if @by_month.get(number + 1) is some(change) { level = level.changed_by(change) }
  }

  level
}

// Returns a month's level on the first series' base. Two levels can only be compared if `first_gap`
// finds none between them.
pub fn PriceIndex.level(self, month: Month) -> Ratio fails Problem {
  claim succeeds == has_month(@series, month)
  claim if succeeds {
    result.is_exactly(level_numerator(@series, month), level_denominator(@series, month))
  }

  // An older series may list a month that this one lacks. But two indexes drift apart after their
  // link, so its figure would only be a guess.
  at = @segments.find_last_where(segment => segment.figures().start <= month)
    else fail :missing_month(month)
  prove at == in_force(@series, month) and @segments[at].is_from(@series, at)
  @segments[at].level(month) else fail :missing_month(month)
}

// Returns the first month in `from..to` for which a series of changes is in force, but has no
// change. Money can't be carried across that month, since its change would have to be guessed.
pub fn PriceIndex.first_gap(self, from: Month, to: Month) -> Month? {
  claim if result is some(gap) {
    from <= gap < to and is_gap(@series, gap) and has_no_gap(@series, from, gap)
  } else {
    has_no_gap(@series, from, to)
  }

  proof starts_are_in_order(@series, @series.size)
  for at, segment in @segments {
    invariant every month in from..to {
      if in_force(@series, month) < at { not is_gap(@series, month) }
    }

    :changes(changes) = segment else continue
    first = max(changes.figures.start, from)
    end = if @segments.get(at + 1) is some(next) { min(next.figures().start, to) } else { to }

    // This counts through YYYYMM numbers, most of which aren't months, and so aren't gaps.
    for number in first..end {
      invariant every done in first..number { not is_gap(@series, done) }

      if is_month(number) and not changes.has(number) { return number }
    }
  }

  none
}

fn Ratio.scaled(self, times: Level, over: Level) -> Ratio {
  Ratio { numerator: @numerator.mul_int(times), denominator: @denominator.mul_int(over) }
}

fn Ratio.changed_by(self, change: Int) -> Ratio {
  proved require change > -whole

  // The sum may not fit in an Int.
  growth = Integer.from_int(change).add_int(whole)
  Ratio { numerator: @numerator.mul(growth), denominator: @denominator.mul_int(whole) }
}

pub fn Ratio.over(self, other: Ratio) -> Ratio {
  Ratio {
    numerator: @numerator.mul(other.denominator),
    denominator: @denominator.mul(other.numerator),
  }
}

// Returns this multiple of an amount, to the nearest cent, or none if that overflows. Half a cent
// is rounded up.
pub fn Ratio.of(self, amount: Amount) -> Amount? {
  claim (result is none)
    == (2 * amount.units * @numerator.value() >= (2 * Int.max_value() + 1) * @denominator.value())
  claim if result is some(restated) {
    is_nearest(restated.units, amount.units * @numerator.value(), @denominator.value())
  }

  cents = @numerator.mul_int(amount.units).div_rounded(@denominator, :half_up)
    else panic("a denominator is positive")
  Amount(Money.units(try cents.to_int()))
}
