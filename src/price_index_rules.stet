// What splicing and restating mean, in exact numbers, for claims to use. None of this is built.

part of price_index

spec fn Series.start(self) -> Int { @months.min() else 0 }

// The level that the series lists for a month, or 0 if it lists none.
spec fn Series.listed(self, month: Int) -> Int {
  at = @months.find(month) else return 0
  @levels.get(at) else 0
}

// Whether a problem is one of the series' own, and they really have it.
pub spec fn has_problem(series: [Series], problem: Problem) -> Bool {
  match problem {
    :bad_series(number) => series.get(number) is some(one)
      and (one.months.size == 0 or one.months.size != one.levels.size)
    :bad_index_month(entry) | :bad_index_level(entry) | :conflicting_levels(entry) =>
      series.get(entry.series) is some(one) and one.has_bad_entry(entry.position, problem)
    :no_link(link) => 0 < link.series < series.size
      and link.month == series[link.series].start()
      and not series[link.series - 1].months.has(link.month)
    else => false
  }
}

spec fn Series.has_bad_entry(self, at: Int, problem: Problem) -> Bool {
  month = @months.get(at) else return false
  level = @levels.get(at) else return false
  match problem {
    :bad_index_month(_) => not is_real_month(month)
    :bad_index_level(_) => level <= 0
    :conflicting_levels(_) => level != @listed(month)
    else => false
  }
}

// The last of the series that have begun by this month, or -1 if none has.
spec fn in_force(series: [Series], month: Int) -> Int {
  series.find_last_where(one => one.start() <= month) else -1
}

// Whether the series that's in force in a month lists it.
pub spec fn has_month(series: [Series], month: Int) -> Bool {
  at = in_force(series, month)
  at >= 0 and series[at].months.has(month)
}

// The product of the levels at each link up to series `last`, on the older side of the link.
spec fn older_links(series: [Series], last: Int) -> Int {
  if not 0 < last < series.size { return 1 }
  older_links(series, last - 1) * series[last - 1].listed(series[last].start())
}

// The same, on the newer side.
spec fn newer_links(series: [Series], last: Int) -> Int {
  if not 0 < last < series.size { return 1 }
  newer_links(series, last - 1) * series[last].listed(series[last].start())
}

// A month's spliced level is exactly `level_numerator / level_denominator`.
pub spec fn level_numerator(series: [Series], month: Int) -> Int {
  at = in_force(series, month)
  if at < 0 { 0 } else { older_links(series, at) * series[at].listed(month) }
}

pub spec fn level_denominator(series: [Series], month: Int) -> Int {
  newer_links(series, in_force(series, month))
}

// Money of month `from` is worth `factor_numerator / factor_denominator` times as much in month
// `to`, which is the spliced level of `to` over that of `from`.
spec fn factor_numerator(series: [Series], from: Int, to: Int) -> Int {
  level_numerator(series, to) * level_denominator(series, from)
}

spec fn factor_denominator(series: [Series], from: Int, to: Int) -> Int {
  level_denominator(series, to) * level_numerator(series, from)
}

pub spec fn is_factor(factor: Ratio, series: [Series], from: Int, to: Int) -> Bool {
  factor.is_exactly(factor_numerator(series, from, to), factor_denominator(series, from, to))
}

// Whether `restated` is what `cents` of month `from` are worth in month `to`, to the nearest cent.
pub spec fn is_restated(restated: Int, cents: Int, series: [Series], from: Int, to: Int) -> Bool {
  is_nearest(
    restated,
    cents * factor_numerator(series, from, to),
    factor_denominator(series, from, to),
  )
}

// Whether `restated` is what the series in force in month `from` says by itself, if `to` is one of
// its own months or the link where the next takes over.
pub spec fn follows_own_series(
  restated: Int,
  cents: Int,
  series: [Series],
  from: Int,
  to: Int,
) -> Bool {
  opaque
  at = in_force(series, from)
  own = series.get(at) else return false
  last = in_force(series, to)
  is_covered = last == at or (last == at + 1 and to == series[last].start())
  not is_covered or is_nearest(restated, cents * own.listed(to), own.listed(from))
}

// The links before a series multiply both of its levels alike, so they don't change their ratio.
pub proof fn links_cancel(restated: Int, cents: Int, series: [Series], from: Int, to: Int) {
  require is_restated(restated, cents, series, from, to), has_month(series, from)
  require are_good(series)
  claim follows_own_series(restated, cents, series, from, to)

  at = in_force(series, from)
  last = in_force(series, to)
  own = series[at]
  prove is_good(series, at)
  if last == at or (last == at + 1 and to == series[last].start()) {
    links = older_links(series, at) * newer_links(series, last)
    prove factor_numerator(series, from, to) == links * own.listed(to)
    prove factor_denominator(series, from, to) == links * own.listed(from)
    factor_cancels(restated, cents, links, own.listed(to), own.listed(from))
  }
}

proof fn factor_cancels(restated: Int, cents: Int, factor: Int, top: Int, bottom: Int) {
  require bottom > 0, is_nearest(restated, cents * (factor * top), factor * bottom)
  claim is_nearest(restated, cents * top, bottom)
}

// The one number of which `is_restated` is true, however large it is.
pub spec fn restated_cents(cents: Int, series: [Series], from: Int, to: Int) -> Int {
  nearest(cents * factor_numerator(series, from, to), factor_denominator(series, from, to))
}

// An amount that overflows by a month's factor overflows by the rule.
pub proof fn restated_is_too_large(
  factor: Ratio,
  cents: Int,
  series: [Series],
  from: Int,
  to: Int,
) {
  require is_factor(factor, series, from, to)
  claim if 2 * cents * factor.numerator.value()
      >= (2 * Int.max_value() + 1) * factor.denominator.value() {
    restated_cents(cents, series, from, to) >= 1 << 63
  }
}

// The one number of which `is_nearest` is true.
pub spec fn nearest(numerator: Int, denominator: Int) -> Int {
  claim if denominator > 0 { is_nearest(result, numerator, denominator) }
  claim every cents: Int {
    if is_nearest(cents, numerator, denominator) { cents == result }
  }

  claim if denominator > 0 and 2 * numerator >= (2 * Int.max_value() + 1) * denominator {
    result >= 1 << 63
  }

  if denominator <= 0 { 0 } else { (2 * numerator + denominator).floor_div(2 * denominator) }
}

// Whether `cents` is the whole number nearest to `numerator / denominator`, with halves going up.
pub spec fn is_nearest(cents: Int, numerator: Int, denominator: Int) -> Bool {
  -denominator < 2 * (cents * denominator - numerator) <= denominator
}

pub spec fn Ratio.is_exactly(self, numerator: Int, denominator: Int) -> Bool {
  @numerator.value() == numerator and @denominator.value() == denominator
}

spec fn has_levels_of(levels: Map<Month, Int>, series: Series) -> Bool {
  every month: Int {
    levels.has(month) == series.months.has(month)
      and (levels.get(month) else 0) == series.listed(month)
  }
}

spec fn Segment.is_from(self, series: [Series], number: Int) -> Bool {
  0 <= number < series.size
    and @start == series[number].start()
    and has_levels_of(@figures, series[number])
    and @to_first_base.is_exactly(older_links(series, number), newer_links(series, number))
}

spec fn Series.is_good_at(self, at: Int) -> Bool {
  0 <= at < @months.size
    and at < @levels.size
    and is_real_month(@months[at])
    and @levels[at] > 0
    and @levels[at] == @listed(@months[at])
}

// Whether a series is well formed, and linked to the one before it.
spec fn is_good(series: [Series], number: Int) -> Bool {
  one = series.get(number) else return false
  0 < one.months.size == one.levels.size
    and (number == 0 or series[number - 1].months.has(one.start()))
    and every at in 0..one.months.size { one.is_good_at(at) }
}

pub spec fn are_good(series: [Series]) -> Bool {
  every number in 0..series.size { is_good(series, number) }
}
