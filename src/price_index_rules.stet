// What splicing and restating mean, in exact numbers, for claims to use. None of this is built.

part of price_index

spec fn Series.has_changes(self) -> Bool { @changes.size > 0 }

spec fn Series.figures(self) -> [Int] {
  if @has_changes() { @changes } else { @levels }
}

spec fn Series.is_well_formed(self) -> Bool {
  0 < @months.size == @figures().size and (@levels.size == 0 or @changes.size == 0)
}

spec fn Series.start(self) -> Int {
  earliest = @months.min() else 0
  if @has_changes() { real_month_before(earliest) } else { earliest }
}

spec fn Series.lists(self, month: Int) -> Bool {
  @months.has(month) or (@has_changes() and month == @start())
}

// Whether a series that took over in this month would leave this one's other months unused.
spec fn Series.is_lost_at(self, link: Int) -> Bool {
  link == @start() and any month in @months { month != link }
}

// The level or the change that the series gives for a month, or 0 if it gives none.
spec fn Series.given(self, month: Int) -> Int {
  at = @months.find(month) else return 0
  @figures().get(at) else 0
}

// Compounding the changes after month `from`, up to month `to`, gives `growth / scale`.
spec fn Series.growth(self, from: Int, to: Int) -> Int {
  decreases to - from

  if to <= from { return 1 }
  @growth(from, to - 1) * if @months.has(to) { 10_000 + @given(to) } else { 1 }
}

spec fn Series.scale(self, from: Int, to: Int) -> Int {
  claim result > 0
  decreases to - from

  if to <= from { return 1 }
  @scale(from, to - 1) * if @months.has(to) { 10_000 } else { 1 }
}

// On the series' own base, a month that it lists has the level `numerator / denominator`.
spec fn Series.numerator(self, month: Int) -> Int {
  if @has_changes() { @growth(@start(), month) } else { @given(month) }
}

spec fn Series.denominator(self, month: Int) -> Int {
  if @has_changes() { @scale(@start(), month) } else { 1 }
}

// Whether a problem is one of the series' own, and they really have it.
pub spec fn has_problem(series: [Series], problem: Problem) -> Bool {
  match problem {
    :bad_series(number) => series.get(number) is some(one) and not one.is_well_formed()
    :bad_index_month(entry) | :bad_index_level(entry) | :conflicting_levels(entry) =>
      series.get(entry.series) is some(one) and one.has_bad_entry(entry, problem)
    :no_link(link) => 0 < link.series < series.size
      and link.month == series[link.series].start()
      and not series[link.series - 1].lists(link.month)
    :same_start(link) => 0 < link.series < series.size
      and link.month == series[link.series].start()
      and series[link.series - 1].is_lost_at(link.month)
    else => false
  }
}

spec fn Series.has_bad_entry(self, entry: Entry, problem: Problem) -> Bool {
  month = @months.get(entry.position) else return false
  figure = @figures().get(entry.position) else return false
  entry.is_change == @has_changes() and match problem {
    :bad_index_month(_) => not is_real_month(month)
    :bad_index_level(_) => not @allows(figure)
    :conflicting_levels(_) => figure != @given(month)
    else => false
  }
}

spec fn Series.allows(self, figure: Int) -> Bool {
  if @has_changes() { figure > -10_000 } else { figure > 0 }
}

// The last of the series that have begun by this month, or -1 if none has.
spec fn in_force(series: [Series], month: Int) -> Int {
  series.find_last_where(one => one.start() <= month) else -1
}

// Whether the series that's in force in a month lists it.
pub spec fn has_month(series: [Series], month: Int) -> Bool {
  at = in_force(series, month)
  at >= 0 and series[at].lists(month)
}

// Whether each series that lists two months or more is in force in its first.
pub spec fn are_all_used(series: [Series]) -> Bool {
  every number, one in series {
    every month: Int {
      if one.lists(month) and month != one.start() { in_force(series, one.start()) == number }
    }
  }
}

// Whether a series of changes is in force in a month, and has no change for it.
pub spec fn is_gap(series: [Series], month: Int) -> Bool {
  at = in_force(series, month)
  is_real_month(month) and at >= 0 and series[at].has_changes() and not series[at].lists(month)
}

// Whether restating the money of month `from` in month `to` would take a guess about `month`.
pub spec fn would_guess(series: [Series], from: Int, to: Int, month: Int) -> Bool {
  not has_month(series, month)
    and (month == from or month == to or (from < month < to and is_gap(series, month)))
}

pub spec fn has_no_gap(series: [Series], from: Int, to: Int) -> Bool {
  every month in from..to { not is_gap(series, month) }
}

// Each link multiplies the base by the older series' level over the newer one's. Up to series
// `last`, that comes to `older_links / newer_links`.
spec fn older_links(series: [Series], last: Int) -> Int {
  if not 0 < last < series.size { return 1 }
  older_links(series, last - 1) * series[last - 1].numerator(series[last].start())
}

spec fn newer_links(series: [Series], last: Int) -> Int {
  if not 0 < last < series.size { return 1 }
  link = series[last].start()
  newer_links(series, last - 1) * series[last - 1].denominator(link) * series[last].numerator(link)
}

// A month's spliced level is exactly `level_numerator / level_denominator`.
pub spec fn level_numerator(series: [Series], month: Int) -> Int {
  at = in_force(series, month)
  if at < 0 { 0 } else { older_links(series, at) * series[at].numerator(month) }
}

pub spec fn level_denominator(series: [Series], month: Int) -> Int {
  at = in_force(series, month)
  if at < 0 { 1 } else { newer_links(series, at) * series[at].denominator(month) }
}

// Money of month `from` is worth `factor_numerator / factor_denominator` times as much in month
// `to`, which is the spliced level of `to` over that of `from`.
spec fn factor_numerator(series: [Series], from: Int, to: Int) -> Int {
  level_numerator(series, to) * level_denominator(series, from)
}

spec fn factor_denominator(series: [Series], from: Int, to: Int) -> Int {
  level_denominator(series, to) * level_numerator(series, from)
}

pub spec fn is_factor(factor: Ratio, series: [Series], from: Int, to: Int) -> Bool {
  factor.is_exactly(factor_numerator(series, from, to), factor_denominator(series, from, to))
}

// Whether `restated` is what `cents` of month `from` are worth in month `to`, to the nearest cent.
pub spec fn is_restated(restated: Int, cents: Int, series: [Series], from: Int, to: Int) -> Bool {
  is_nearest(
    restated,
    cents * factor_numerator(series, from, to),
    factor_denominator(series, from, to),
  )
}

// Whether `restated` is what the series in force in month `from` says by itself, if `to` is one of
// its own months or the link where the next takes over. That's the ratio of its two levels, or one
// change for every calendar month after `from` up to `to`.
pub spec fn follows_own_series(
  restated: Int,
  cents: Int,
  series: [Series],
  from: Int,
  to: Int,
) -> Bool {
  opaque
  at = in_force(series, from)
  own = series.get(at) else return false
  last = in_force(series, to)
  is_covered = last == at or (last == at + 1 and to == series[last].start())
  not is_covered
    or if own.has_changes() {
      own.has_every_month(from, to)
        and is_nearest(
          restated,
          cents * own.growth(from, to),
          10_000.power(months_between(from, to)),
        )
    } else {
      is_nearest(restated, cents * own.given(to), own.given(from))
    }
}

spec fn Series.has_every_month(self, from: Int, to: Int) -> Bool {
  every month in from + 1..=to {
    if is_real_month(month) { @months.has(month) }
  }
}

// The links and changes before a month multiply its level and the later ones alike, so they don't
// change their ratio.
pub proof fn links_cancel(restated: Int, cents: Int, series: [Series], from: Int, to: Int) {
  require is_restated(restated, cents, series, from, to), are_good(series)
  require has_month(series, from), has_month(series, to), has_no_gap(series, from, to)
  require is_real_month(from), is_real_month(to), from <= to
  claim follows_own_series(restated, cents, series, from, to)

  at = in_force(series, from)
  last = in_force(series, to)
  own = series[at]
  prove is_good(series, at) and is_good(series, last)
  if last == at or (last == at + 1 and to == series[last].start()) {
    top = own.numerator(to) * own.denominator(from)
    bottom = own.denominator(to) * own.numerator(from)
    new_level = if last == at { 1 } else { series[last].numerator(to) }
    links = older_links(series, at) * newer_links(series, at) * new_level
    prove factor_numerator(series, from, to) == links * top
      and factor_denominator(series, from, to) == links * bottom

    if own.has_changes() {
      prove every month in from..to { in_force(series, month) == at }
      changes_cancel(restated, cents, own, from, to, links)
    } else {
      factor_cancels(restated, cents, links, own.given(to), own.given(from))
    }
  }
}

proof fn changes_cancel(restated: Int, cents: Int, own: Series, from: Int, to: Int, links: Int) {
  require own.is_good(), own.has_changes(), own.has_every_month(from, to)
  require is_real_month(from), is_real_month(to), own.start() <= from <= to
  require is_nearest(
    restated,
    cents * (links * (own.numerator(to) * own.denominator(from))),
    links * (own.denominator(to) * own.numerator(from)),
  )
  claim is_nearest(restated, cents * own.growth(from, to), 10_000.power(months_between(from, to)))

  carries_on(own, own.start(), from, to)
  scale_counts_months(own, from, to)
  earlier = links * own.numerator(from) * own.denominator(from)
  factor_cancels(restated, cents, earlier, own.growth(from, to), own.scale(from, to))
}

proof fn scale_counts_months(series: Series, from: Int, to: Int) {
  require series.is_good(), series.has_every_month(from, to)
  require is_real_month(from), is_real_month(to), from <= to
  claim series.scale(from, to) == 10_000.power(months_between(from, to))
  decreases to - from

  if from < to {
    before = real_month_before(to)
    scale_counts_months(series, from, before)
    carries_on(series, from, before, to - 1)
    skips_months(series, before, to - 1)
  }
}

proof fn skips_months(series: Series, from: Int, to: Int) {
  require every month in from + 1..=to { not series.months.has(month) }
  claim series.scale(from, to) == 1
  decreases to - from

  if from < to { skips_months(series, from, to - 1) }
}

proof fn factor_cancels(restated: Int, cents: Int, factor: Int, top: Int, bottom: Int) {
  require bottom > 0, is_nearest(restated, cents * (factor * top), factor * bottom)
  claim is_nearest(restated, cents * top, bottom)
}

// The one number of which `is_restated` is true, however large it is.
pub spec fn restated_cents(cents: Int, series: [Series], from: Int, to: Int) -> Int {
  nearest(cents * factor_numerator(series, from, to), factor_denominator(series, from, to))
}

// An amount that overflows by a month's factor overflows by the rule.
pub proof fn restated_is_too_large(
  factor: Ratio,
  cents: Int,
  series: [Series],
  from: Int,
  to: Int,
) {
  require is_factor(factor, series, from, to)
  claim if 2 * cents * factor.numerator.value()
      >= (2 * Int.max_value() + 1) * factor.denominator.value() {
    restated_cents(cents, series, from, to) >= 1 << 63
  }
}

pub spec fn Ratio.is_exactly(self, numerator: Int, denominator: Int) -> Bool {
  @numerator.value() == numerator and @denominator.value() == denominator
}

spec fn has_figures_of(figures: Map<Month, Int>, series: Series) -> Bool {
  every month: Int {
    figures.has(month) == series.months.has(month)
      and (figures.get(month) else 0) == series.given(month)
  }
}

// Whether the changes take the level `before`, of month `from`, to the level `after`, of month
// `to`.
spec fn Series.carries(self, before: Ratio, from: Int, to: Int, after: Ratio) -> Bool {
  after.is_exactly(
    before.numerator.value() * @growth(from, to),
    before.denominator.value() * @scale(from, to),
  )
}

proof fn carries_on(series: Series, from: Int, middle: Int, to: Int) {
  require from <= middle <= to
  claim series.growth(from, to) == series.growth(from, middle) * series.growth(middle, to)
  claim series.scale(from, to) == series.scale(from, middle) * series.scale(middle, to)
  decreases to - middle

  if middle < to { carries_on(series, from, middle, to - 1) }
}

spec fn Series.has_decades(self, first: Ratio, decades: [Ratio]) -> Bool {
  decades.size > 0
    and (every month in @months { month < @start() + decades.size * decade })
    and every at, level in decades { @carries(first, @start(), @start() + at * decade, level) }
}

spec fn Segment.is_from(self, series: [Series], number: Int) -> Bool {
  0 <= number < series.size
    and identical(@figures.series, series[number])
    and @to_first_base.is_exactly(older_links(series, number), newer_links(series, number))
}

spec fn Series.is_good_at(self, at: Int) -> Bool {
  0 <= at < @months.size
    and at < @figures().size
    and is_real_month(@months[at])
    and @allows(@figures()[at])
    and @figures()[at] == @given(@months[at])
}

spec fn Series.is_good(self) -> Bool {
  @is_well_formed() and every at in 0..@months.size { @is_good_at(at) }
}

// Whether a series is well formed, and linked to the one before it without replacing it.
spec fn is_good(series: [Series], number: Int) -> Bool {
  one = series.get(number) else return false
  one.is_good()
    and (number == 0
      or (series[number - 1].lists(one.start()) and not series[number - 1].is_lost_at(one.start())))
}

pub spec fn are_good(series: [Series]) -> Bool {
  every number in 0..series.size { is_good(series, number) }
}

proof fn starts_are_in_order(series: [Series], count: Int) {
  require are_good(series), 0 <= count <= series.size
  claim every newer in 0..count {
    every older in 0..newer { series[older].start() <= series[newer].start() }
  }

  decreases count

  if count > 1 { starts_are_in_order(series, count - 1) }
}

pub proof fn good_series_are_used(series: [Series]) {
  require are_good(series)
  claim are_all_used(series)

  starts_are_in_order(series, series.size)
}
