// What splicing and restating mean, in exact numbers, for claims to use. None of this is built.

part of price_index

// **One series, on its own base.**

spec fn Series.has_changes(self) -> Bool { @changes.size > 0 }

// Its levels or its changes, whichever it gives.
spec fn Series.figures(self) -> [Int] {
  if @has_changes() { @changes } else { @levels }
}

// Its first month, which is its link to the series before it.
spec fn Series.start(self) -> Int {
  earliest = @months.min() else 0
  if @has_changes() { real_month_before(earliest) } else { earliest }
}

spec fn Series.lists(self, month: Int) -> Bool {
  @months.has(month) or (@has_changes() and month == @start())
}

// The level or the change that the series gives for a month, or 0 if it gives none.
spec fn Series.given(self, month: Int) -> Int {
  at = @months.find(month) else return 0
  @figures().get(at) else 0
}

// Compounding the changes after month `from`, up to month `to`, gives `growth / scale`. Both count
// through every number in between. Most of those, such as 202413, aren't months, so a good series
// has no change for them, and they count for nothing.
spec fn Series.growth(self, from: Int, to: Int) -> Int {
  decreases to - from

  if to <= from { return 1 }
  @growth(from, to - 1) * if @months.has(to) { 10_000 + @given(to) } else { 1 }
}

spec fn Series.scale(self, from: Int, to: Int) -> Int {
  claim result > 0
  decreases to - from

  if to <= from { return 1 }
  @scale(from, to - 1) * if @months.has(to) { 10_000 } else { 1 }
}

// On the series' own base, a month that it lists has the level `numerator / denominator`.
spec fn Series.numerator(self, month: Int) -> Int {
  if @has_changes() { @growth(@start(), month) } else { @given(month) }
}

spec fn Series.denominator(self, month: Int) -> Int {
  if @has_changes() { @scale(@start(), month) } else { 1 }
}

// **Splicing.**

// The last of the series that have begun by this month, or -1 if none has.
spec fn in_force(series: [Series], month: Int) -> Int {
  series.find_last_where(one => one.start() <= month) else -1
}

// Each link multiplies the base by the older series' level over the newer one's. Up to series
// `last`, that comes to `older_links / newer_links`.
spec fn older_links(series: [Series], last: Int) -> Int {
  if not 0 < last < series.size { return 1 }
  older_links(series, last - 1) * series[last - 1].numerator(series[last].start())
}

spec fn newer_links(series: [Series], last: Int) -> Int {
  if not 0 < last < series.size { return 1 }
  link = series[last].start()
  newer_links(series, last - 1) * series[last - 1].denominator(link) * series[last].numerator(link)
}

// A month's spliced level is exactly `level_numerator / level_denominator`.
pub spec fn level_numerator(series: [Series], month: Int) -> Int {
  at = in_force(series, month)
  if at < 0 { 0 } else { older_links(series, at) * series[at].numerator(month) }
}

pub spec fn level_denominator(series: [Series], month: Int) -> Int {
  at = in_force(series, month)
  if at < 0 { 1 } else { newer_links(series, at) * series[at].denominator(month) }
}

// **Restating.**

// Money of month `from` is worth `factor_numerator / factor_denominator` times as much in month
// `to`, which is the spliced level of `to` over that of `from`.
spec fn factor_numerator(series: [Series], from: Int, to: Int) -> Int {
  level_numerator(series, to) * level_denominator(series, from)
}

spec fn factor_denominator(series: [Series], from: Int, to: Int) -> Int {
  level_denominator(series, to) * level_numerator(series, from)
}

// Whether `restated` is what `cents` of month `from` are worth in month `to`, to the nearest cent.
pub spec fn is_restated(restated: Int, cents: Int, series: [Series], from: Int, to: Int) -> Bool {
  is_nearest(
    restated,
    cents * factor_numerator(series, from, to),
    factor_denominator(series, from, to),
  )
}

// The one number of which `is_restated` is true, however large it is.
pub spec fn restated_cents(cents: Int, series: [Series], from: Int, to: Int) -> Int {
  nearest(cents * factor_numerator(series, from, to), factor_denominator(series, from, to))
}

// **Missing months.**

// Whether the series that's in force in a month lists it.
pub spec fn has_month(series: [Series], month: Int) -> Bool {
  at = in_force(series, month)
  at >= 0 and series[at].lists(month)
}

// Whether a series of changes is in force in a month, and has no change for it.
pub spec fn is_gap(series: [Series], month: Int) -> Bool {
  at = in_force(series, month)
  is_real_month(month) and at >= 0 and series[at].has_changes() and not series[at].lists(month)
}

pub spec fn has_no_gap(series: [Series], from: Int, to: Int) -> Bool {
  every month in from..to { not is_gap(series, month) }
}

// Whether restating the money of month `from` in month `to` would take a guess about `month`.
pub spec fn would_guess(series: [Series], from: Int, to: Int, month: Int) -> Bool {
  not has_month(series, month)
    and (month == from or month == to or (from < month < to and is_gap(series, month)))
}

// **Series that are refused.**

// Whether a problem is one of the series' own, and they really have it.
pub spec fn has_problem(series: [Series], problem: Problem) -> Bool {
  match problem {
    :bad_series(number) => series.get(number) is some(one) and not one.is_well_formed()
    :bad_index_month(entry) | :bad_index_level(entry) | :conflicting_levels(entry) =>
      series.get(entry.series) is some(one) and one.has_bad_entry(entry, problem)
    :no_link(link) => 0 < link.series < series.size
      and link.month == series[link.series].start()
      and not series[link.series - 1].lists(link.month)
    :same_start(link) => 0 < link.series < series.size
      and link.month == series[link.series].start()
      and series[link.series - 1].is_lost_at(link.month)
    else => false
  }
}

spec fn Series.is_well_formed(self) -> Bool {
  0 < @months.size == @figures().size and (@levels.size == 0 or @changes.size == 0)
}

spec fn Series.has_bad_entry(self, entry: Entry, problem: Problem) -> Bool {
  month = @months.get(entry.position) else return false
  figure = @figures().get(entry.position) else return false
  entry.is_change == @has_changes() and match problem {
    :bad_index_month(_) => not is_real_month(month)
    :bad_index_level(_) => not @allows(figure)
    :conflicting_levels(_) => figure != @given(month)
    else => false
  }
}

spec fn Series.allows(self, figure: Int) -> Bool {
  if @has_changes() { figure > -10_000 } else { figure > 0 }
}

// Whether a series that took over in this month would leave this one's other months unused.
spec fn Series.is_lost_at(self, link: Int) -> Bool {
  link == @start() and any month in @months { month != link }
}

// **What a caller would expect of any way of splicing.**

// Whether each series that lists two months or more is in force in its first.
pub spec fn are_all_used(series: [Series]) -> Bool {
  every number, one in series {
    every month: Int {
      if one.lists(month) and month != one.start() { in_force(series, one.start()) == number }
    }
  }
}

// Whether `restated` is what the series in force in month `from` says by itself, if `to` is one of
// its own months or the link where the next takes over. That's the ratio of its two levels, or one
// change for every calendar month after `from` up to `to`.
pub spec fn follows_own_series(
  restated: Int,
  cents: Int,
  series: [Series],
  from: Int,
  to: Int,
) -> Bool {
  opaque
  at = in_force(series, from)
  own = series.get(at) else return false
  last = in_force(series, to)
  is_covered = last == at or (last == at + 1 and to == series[last].start())
  not is_covered
    or if own.has_changes() {
      own.has_every_month(from, to)
        and is_nearest(
          restated,
          cents * own.growth(from, to),
          10_000.power(months_between(from, to)),
        )
    } else {
      is_nearest(restated, cents * own.given(to), own.given(from))
    }
}

spec fn Series.has_every_month(self, from: Int, to: Int) -> Bool {
  every month in from + 1..=to {
    if is_real_month(month) { @months.has(month) }
  }
}
