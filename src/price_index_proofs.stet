// Lemmas about the rules for splicing and restating.

part of price_index

spec fn Series.is_good_at(self, at: Int) -> Bool {
  0 <= at < @months.size
    and at < @figures().size
    and is_real_month(@months[at])
    and @allows(@figures()[at])
    and @figures()[at] == @given(@months[at])
}

spec fn Series.is_good(self) -> Bool {
  @is_well_formed() and every at in 0..@months.size { @is_good_at(at) }
}

// Whether a series is well formed, and linked to the one before it without replacing it.
spec fn is_good(series: [Series], number: Int) -> Bool {
  one = series.get(number) else return false
  one.is_good()
    and (number == 0
      or (series[number - 1].lists(one.start()) and not series[number - 1].is_lost_at(one.start())))
}

pub spec fn are_good(series: [Series]) -> Bool {
  every number in 0..series.size { is_good(series, number) }
}

proof fn starts_are_in_order(series: [Series], count: Int) {
  require are_good(series), 0 <= count <= series.size
  claim every newer in 0..count {
    every older in 0..newer { series[older].start() <= series[newer].start() }
  }

  decreases count

  if count > 1 { starts_are_in_order(series, count - 1) }
}

pub proof fn good_series_are_used(series: [Series]) {
  require are_good(series)
  claim are_all_used(series)

  starts_are_in_order(series, series.size)
}

proof fn carries_on(series: Series, from: Int, middle: Int, to: Int) {
  require from <= middle <= to
  claim series.growth(from, to) == series.growth(from, middle) * series.growth(middle, to)
  claim series.scale(from, to) == series.scale(from, middle) * series.scale(middle, to)
  decreases to - middle

  if middle < to { carries_on(series, from, middle, to - 1) }
}

// The links and changes before a month multiply its level and the later ones alike, so they don't
// change their ratio.
pub proof fn links_cancel(restated: Int, cents: Int, series: [Series], from: Int, to: Int) {
  require is_restated(restated, cents, series, from, to), are_good(series)
  require has_month(series, from), has_month(series, to), has_no_gap(series, from, to)
  require is_real_month(from), is_real_month(to), from <= to
  claim follows_own_series(restated, cents, series, from, to)

  at = in_force(series, from)
  last = in_force(series, to)
  own = series[at]
  prove is_good(series, at) and is_good(series, last)
  if last == at or (last == at + 1 and to == series[last].start()) {
    top = own.numerator(to) * own.denominator(from)
    bottom = own.denominator(to) * own.numerator(from)
    new_level = if last == at { 1 } else { series[last].numerator(to) }
    links = older_links(series, at) * newer_links(series, at) * new_level
    prove factor_numerator(series, from, to) == links * top
      and factor_denominator(series, from, to) == links * bottom

    if own.has_changes() {
      prove every month in from..to { in_force(series, month) == at }
      changes_cancel(restated, cents, own, from, to, links)
    } else {
      factor_cancels(restated, cents, links, own.given(to), own.given(from))
    }
  }
}

proof fn changes_cancel(restated: Int, cents: Int, own: Series, from: Int, to: Int, links: Int) {
  require own.is_good(), own.has_changes(), own.has_every_month(from, to)
  require is_real_month(from), is_real_month(to), own.start() <= from <= to
  require is_nearest(
    restated,
    cents * (links * (own.numerator(to) * own.denominator(from))),
    links * (own.denominator(to) * own.numerator(from)),
  )
  claim is_nearest(restated, cents * own.growth(from, to), 10_000.power(months_between(from, to)))

  carries_on(own, own.start(), from, to)
  scale_counts_months(own, from, to)
  earlier = links * own.numerator(from) * own.denominator(from)
  factor_cancels(restated, cents, earlier, own.growth(from, to), own.scale(from, to))
}

proof fn scale_counts_months(series: Series, from: Int, to: Int) {
  require series.is_good(), series.has_every_month(from, to)
  require is_real_month(from), is_real_month(to), from <= to
  claim series.scale(from, to) == 10_000.power(months_between(from, to))
  decreases to - from

  if from < to {
    before = real_month_before(to)
    scale_counts_months(series, from, before)
    carries_on(series, from, before, to - 1)
    skips_months(series, before, to - 1)
  }
}

proof fn skips_months(series: Series, from: Int, to: Int) {
  require every month in from + 1..=to { not series.months.has(month) }
  claim series.scale(from, to) == 1
  decreases to - from

  if from < to { skips_months(series, from, to - 1) }
}

proof fn factor_cancels(restated: Int, cents: Int, factor: Int, top: Int, bottom: Int) {
  require bottom > 0, is_nearest(restated, cents * (factor * top), factor * bottom)
  claim is_nearest(restated, cents * top, bottom)
}

// An amount that overflows by a month's factor overflows by the rule.
pub proof fn restated_is_too_large(
  factor: Ratio,
  cents: Int,
  series: [Series],
  from: Int,
  to: Int,
) {
  require is_factor(factor, series, from, to)
  claim if 2 * cents * factor.numerator.value()
      >= (2 * Int.max_value() + 1) * factor.denominator.value() {
    restated_cents(cents, series, from, to) >= 1 << 63
  }
}
