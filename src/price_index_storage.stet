// How the numbers that an index stores stand for the ones in price_index_rules.stet. None of this
// is built.

part of price_index

pub spec fn Ratio.is_exactly(self, numerator: Int, denominator: Int) -> Bool {
  @numerator.value() == numerator and @denominator.value() == denominator
}

pub spec fn is_factor(factor: Ratio, series: [Series], from: Int, to: Int) -> Bool {
  factor.is_exactly(factor_numerator(series, from, to), factor_denominator(series, from, to))
}

spec fn has_figures_of(figures: Map<Month, Int>, series: Series) -> Bool {
  every month: Int {
    figures.has(month) == series.months.has(month)
      and (figures.get(month) else 0) == series.given(month)
  }
}

// Whether the changes take the level `before`, of month `from`, to the level `after`, of month
// `to`.
spec fn Series.carries(self, before: Ratio, from: Int, to: Int, after: Ratio) -> Bool {
  after.is_exactly(
    before.numerator.value() * @growth(from, to),
    before.denominator.value() * @scale(from, to),
  )
}

// Whether the changes take the first of these levels to each of the others, a decade at a time, and
// end within a decade of the last.
spec fn Series.has_decades(self, decades: [Ratio]) -> Bool {
  decades.size > 0
    and (every month in @months { month < @start() + decades.size * decade })
    and every at, level in decades {
      @carries(decades[0], @start(), @start() + at * decade, level)
    }
}

// The ratio that converts a segment's own levels to the first series' base.
spec fn Segment.base(self) -> Ratio {
  match self {
    :levels(levels) => levels.to_first_base
    :changes(changes) => changes.decades[0]
  }
}

spec fn Segment.is_from(self, series: [Series], number: Int) -> Bool {
  0 <= number < series.size
    and identical(@figures().series, series[number])
    and @base().is_exactly(older_links(series, number), newer_links(series, number))
}
