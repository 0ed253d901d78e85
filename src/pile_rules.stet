// The terms that claims use about piles, and lemmas about them. None of this is built.

part of pile

// Whether the bundles are in order of age, with no purchase in two of them.
spec fn are_stacked(bundles: [Bundle], top: End) -> Bool {
  every upper in 0..bundles.size {
    every lower in 0..upper {
      if top is :oldest {
        bundles[upper].last() < bundles[lower].first()
      } else {
        bundles[lower].last() < bundles[upper].first()
      }
    }
  }
}

pub spec fn Pile.is_of(self, rows: [Movement], top: End) -> Bool {
  identical(@rows, rows) and @top == top
}

// The age on top. An empty pile's is out of the way of any real one.
pub spec fn Pile.edge(self) -> Int {
  opaque

  claim @units > 0 or result == if @top is :oldest { empty_edge } else { -empty_edge }
  claim @units == 0 or -age_limit < result < age_limit

  edge_of(@bundles, @top)
}

spec fn edge_of(bundles: [Bundle], top: End) -> Int {
  if top is :oldest {
    bundles.last()?.first() else empty_edge
  } else {
    bundles.last()?.last() else -empty_edge
  }
}

spec fn Pile.top_units(self) -> Int { @bundles.last()?.units() else 0 }

// How many of the units are older than an age. This says all there is to know about a pile's goods.
pub spec fn Pile.before(self, age: Int) -> Int {
  opaque

  claim 0 <= result <= @units
  claim if @units > 0 and @top is :oldest { (result == 0) == (age <= @edge()) }
  claim if @units > 0 and @top is :newest { (result == @units) == (age > @edge()) }

  @bundles.sum(one => one.before(age))
}

// How many of the units are from one row.
pub spec fn Pile.units_of(self, at: Int) -> Int {
  @before(age_at(@rows, at) + 1) - @before(age_at(@rows, at))
}

// Whether a bundle can go on top, and keep the pile in order.
spec fn Pile.is_clear_of(self, bundle: Bundle) -> Bool {
  if @top is :oldest { bundle.last() < @edge() } else { bundle.first() > @edge() }
}

// Whether two piles have the same goods, however they're bundled.
spec fn Pile.has_goods_of(self, other: Pile) -> Bool {
  @is_of(other.rows, other.top)
    and @units == other.units
    and @edge() == other.edge()
    and every age: i128 { @before(age) == other.before(age) }
}

// Whether this is what's left of the `whole` once a bundle has been taken from its top.
spec fn Pile.has_lost(self, whole: Pile, bundle: Bundle) -> Bool {
  @is_of(whole.rows, whole.top)
    and bundle.is_from(@rows)
    and @units == whole.units - bundle.units()
    and whole.edge() == (if @top is :oldest { bundle.first() } else { bundle.last() })
    and every age: i128 { @before(age) == whole.before(age) - bundle.before(age) }
}

// The units from each row that's older than an age, and 0 for the rest.
pub spec fn Pile.unit_column(self, age: Int) -> [Int] {
  range_list(0, @rows.size).map(at => if age_at(@rows, at) < age { @units_of(at) } else { 0 })
}

pub spec fn Pile.cent_column(self) -> [Int] {
  range_list(0, @rows.size).map(at => worth(@rows[at], @units_of(at)))
}

// A pile's totals are those of what it has from each row.
pub proof fn totals_are_right(pile: Pile, age: Int) {
  claim every at, row in pile.rows { 0 <= pile.units_of(at) <= row.quantity }
  claim pile.unit_column(age).sum() == pile.before(age) and pile.cent_column().sum() == pile.cents
  decreases pile.bundles.size

  if pile.bundles.last() is some(bundle) {
    below = pile.bundles[..pile.bundles.size - 1]
    units = below.sum(one => one.units())
    cents = below.sum(one => one.cents())
    prove units >= 0 and units + bundle.units() == pile.units
    prove cents >= 0 and cents + bundle.cents() == pile.cents
    rest = Pile { ..pile, bundles: below, units, cents }
    totals_are_right(rest, age)
    adds_up(bundle, pile.rows, age)
    prove every at in 0..pile.rows.size {
      pile.units_of(at) == rest.units_of(at) + bundle.units_of(pile.rows, at)
        and (rest.units_of(at) == 0 or bundle.units_of(pile.rows, at) == 0)
    }

    sums.two_sums_add_up(
      rest.unit_column(age),
      bundle.unit_column(pile.rows, age),
      pile.unit_column(age),
    )
    sums.two_sums_add_up(rest.cent_column(), bundle.cent_column(pile.rows), pile.cent_column())
  }
}

// So they can't overflow.
pub proof fn is_bounded(pile: Pile) {
  claim 0 <= pile.units <= total_limit and 0 <= pile.cents <= total_limit

  totals_are_right(pile, age_limit)
  sum_bounds(pile.unit_column(age_limit), units => units, 0, int_limit)
  sum_bounds(pile.cent_column(), cents => cents, 0, int_limit)
}

proof fn bundle_is_bounded(bundle: Bundle, rows: [Movement]) {
  require bundle.is_from(rows), rows.size <= most_rows
  claim 0 < bundle.units() <= total_limit and 0 <= bundle.cents() <= total_limit

  adds_up(bundle, rows, age_limit)
  sum_bounds(bundle.unit_column(rows, age_limit), units => units, 0, int_limit)
  sum_bounds(bundle.cent_column(rows), cents => cents, 0, int_limit)
}

// A pile with nothing from the rows that are older than an age has nothing before it.
pub proof fn nothing_before(pile: Pile, age: Int) {
  require every at in 0..pile.rows.size { age_at(pile.rows, at) >= age or pile.units_of(at) == 0 }
  claim pile.before(age) == 0

  totals_are_right(pile, age)
}
