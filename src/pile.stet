// Piles of goods in order of age, which know the purchase that each unit came from.
//
// One sale may draw on most of a product's purchases, and be returned and sold again any number of
// times. So lots that come back are tied into bundles, which move in one step, and a bundle is only
// opened if a row needs part of it.

part pile_rules

import ./bounds { age_limit, empty_edge, int_limit, most_rows, total_limit }
import ./bundle { Age, Bundle, Lot, Pair, adds_up, age_at, age_of, worth }
import ./movements { Movement }
import ./sums

pub type End = oldest | newest

// One product's goods, in a stack that has one lot of each purchase. Its stock has the oldest on
// top, and what's taken from that has the newest on top.
pub type Pile {
  pub readonly top: End,
  bundles: List<Bundle>,
  pub readonly units: i128,
  pub readonly cents: i128,
  pub readonly rows: ProofOnly<List<Movement>>,
}
  claim @rows.size <= most_rows and every one in @bundles { one.is_from(@rows) }
  claim are_stacked(@bundles, @top)
  claim @units == @bundles.sum(one => one.units())
  claim @cents == @bundles.sum(one => one.cents())

pub fn Pile.new(top: End, rows: [Movement]) -> Pile {
  claim result.is_of(rows, top) and result.units == 0

  Pile { top, bundles: [], units: 0, cents: 0, rows: proof_only(rows) }
}

// Puts a whole purchase on a stock that only has newer ones.
pub fn Pile.add_purchase(edit self, rows: [Movement], purchase: Size) {
  proved require @is_of(rows, :oldest), purchase < rows.size, rows[purchase].kind is :purchase
  proved require @before(age_at(rows, purchase) + 1) == 0
  claim @is_of(rows, :oldest)
  claim every age: i128 {
    @before(age)
      == (old self).before(age)
        + if age > age_at(rows, purchase) { rows[purchase].quantity } else { 0 }
  }

  row = rows[purchase]
  @push(:lot(Lot { purchase, date: row.date, units: row.quantity, value: row.amount }))
}

// Takes a stock's oldest units, until it has `most` or has reached the age `until`.
pub fn Pile.take_oldest(edit self, rows: [Movement], most: i128, until: i128) -> Pile {
  proved require @is_of(rows, :oldest), most >= 0, -age_limit <= until <= age_limit
  claim @is_of(rows, :oldest) and result.is_of(rows, :newest)
  claim result.units == min(most, (old self).before(until)) and @units == old @units - result.units
  claim every age: i128 {
    result.before(age) == min(result.units, (old self).before(age))
      and @before(age) == (old self).before(age) - result.before(age)
  }

  claim result.units == most or result.edge() < until <= @edge()

  var taken = Pile(:newest, rows)
  while taken.units < most and @next_age() is some(age) and age < until {
    decreases most - taken.units

    taken.push(@pop_at_most(rows, most - taken.units, until))
  }

  taken
}

// Takes what a stock has left of one purchase, up to `most` units, and returns how many that was.
pub fn Pile.take_purchase(edit self, rows: [Movement], purchase: Size, most: i128) -> i128 {
  proved require @is_of(rows, :oldest), purchase < rows.size, most >= 0
  claim @is_of(rows, :oldest)
  claim result == min(most, (old self).units_of(purchase)) and @units == old @units - result
  claim every age: i128 {
    @before(age) == (old self).before(age) - if age > age_at(rows, purchase) { result } else { 0 }
  }

  age = age_of(rows[purchase].date, purchase)
  lifted = @take_oldest(rows, @units, age)
  own = @take_oldest(rows, most, age + 1)
  @restack(lifted)
  own.units
}

// Moves the newest `units` of what was taken from a stock back into it, each to its old place.
pub fn Pile.put_back(edit self, rows: [Movement], edit taken: Pile, units: i128) {
  proved require @is_of(rows, :oldest), taken.is_of(rows, :newest), 0 <= units <= taken.units
  proved require every at, row in rows { @units_of(at) + taken.units_of(at) <= row.quantity }
  claim @is_of(rows, :oldest) and taken.is_of(rows, :newest)
  claim @units == old @units + units and taken.units == old taken.units - units
  claim every age: i128 {
    taken.before(age) == min(taken.units, (old taken).before(age))
      and @before(age) + taken.before(age) == (old self).before(age) + (old taken).before(age)
  }

  newest = taken.next_age() else return

  // Lift off whatever belongs above them, and then stack both piles, newest first.
  var lifted = @take_oldest(rows, @units, newest + 1)
  kept = taken.units - units
  while taken.units > kept {
    invariant @is_of(rows, :oldest) and taken.is_of(rows, :newest) and lifted.is_of(rows, :newest)
    invariant taken.units >= kept
      and @units + lifted.units + taken.units == old @units + old taken.units
    invariant lifted.edge() < @edge() and (taken.units == kept or taken.edge() < @edge())
    invariant every age: i128 {
      taken.before(age) == min(taken.units, (old taken).before(age))
        and @before(age) + lifted.before(age) + taken.before(age)
          == (old self).before(age) + (old taken).before(age)
    }

    decreases lifted.units + taken.units

    taken_age = taken.next_age() else panic("no more is put back than was taken")
    lifted_age = lifted.next_age() else i128.min_value()
    if lifted_age > taken_age {
      @stack(lifted.pop_at_most(rows, lifted.units, taken_age))
    } else if lifted_age < taken_age {
      @stack(taken.pop_at_most(rows, taken.units - kept, lifted_age))
    } else {
      held = lifted.pop_lot()
      back = taken.pop_at_most(rows, taken.units - kept, taken_age)
      @stack(:lot(Lot(rows, held.purchase, Int(held.units + back.units()))))
    }
  }

  @restack(lifted)
}

// Takes the lot that's on top.
pub fn Pile.pop_lot(edit self) -> Lot {
  proved require @units > 0
  claim @has_lost(old self, :lot(result)) and @is_clear_of(:lot(result))

  loop {
    invariant @has_goods_of(old self)
    decreases @top_units()

    match take @pop() {
      :lot(lot) => return lot
      :pair(pair) => @open(pair)
    }
  }
}

// The age of the units that are on top.
fn Pile.next_age(self) -> Age? {
  claim if result is some(age) { @units > 0 and age == @edge() } else { @units == 0 }

  bundle = try @bundles.last()
  if @top is :oldest { bundle.first() } else { bundle.last() }
}

// Takes a bundle from the top that has no more than `most` units, and stops short of the age
// `until`. If even the top lot doesn't, it takes as much of that as it may.
fn Pile.pop_at_most(edit self, rows: [Movement], most: i128, until: i128) -> Bundle {
  proved require identical(@rows, rows), @units > 0, most > 0
  claim @has_lost(old self, result) and 0 < result.units() <= most
  claim result.units() == most or @is_clear_of(result)
  claim result.first() == result.last()
    or if @top is :oldest { result.last() < until } else { result.first() > until }
  claim every age: i128 {
    if @top is :oldest {
      result.before(age) == min(result.units(), (old self).before(age))
    } else {
      @before(age) == min(@units, (old self).before(age))
    }
  }

  loop {
    invariant @has_goods_of(old self)
    decreases @top_units()

    match take @pop() {
      :lot(lot) => {
        if lot.units <= most { return :lot(lot) }
        @push(:lot(Lot(rows, lot.purchase, lot.units - Int(most))))
        return :lot(Lot(rows, lot.purchase, Int(most)))
      }
      :pair(pair) => {
        stops_short = if @top is :oldest { pair.last < until } else { pair.first > until }
        if pair.units <= most and stops_short { return :pair(pair) }
        @open(pair)
      }
    }
  }
}

// Puts the two halves of a pair on top.
fn Pile.open(edit self, take pair: Pair) {
  proved require Bundle.pair(pair).is_from(@rows), @is_clear_of(:pair(pair))
  claim (old self).has_lost(self, :pair(pair)) and @top_units() < pair.units

  (older, newer) = pair.untie()
  if @top is :oldest {
    @push(newer)
    @push(older)
  } else {
    @push(older)
    @push(newer)
  }
}

// Puts all that was lifted off a stock back on top of it.
fn Pile.restack(edit self, take lifted: Pile) {
  proved require @top is :oldest, lifted.is_of(@rows, :newest), lifted.edge() < @edge()
  claim @is_of(old @rows, :oldest) and @units == old @units + old lifted.units
  claim every age: i128 {
    @before(age) == (old self).before(age) + (old lifted).before(age)
  }

  while lifted.units > 0 {
    invariant @units + lifted.units == old @units + old lifted.units
    invariant every age: i128 {
      @before(age) + lifted.before(age) == (old self).before(age) + (old lifted).before(age)
    }

    decreases lifted.units

    @stack(lifted.pop())
  }
}

// Puts a bundle back on a stock, after tying up those below as a binary trie of their ages would.
// That keeps both the stack and the bundles about as deep as an age has bits.
fn Pile.stack(edit self, take bundle: Bundle) {
  proved require @top is :oldest, bundle.is_from(@rows), @is_clear_of(bundle)
  claim (old self).has_lost(self, bundle)

  while @has_siblings_below(bundle) {
    decreases @bundles.size

    older = @pop()
    newer = @pop()
    proof bundle_is_bounded(older, @rows)
    @push(:pair(Pair(older, newer)))
  }

  @push(bundle)
}

// Whether the top two bundles are closer to each other than to those on either side. Only speed
// depends on this.
fn Pile.has_siblings_below(self, next: Bundle) -> Bool {
  [.., second, top] = @bundles else return false
  apart = distance(top, second)
  if @bundles is [.., third, _, _] and distance(second, third) < apart { return false }
  apart < distance(next, top)
}

// The more leading bits two ages share, the smaller this is.
fn distance(a: Bundle, b: Bundle) -> i128 { a.first() ^ b.first() }

fn Pile.push(edit self, take bundle: Bundle) {
  proved require bundle.is_from(@rows), @is_clear_of(bundle)
  claim (old self).has_lost(self, bundle)
  claim @bundles.size == old @bundles.size + 1 and @top_units() == bundle.units()

  proof is_bounded(self)
  proof bundle_is_bounded(bundle, @rows)
  @units += bundle.units()
  @cents += bundle.cents()
  @bundles.push(bundle)
}

fn Pile.pop(edit self) -> Bundle {
  proved require @units > 0
  claim @has_lost(old self, result) and @is_clear_of(result)
  claim @bundles.size == old @bundles.size - 1 and result.units() == (old self).top_units()

  proof is_bounded(self)
  bundle = @bundles.pop() else panic("the pile isn't empty")
  proof bundle_is_bounded(bundle, @rows)
  @units -= bundle.units()
  @cents -= bundle.cents()
  bundle
}
