// Piles of goods in order of age, which know the purchase that each unit came from.
//
// One sale may draw on most of a product's purchases, and be returned and sold again any number of
// times. So lots that come back are tied into bundles, which move in one step, and a bundle is only
// opened if a row needs part of it.

import ./bundle { Age, Bundle, Lot, Pair, age_of }
import ./movements { Movement }

pub type End = oldest | newest

// One product's goods, in a stack that has one lot of each purchase. Its stock has the oldest on
// top, and what's taken from that has the newest on top.
pub type Pile {
  pub readonly top: End,
  bundles: List<Bundle>,
  pub readonly units: i128,
  pub readonly cents: i128,
}

pub fn Pile.new(top: End) -> Pile { Pile { top, bundles: [], units: 0, cents: 0 } }

// Puts a whole purchase on a stock that only has newer ones.
pub fn Pile.add_purchase(edit self, rows: [Movement], purchase: Size) {
  row = rows[purchase]
  @push(:lot(Lot { purchase, date: row.date, units: row.quantity, value: row.amount }))
}

// Takes a stock's oldest units, until it has `most` or has reached the age `until`.
pub fn Pile.take_oldest(edit self, rows: [Movement], most: i128, until: Age) -> Pile {
  var taken = Pile(:newest)
  while taken.units < most and @next_age() is some(age) and age < until {
    taken.push(@pop_at_most(rows, most - taken.units, until))
  }

  taken
}

// Takes what a stock has left of one purchase, up to `most` units, and returns how many that was.
pub fn Pile.take_purchase(edit self, rows: [Movement], purchase: Size, most: i128) -> i128 {
  age = age_of(rows[purchase].date, purchase)
  lifted = @take_oldest(rows, @units, age)
  own = @take_oldest(rows, most, age + 1)
  @restack(lifted)
  own.units
}

// Moves the newest `units` of what was taken from a stock back into it, each to its old place.
pub fn Pile.put_back(edit self, rows: [Movement], edit taken: Pile, units: i128) {
  newest = taken.next_age() else return

  // Lift off whatever belongs above them, and then stack both piles, newest first.
  var lifted = @take_oldest(rows, @units, newest + 1)
  kept = taken.units - units
  while taken.units > kept {
    taken_age = taken.next_age() else panic("no more is put back than was taken")
    lifted_age = lifted.next_age() else i128.min_value()
    if lifted_age > taken_age {
      @stack(lifted.pop_at_most(rows, lifted.units, taken_age))
    } else if lifted_age < taken_age {
      @stack(taken.pop_at_most(rows, taken.units - kept, lifted_age))
    } else {
      held = lifted.pop_lot()
      back = taken.pop_at_most(rows, taken.units - kept, taken_age)
      @stack(:lot(Lot(rows, held.purchase, Int(held.units + back.units()))))
    }
  }

  @restack(lifted)
}

// Takes the lot that's on top.
pub fn Pile.pop_lot(edit self) -> Lot {
  loop {
    match take @pop() {
      :lot(lot) => return lot
      :pair(pair) => @open(pair)
    }
  }
}

// The age of the units that are on top.
fn Pile.next_age(self) -> Age? {
  bundle = try @bundles.last()
  if @top is :oldest { bundle.first() } else { bundle.last() }
}

// Takes a bundle from the top that has no more than `most` units, and stops short of the age
// `until`. If even the top lot doesn't, it takes as much of that as it may.
fn Pile.pop_at_most(edit self, rows: [Movement], most: i128, until: i128) -> Bundle {
  loop {
    match take @pop() {
      :lot(lot) => {
        if lot.units <= most { return :lot(lot) }
        @push(:lot(Lot(rows, lot.purchase, lot.units - Int(most))))
        return :lot(Lot(rows, lot.purchase, Int(most)))
      }
      :pair(pair) => {
        stops_short = if @top is :oldest { pair.last < until } else { pair.first > until }
        if pair.units <= most and stops_short { return :pair(pair) }
        @open(pair)
      }
    }
  }
}

// Puts the two halves of a pair on top.
fn Pile.open(edit self, take pair: Pair) {
  (older, newer) = pair.untie()
  if @top is :oldest {
    @push(newer)
    @push(older)
  } else {
    @push(older)
    @push(newer)
  }
}

// Puts all that was lifted off a stock back on top of it.
fn Pile.restack(edit self, take lifted: Pile) {
  while lifted.units > 0 { @stack(lifted.pop()) }
}

// Puts a bundle back on a stock, after tying up those below as a binary trie of their ages would.
// That keeps both the stack and the bundles about as deep as an age has bits.
fn Pile.stack(edit self, take bundle: Bundle) {
  while @has_siblings_below(bundle) {
    older = @pop()
    newer = @pop()
    @push(:pair(Pair(older, newer)))
  }

  @push(bundle)
}

// Whether the top two bundles are closer to each other than to those on either side. Only speed
// depends on this.
fn Pile.has_siblings_below(self, next: Bundle) -> Bool {
  [.., second, top] = @bundles else return false
  apart = distance(top, second)
  if @bundles is [.., third, _, _] and distance(second, third) < apart { return false }
  apart < distance(next, top)
}

// The more leading bits two ages share, the smaller this is.
fn distance(a: Bundle, b: Bundle) -> i128 { a.first() ^ b.first() }

fn Pile.push(edit self, take bundle: Bundle) {
  @units += bundle.units()
  @cents += bundle.cents()
  @bundles.push(bundle)
}

fn Pile.pop(edit self) -> Bundle {
  bundle = @bundles.pop() else panic("the pile isn't empty")
  @units -= bundle.units()
  @cents -= bundle.cents()
  bundle
}
