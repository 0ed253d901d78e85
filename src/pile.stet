// Piles of goods in order of age, which know the purchase that each unit came from.

import ./calendar { Date }
import ./movements { Amount, Movement, Quantity }

// Orders purchases by date, and then by row. The lower number is the older.
pub type Age = i128

pub fn age_of(date: Date, row: Size) -> Age { i128(date) * (1 << 57) + row }

// An age that's past those of all the rows up to a date.
pub fn end_of(date: Date) -> Age { (i128(date) + 1) * (1 << 57) }

// Some of the units of one purchase.
pub data Lot { purchase: Size, date: Date, units: Quantity, value: Amount }

// A lot is valued from the whole purchase each time, so rounding never builds up.
fn Lot.new(rows: [Movement], purchase: Size, units: Quantity) -> Lot {
  row = rows[purchase]
  value = row.amount.mul_div(units, row.quantity, :half_up)
    else panic("a lot has no more units than were bought")
  Lot { purchase, date: row.date, units, value }
}

fn Lot.age(self) -> Age { age_of(@date, @purchase) }

// One product's goods, in a stack with one lot for each purchase. Its stock has the oldest on top,
// and what's taken from that has the newest on top.
pub type Pile { lots: List<Lot> = [], pub readonly units: i128 = 0, pub readonly cents: i128 = 0 }

pub fn Pile.new() -> Pile { Pile {} }

// Puts a whole purchase on a stock that only has newer ones.
pub fn Pile.add_purchase(edit self, rows: [Movement], purchase: Size) {
  row = rows[purchase]
  @push(Lot { purchase, date: row.date, units: row.quantity, value: row.amount })
}

// Takes a stock's oldest units, until it has `most` or has reached the age `until`.
pub fn Pile.take_oldest(edit self, rows: [Movement], most: i128, until: Age) -> Pile {
  var taken = Pile.new()
  while taken.units < most and @next_age() is some(age) and age < until {
    taken.push(@pop_at_most(rows, most - taken.units))
  }

  taken
}

// Takes what a stock has left of one purchase, up to `most` units, and returns how many that was.
pub fn Pile.take_purchase(edit self, rows: [Movement], purchase: Size, most: i128) -> i128 {
  age = age_of(rows[purchase].date, purchase)
  lifted = @take_oldest(rows, @units, age)
  own = @take_oldest(rows, most, age + 1)
  @restack(lifted)
  own.units
}

// Moves the newest `units` of what was taken from a stock back into it, each to its old place.
pub fn Pile.put_back(edit self, rows: [Movement], edit taken: Pile, units: i128) {
  newest = taken.next_age() else return

  // Lift off whatever belongs above them, and then stack both piles, newest first.
  var lifted = @take_oldest(rows, @units, newest + 1)
  kept = taken.units - units
  while taken.units > kept {
    age = taken.next_age() else panic("no more is put back than was taken")
    if lifted.next_age() is some(lifted_age) and lifted_age > age {
      @push(lifted.pop())
    } else if lifted.next_age() == age {
      held = lifted.pop()
      back = taken.pop_at_most(rows, taken.units - kept)
      @push(Lot.new(rows, held.purchase, held.units + back.units))
    } else {
      @push(taken.pop_at_most(rows, taken.units - kept))
    }
  }

  @restack(lifted)
}

// Puts all that was lifted off a stock back on top of it.
fn Pile.restack(edit self, take lifted: Pile) {
  while lifted.units > 0 { @push(lifted.pop()) }
}

// Takes the lot that's on top.
pub fn Pile.pop_lot(edit self) -> Lot? {
  if @lots.is_empty() { return none }
  @pop()
}

// The age of the units that are on top.
fn Pile.next_age(self) -> Age? { @lots.last()?.age() }

// Takes the top lot, or only `most` of its units if it has more.
fn Pile.pop_at_most(edit self, rows: [Movement], most: i128) -> Lot {
  lot = @pop()
  if lot.units <= most { return lot }

  @push(Lot.new(rows, lot.purchase, lot.units - Int(most)))
  Lot.new(rows, lot.purchase, Int(most))
}

fn Pile.push(edit self, lot: Lot) {
  @units += lot.units
  @cents += lot.value.units
  @lots.push(lot)
}

fn Pile.pop(edit self) -> Lot {
  lot = @lots.pop() else panic("the pile isn't empty")
  @units -= lot.units
  @cents -= lot.value.units
  lot
}
