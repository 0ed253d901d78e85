// Goods from one purchase or from many, which can be counted and valued without looking inside.

part bundle_rules

import ./bounds { age_limit, ages_per_date, most_rows }
import ./calendar { Date }
import ./movements { Amount, Movement, Quantity }
import ./rounding { nearest }
import ./sums

// Orders purchases by date, and then by row. The lower number is the older.
pub type Age = i128 where -age_limit < it < age_limit

pub fn age_of(date: Date, row: Size) -> Age { i128(date) * ages_per_date + row }

// An age that's past those of all the rows up to a date.
pub fn end_of(date: Date) -> Age { (i128(date) + 1) * ages_per_date }

pub type Bundle = lot(Lot) | pair(Pair)

// Some of the units of one purchase.
pub data Lot { purchase: Size, date: Date, units: Quantity, value: Amount }

// A lot is valued from the whole purchase each time, so rounding never builds up.
pub fn Lot.new(rows: [Movement], purchase: Size, units: Quantity) -> Lot {
  proved require purchase < rows.size, units <= rows[purchase].quantity
  claim result.is_from(rows) and result.purchase == purchase and result.units == units

  row = rows[purchase]
  value = row.amount.mul_div(units, row.quantity, :half_up)
    else panic("a lot has no more units than were bought")
  Lot { purchase, date: row.date, units, value }
}

// Two bundles that are tied together, with their totals, and their oldest and newest ages.
pub type Pair {
  pub readonly older: Bundle,
  pub readonly newer: Bundle,
  pub readonly units: i128,
  pub readonly cents: i128,
  pub readonly first: Age,
  pub readonly last: Age,
}
  claim @units == @older.units() + @newer.units() and @older.units() > 0 and @newer.units() > 0
  claim @cents == @older.cents() + @newer.cents() and @cents >= 0
  claim @first == @older.first() and @last == @newer.last()
  claim @first <= @older.last() < @newer.first() <= @last

pub fn Pair.new(take older: Bundle, take newer: Bundle) -> Pair {
  proved require older.last() < newer.first()
  proved require older.units() + newer.units() <= i128.max_value()
  proved require older.cents() + newer.cents() <= i128.max_value()

  Pair {
    units: older.units() + newer.units(),
    cents: older.cents() + newer.cents(),
    first: older.first(),
    last: newer.last(),
    older,
    newer,
  }
}

// Returns the older bundle and the newer one.
pub fn Pair.untie(take self) -> (Bundle, Bundle) {
  Pair { older, newer, .. } = take self
  (older, newer)
}

pub fn Bundle.units(self) -> i128 {
  match self {
    :lot(lot) => lot.units
    :pair(pair) => pair.units
  }
}

pub fn Bundle.cents(self) -> i128 {
  match self {
    :lot(lot) => lot.value.units
    :pair(pair) => pair.cents
  }
}

pub fn Bundle.first(self) -> Age {
  match self {
    :lot(lot) => age_of(lot.date, lot.purchase)
    :pair(pair) => pair.first
  }
}

pub fn Bundle.last(self) -> Age {
  match self {
    :lot(lot) => age_of(lot.date, lot.purchase)
    :pair(pair) => pair.last
  }
}
