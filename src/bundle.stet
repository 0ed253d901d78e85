// Goods from one purchase or from many, which can be counted and valued without looking inside.

import ./calendar { Date }
import ./movements { Amount, Movement, Quantity }

// Orders purchases by date, and then by row. The lower number is the older.
pub type Age = i128

pub fn age_of(date: Date, row: Size) -> Age { i128(date) * (1 << 57) + row }

// An age that's past those of all the rows up to a date.
pub fn end_of(date: Date) -> Age { (i128(date) + 1) * (1 << 57) }

pub type Bundle = lot(Lot) | pair(Pair)

// Some of the units of one purchase.
pub data Lot { purchase: Size, date: Date, units: Quantity, value: Amount }

// A lot is valued from the whole purchase each time, so rounding never builds up.
pub fn Lot.new(rows: [Movement], purchase: Size, units: Quantity) -> Lot {
  row = rows[purchase]
  value = row.amount.mul_div(units, row.quantity, :half_up)
    else panic("a lot has no more units than were bought")
  Lot { purchase, date: row.date, units, value }
}

// Two bundles that are tied together, with their totals, and their oldest and newest ages.
pub data Pair { older: Bundle, newer: Bundle, units: i128, cents: i128, first: Age, last: Age }

pub fn Pair.new(take older: Bundle, take newer: Bundle) -> Pair {
  Pair {
    units: older.units() + newer.units(),
    cents: older.cents() + newer.cents(),
    first: older.first(),
    last: newer.last(),
    older,
    newer,
  }
}

pub fn Bundle.units(self) -> i128 {
  match self {
    :lot(lot) => lot.units
    :pair(pair) => pair.units
  }
}

pub fn Bundle.cents(self) -> i128 {
  match self {
    :lot(lot) => lot.value.units
    :pair(pair) => pair.cents
  }
}

pub fn Bundle.first(self) -> Age {
  match self {
    :lot(lot) => age_of(lot.date, lot.purchase)
    :pair(pair) => pair.first
  }
}

pub fn Bundle.last(self) -> Age {
  match self {
    :lot(lot) => age_of(lot.date, lot.purchase)
    :pair(pair) => pair.last
  }
}
