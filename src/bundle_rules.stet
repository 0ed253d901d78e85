// The terms that claims use about bundles, and lemmas about them. None of this is built.

part of bundle

// The age of a row.
pub spec fn age_at(rows: [Movement], at: Int) -> Int {
  (rows.get(at)?.date else 0) * ages_per_date + at
}

// The part of a row's amount that some of its units stand for, to the nearest cent.
pub spec fn worth(row: Movement, units: Int) -> Int {
  opaque

  claim if units == 0 { result == 0 }
  claim if 0 < units == row.quantity { result == row.amount.units }
  claim if 0 <= units <= row.quantity { 0 <= result <= row.amount.units }

  nearest(row.amount.units * units, row.quantity)
}

pub spec fn Lot.is_from(self, rows: [Movement]) -> Bool {
  rows.get(@purchase) is some(row)
    and @date == row.date
    and @units <= row.quantity
    and @value.units == worth(row, @units)
}

// Whether each lot is part of one of these rows, and is valued as that.
pub spec fn Bundle.is_from(self, rows: [Movement]) -> Bool {
  match self {
    :lot(lot) => lot.is_from(rows)
    :pair(pair) => pair.older.is_from(rows) and pair.newer.is_from(rows)
  }
}

// How many of the units are older than an age.
pub spec fn Bundle.before(self, age: Int) -> Int {
  claim 0 <= result <= @units()
  claim (result == 0) == (age <= @first())
  claim (result == @units()) == (age > @last())

  match self {
    :lot(lot) => if @first() < age { lot.units } else { 0 }
    :pair(pair) => pair.older.before(age) + pair.newer.before(age)
  }
}

// How many of the units are from one row.
pub spec fn Bundle.units_of(self, rows: [Movement], at: Int) -> Int {
  @before(age_at(rows, at) + 1) - @before(age_at(rows, at))
}

// The units from each row that's older than an age, and 0 for the rest.
pub spec fn Bundle.unit_column(self, rows: [Movement], age: Int) -> [Int] {
  range_list(0, rows.size).map(at => if age_at(rows, at) < age { @units_of(rows, at) } else { 0 })
}

pub spec fn Bundle.cent_column(self, rows: [Movement]) -> [Int] {
  range_list(0, rows.size).map(at => worth(rows[at], @units_of(rows, at)))
}

// A bundle's totals are those of what it has from each row.
pub proof fn adds_up(bundle: Bundle, rows: [Movement], age: Int) {
  require bundle.is_from(rows), rows.size <= most_rows
  claim every at, row in rows { 0 <= bundle.units_of(rows, at) <= row.quantity }
  claim bundle.unit_column(rows, age).sum() == bundle.before(age)
  claim bundle.cent_column(rows).sum() == bundle.cents()

  match bundle {
    :lot(lot) => { sums.one_term(bundle.unit_column(rows, age), lot.purchase) }
    :pair(pair) => {
      adds_up(pair.older, rows, age)
      adds_up(pair.newer, rows, age)
      prove every at in 0..rows.size {
        bundle.units_of(rows, at) == pair.older.units_of(rows, at) + pair.newer.units_of(rows, at)
          and (pair.older.units_of(rows, at) == 0 or pair.newer.units_of(rows, at) == 0)
      }

      sums.two_sums_add_up(
        pair.older.unit_column(rows, age),
        pair.newer.unit_column(rows, age),
        bundle.unit_column(rows, age),
      )
      sums.two_sums_add_up(
        pair.older.cent_column(rows),
        pair.newer.cent_column(rows),
        bundle.cent_column(rows),
      )
    }
  }
}
