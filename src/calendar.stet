// Dates and months as an accounting job's columns hold them. Both compare as their numbers do.

import time

// A date as the number YYYYMMDD, such as 20240315. Only `is_date` says that there is such a day.
pub type Date = Int

// A date that has passed `is_date`, and so needs only half the room.
pub type CheckedDate = i32

// A month as the number YYYYMM, such as 202403. Only `is_month` says that there is such a month.
pub type Month = Int

// The year needs all four digits. Otherwise a month, or a date with a short year such as 240315,
// could pass for a date in antiquity.
pub fn is_date(date: Date) -> Bool {
  claim result == is_real_date(date)

  date >= 1000_00_00 and time.Date.of(date / 1_00_00, date / 1_00 % 100, date % 100) is not none
}

pub fn is_month(month: Month) -> Bool {
  claim result == is_real_month(month)

  1000_00 <= month <= 9999_12 and 1 <= month % 100 <= 12
}

pub fn month_of(date: Date) -> Month { date / 100 }

pub fn month_before(month: Month) -> Month {
  proved require is_real_month(month)
  claim result == real_month_before(month)

  if month % 100 == 1 { month - 1_00 + 11 } else { month - 1 }
}

// Writes a month as in 2024-03.
pub fn month_text(month: Month) -> Text { "{month / 100}-{(month % 100).zero_pad(2)}" }

// The Gregorian calendar from the year 1000 to 9999, for claims to use.
pub spec fn is_real_month(month: Int) -> Bool {
  1000 <= month / 100 <= 9999 and 1 <= month % 100 <= 12
}

// How many months `to` comes after `from`.
pub spec fn months_between(from: Int, to: Int) -> Int {
  12 * (to / 100 - from / 100) + to % 100 - from % 100
}

pub spec fn real_month_before(month: Int) -> Int {
  claim if is_real_month(month) {
    months_between(result, month) == 1 and 1 <= result % 100 <= 12
  }

  if month % 100 == 1 { month - 89 } else { month - 1 }
}

pub spec fn is_real_date(date: Int) -> Bool {
  year = date / 1_00_00
  days = match date / 100 % 100 {
    2 => if year % 400 == 0 or (year % 4 == 0 and year % 100 != 0) { 29 } else { 28 }
    4 | 6 | 9 | 11 => 30
    else => 31
  }

  is_real_month(date / 100) and 1 <= date % 100 <= days
}
