// Why a call is refused.

import ./calendar { Month, month_text }

// One entry of one index series. Both are counted from 0.
pub data Entry {
  series: Size,
  position: Size,
  // Whether it gives a change in place of a level.
  is_change: Bool = false,
}

// A series, and the month in which it begins.
pub data Link { series: Size, month: Month }

// A Size is a row of the movements, or in `bad_series` a series. Both are counted from 0.
pub type Problem =
  | uneven_columns
  | bad_closing_month
  | bad_date(Size)
  | bad_quantity(Size)
  | negative_amount(Size)
  | after_closing(Size)
  | bad_series(Size)
  | bad_index_month(Entry)
  | bad_index_level(Entry)
  | conflicting_levels(Entry)
  | no_link(Link)
  | missing_month(Month)
  | not_held(Size)
  | overflow(Size)
  | bad_original(Size)
  | too_many_returned(Size)
  | same_start(Link)

Problem is Shown {
  fn text(self) -> Text {
    match self {
      :uneven_columns => "the movement and output columns aren't all the same length"
      :bad_closing_month => "the closing month isn't a month in the form YYYYMM"
      :bad_date(row) => "row {row}: the date isn't a day in the form YYYYMMDD"
      :bad_quantity(row) => "row {row}: the quantity isn't positive"
      :negative_amount(row) => "row {row}: the amount is negative"
      :after_closing(row) => "row {row}: the date is after the closing month"
      :bad_series(series) =>
        "series {series} needs at least one month, and either a level for each or a change for each"
      :bad_index_month(entry) => "{entry.place()}: the month isn't in the form YYYYMM"
      :bad_index_level(entry) if entry.is_change =>
        "{entry.place()}: the change is -10000 or lower, a fall of 100% or more"
      :bad_index_level(entry) => "{entry.place()}: the level isn't positive"
      :conflicting_levels(entry) if entry.is_change =>
        "{entry.place()}: the month already has another change"
      :conflicting_levels(entry) => "{entry.place()}: the month already has another level"
      :no_link(link) =>
        "series {link.series} begins in {month_text(link.month)}, which the one before it lacks"
      :missing_month(month) => "the price index has no level or change for {month_text(month)}"
      :not_held(row) => "row {row}: the sale is for more than is in stock on its date"
      :overflow(row) => "row {row}: a restated amount doesn't fit in 64 bits"
      :bad_original(row) => "row {row}: the original isn't a row that this return can reverse"
      :too_many_returned(row) => "row {row}: the units returned come to more than the original's"
      :same_start(link) =>
        "series {link.series} and the one before it both begin in {month_text(link.month)}"
    }
  }
}

fn Entry.place(self) -> Text { "series {@series}, entry {@position}" }
