// Why a call is refused.

// A case that holds a Size names a row of the movements. Rows are counted from 0.
pub type Problem =
  | uneven_columns
  | bad_closing_month
  | bad_date(Size)
  | bad_quantity(Size)
  | negative_amount(Size)
  | after_closing(Size)

Problem is Shown {
  fn text(self) -> Text {
    match self {
      :uneven_columns => "the movement and output columns aren't all the same length"
      :bad_closing_month => "the closing month isn't a month in the form YYYYMM"
      :bad_date(row) => "row {row}: the date isn't a day in the form YYYYMMDD"
      :bad_quantity(row) => "row {row}: the quantity isn't positive"
      :negative_amount(row) => "row {row}: the amount is negative"
      :after_closing(row) => "row {row}: the date is after the closing month"
    }
  }
}
