// How large the numbers in matching can get, and so why they all fit in an i128.
//
// These don't limit the books. They all follow from two facts of the language: a row's number is a
// Size, and a date, a quantity or an amount is an Int.

// The largest Size.
pub const most_rows: i128 = 1 << 56

// No Int is further from 0 than this.
pub const int_limit: i128 = 1 << 63

// A pile has at most one lot of each row, so its units and its cents each come to no more than
// this, which is 2^119. That leaves room to add two totals.
pub const total_limit = most_rows * int_limit

// An age is a date times this, plus a row's number. It's the first power of two above every row's
// number, 2^57, so that the date and the row each have their own bits.
pub const ages_per_date = 2 * most_rows

// Every age is strictly between this, which is 2^121, and its negative. A date's ages run on past
// the date times `ages_per_date`, so this allows for twice the largest date.
pub const age_limit = 2 * int_limit * ages_per_date

// An empty pile has this, which is 2^122, or its negative for the age on top. That's beyond
// `age_limit`, the furthest that a pile can be asked to go.
pub const empty_edge = 2 * age_limit
