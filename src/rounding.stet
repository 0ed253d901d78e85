// What rounding to a cent means, in exact numbers, for claims to use. None of this is built.

// The one number of which `is_nearest` is true.
pub spec fn nearest(numerator: Int, denominator: Int) -> Int {
  claim if denominator > 0 { is_nearest(result, numerator, denominator) }
  claim every cents: Int {
    if is_nearest(cents, numerator, denominator) { cents == result }
  }

  claim if denominator > 0 and 2 * numerator >= (2 * Int.max_value() + 1) * denominator {
    result >= 1 << 63
  }

  if denominator <= 0 { 0 } else { (2 * numerator + denominator).floor_div(2 * denominator) }
}

// Whether `cents` is the whole number nearest to `numerator / denominator`, with halves going up.
pub spec fn is_nearest(cents: Int, numerator: Int, denominator: Int) -> Bool {
  -denominator < 2 * (cents * denominator - numerator) <= denominator
}
