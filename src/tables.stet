// Straight-line interpolation in the booklet's tables. Nothing is extrapolated.

// A point that is `part / whole` of the way from one row of a table to the next.
pub type Point<Row> { pub readonly below: Row, pub readonly above: Row, part: Int, whole: Int }

pub fn is_rising<Row>(rows: [Row], key: fn(Row) -> Int) -> Bool {
  for at in 1..rows.size {
    if key(rows[at - 1]) >= key(rows[at]) { return false }
  }

  true
}

// Returns none if `wanted` is outside the table, whose keys have to be rising.
pub fn locate<Row: Copy>(rows: [Row], key: fn(Row) -> Int, wanted: Int) -> Point<Row>? {
  for at in 1..rows.size {
    low = key(rows[at - 1])
    high = key(rows[at])
    if low <= wanted <= high {
      return Point { below: rows[at - 1], above: rows[at], part: wanted - low, whole: high - low }
    }
  }

  none
}

// Returns a column's value at this point, rounded to the column's last place.
pub fn Point.value<Row, D: Decimal>(self, column: fn(Row) -> D, rounding: Round) -> D {
  low = i128(column(@below).units)
  high = i128(column(@above).units)
  units = (low * (@whole - @part) + high * @part).div_round(@whole, rounding)
    else panic("a table's keys are rising")
  D.units(Int(units))
}

// The rest is for claims. This is `whole` times the value that's `part / whole` of the way from
// `low` to `high`, so that nothing is rounded.
pub spec fn on_line(low: Int, high: Int, part: Int, whole: Int) -> Int {
  low * whole + (high - low) * part
}

// Each of these says how `value` was rounded from `numerator / denominator`.
pub spec fn is_nearest(value: Int, numerator: Int, denominator: Int) -> Bool {
  -denominator <= 2 * (value * denominator - numerator) <= denominator
}

pub spec fn is_half_even(value: Int, numerator: Int, denominator: Int) -> Bool {
  is_tie = 2 * (value * denominator - numerator).abs() == denominator
  is_nearest(value, numerator, denominator) and (not is_tie or value % 2 == 0)
}

pub spec fn is_rounded_down(value: Int, numerator: Int, denominator: Int) -> Bool {
  value * denominator <= numerator < (value + 1) * denominator
}

pub spec fn is_rounded_up(value: Int, numerator: Int, denominator: Int) -> Bool {
  (value - 1) * denominator < numerator <= value * denominator
}
