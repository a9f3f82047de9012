type Digits = Int where 1 <= it < 1 << 52
type Exponent = Int where -1074 <= it <= 970
type Difference = Int where 0 <= it <= 50

test "the limit is exactly 1e-14 of the larger value, at any scale" (
  digits: Digits,
  exponent: Exponent,
  difference: Difference,
) {
  // The values are whole numbers of a unit, so integers give the exact answer.
  limit = difference * 100_000_000_000_000
  larger = max(each(digits, limit - 1, limit, limit + 1), difference)
  unit = F64(each(1, -1)).ldexp(exponent)
  (a, b) = (F64(larger) * unit, F64(larger - difference) * unit)
  expect counts_as_equal(a, b) == (larger >= limit) and counts_as_equal(b, a) == (larger >= limit)
}

expect not counts_as_equal(0.0, 1e-16) and not counts_as_equal(0.0, 5e-324)
expect not counts_as_equal(1e-20, -1e-20) and not counts_as_equal(1e308, -1e308)
