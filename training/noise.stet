// Tells rounding noise from a real difference. Only training and the choice of questions do that,
// and all else takes the numbers exactly as they were given.

import ../core/judging { Judgment, Pair }
import ../core/vector

// Whether two values differ by no more than 1e-14 times the larger. It multiplies by 1e14, which is
// exact near the limit, where a product with 1e-14 would be rounded or could underflow.
pub fn counts_as_equal(a: F64, b: F64) -> Bool { (a - b).abs() * 1e14 <= max(a.abs(), b.abs()) }

// Whether two records differ by more than rounding noise.
pub fn are_unlike(a: [F64], b: [F64]) -> Bool {
  require a.size == b.size

  claim result == differ_within(a, b, a.size)

  for i, x in a {
    if not counts_as_equal(x, b[i]) { return true }
  }

  false
}

// Whether there are records at both positions, and they differ by more than rounding noise.
pub spec fn are_unlike_at(records: [List<F64>], a: Int, b: Int) -> Bool {
  0 <= a < records.size
    and 0 <= b < records.size
    and differ_within(records[a], records[b], records[a].size)
}

// Whether one of the first `count` features has values that don't count as equal.
pub spec fn differ_within(a: [F64], b: [F64], count: Int) -> Bool {
  any i in 0..count {
    i < a.size and i < b.size and not counts_as_equal(a[i], b[i])
  }
}

// The difference between two records, with 0 wherever their values count as equal.
pub fn real_difference(a: [F64], b: [F64]) -> List<F64> {
  require a.size == b.size

  claim result.size == a.size
  claim every i, x in result {
    if a[i].is_finite() and b[i].is_finite() and counts_as_equal(a[i], b[i]) { x == 0.0 }
  }

  // A pair without noise is taken exactly as it was given.
  claim if every i, x in a { x == b[i] or not counts_as_equal(x, b[i]) } {
    identical(result, vector.difference(a, b))
  }

  // Most pairs have no noise, and making a copy for each slows `learn` by about 5%.
  var has_noise = false
  for i, x in a {
    if is_noise(x, b[i]) { has_noise = true }
  }

  if not has_noise { return vector.difference(a, b) }

  // The noise is removed before subtracting. Otherwise it could still decide which record is
  // subtracted from which, and so where the projection starts.
  vector.difference(a, List.filled_by(a.size, i => if is_noise(a[i], b[i]) { a[i] } else { b[i] }))
}

fn is_noise(a: F64, b: F64) -> Bool { a != b and counts_as_equal(a, b) }

// Whether a feature's two values count as equal in every pair that these judgments name.
pub spec fn is_only_noise(records: [List<F64>], judgments: [Judgment], feature: Int) -> Bool {
  every judgment in judgments {
    is_equal_in(records, judgment.closer, feature)
      and is_equal_in(records, judgment.farther, feature)
  }
}

spec fn is_equal_in(records: [List<F64>], pair: Pair, feature: Int) -> Bool {
  a = records.get(pair.0)?.get(feature) else return false
  b = records.get(pair.1)?.get(feature) else return false
  a.is_finite() and b.is_finite() and counts_as_equal(a, b)
}
