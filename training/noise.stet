// Tells rounding noise from a real difference. Only training does that, and all else takes the
// numbers exactly as they were given.

import ../core/judging { Judgment, Pair }

// Whether two values differ by no more than 1e-14 times the larger. It multiplies by 1e14, which is
// exact near the limit, where a product with 1e-14 would be rounded or could underflow.
pub fn counts_as_equal(a: F64, b: F64) -> Bool { (a - b).abs() * 1e14 <= max(a.abs(), b.abs()) }

// Whether a feature's two values count as equal in every pair that these judgments name.
pub spec fn is_only_noise(records: [List<F64>], judgments: [Judgment], feature: Int) -> Bool {
  every judgment in judgments {
    is_equal_in(records, judgment.closer, feature)
      and is_equal_in(records, judgment.farther, feature)
  }
}

spec fn is_equal_in(records: [List<F64>], pair: Pair, feature: Int) -> Bool {
  a = records.get(pair.0)?.get(feature) else return false
  b = records.get(pair.1)?.get(feature) else return false
  counts_as_equal(a, b)
}
