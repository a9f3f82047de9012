// The laws of a distance that take more than one call to state. This file is only here for its
// proofs. Each holds for every Distance, whether it was learned, built by hand or loaded.

import ./core/distance { Distance }
import ./core/vector

// Either both directions are refused, or both give the same number.
pub fn is_symmetric(metric: Distance, a: [F64], b: [F64]) -> Bool {
  claim result

  proof {
    if a.size == b.size { vector.difference_is_symmetric(a, b) }
  }

  there: F64? = metric.between(a, b) catch _ { none }
  back: F64? = metric.between(b, a) catch _ { none }
  there == back
}

pub fn distance_to_itself(metric: Distance, record: [F64]) -> F64 {
  claim if record.size == metric.feature_count and record.all(x => x.is_finite()) {
    succeeds and result == 0.0
  }

  metric.between(record, record)
}
