// A check that the tests of both learned distances share.

import ./minimize { Slope }

// Compares a function's gradient with finite differences of its value.
pub fn is_right(point: [F64], function: fn([F64]) -> Slope) -> Bool {
  for i, slope in function(point).gradient {
    var moved = copy point
    moved[i] += 1e-6
    above = function(moved).value
    moved[i] -= 2e-6
    if not (((above - function(moved).value) / 2e-6 - slope).abs() < 1e-4) { return false }
  }

  true
}
