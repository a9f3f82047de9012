// Takes a model through the stages of training, and keeps its best result.

import ../core/distance { Distance }
import ./loss { Loss }

// A learned distance, and its cost by the yardstick, which doesn't depend on the examples' units.
pub data Fit { distance: Distance, cost: F64 }

pub fn Fit.keep_better(edit self, take other: Fit) {
  if other.cost < @cost { self = other }
}

// Returns the best point and its cost. Each stage goes on from the one before, but its result is
// only kept if it's an improvement. Once the judgments are past a stage's target, nothing there
// holds down a feature that doesn't matter.
pub fn best_stage(
  take start: List<F64>,
  stages: [Loss],
  descend: fn([F64], Loss) -> List<F64>,
  measure: fn([F64], Loss) -> F64,
) -> (List<F64>, F64) {
  var point = start, results = List<(List<F64>, F64)>()
  for stage in stages {
    point = descend(point, stage)
    results.push((point, measure(point, loss.yardstick(stages))))
  }

  results.min_by(((_, cost)) => cost) else panic("there are stages")
}
