// Takes a model through the stages of training, and keeps its best result.

import ./loss { Loss }

// Each stage goes on from the one before, but its result is only kept if it's an improvement. Once
// the judgments are past a stage's target, nothing there holds down a feature that doesn't matter.
pub fn best_stage(
  take start: List<F64>,
  stages: [Loss],
  descend: fn([F64], Loss) -> List<F64>,
  measure: fn([F64], Loss) -> F64,
) -> List<F64> {
  var point = start, results = List<List<F64>>()
  for stage in stages {
    point = descend(point, stage)
    results.push(point)
  }

  results.min_by(each => measure(each, loss.yardstick(stages))) else panic("there are stages")
}
