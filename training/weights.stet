// Learns a weight for each feature.

import math

import ../core/distance { Distance }
import ../core/problem { Problem }
import ./examples { Example, Examples }
import ./loss { Loss }
import ./minimize { Slope }
import ./search { Plan, Trainee }
import ./standing { Fit, Squares }

pub fn fit(examples: Examples, plan: Plan) -> Fit fails Problem {
  claim if succeeds {
    result.distance.model is :weights(_)
      and result.distance.feature_count == examples.feature_count()
  }

  claim if succeeds {
    every feature in 0..examples.feature_count() {
      if examples.never_differs(feature) { result.distance.model.ignores(feature) }
    }
  }

  claim succeeds or fails :out_of_range

  equal = List.filled(examples.feature_count(), 1.0)
  best = plan.best_stage(Weigher { examples: examples.items }, equal)

  // Only a weight's square matters, so the search was free to make it negative.
  Fit {
    distance: Distance.weighted(examples.in_original_units(best.point.map(weight => weight.abs()))),
    standing: best.standing,
  }
}

// The weights as training sees them: a point has one for each feature.
data Weigher { examples: [Example] }

Weigher is Trainee {
  fn descend(self, from: [F64], stage: Loss, max_steps: Int) -> List<F64> {
    minimize.descend(revived(from), max_steps, point => slope(point, @examples, stage))
  }

  fn measure(self, point: [F64]) -> List<Squares> {
    @examples.map(example => squares(point, example))
  }
}

// Each stage starts every weight at no less than this share of the typical one. A weight's slope is
// in proportion to it, so a much smaller share would hardly revive it, and one near 1 would undo
// what the last stage learned. The exact figure is a compromise, and isn't derived from anything.
const least_start = 0.3

// A weight of 0 has no slope, so a minor feature that one stage dropped could never come back.
fn revived(weights: [F64]) -> List<F64> {
  typical = (math.dot(weights, weights) / F64(weights.size)).sqrt()
  weights.map(weight => max(weight.abs(), least_start * typical))
}

fn slope(weights: [F64], examples: [Example], stage: Loss) -> Slope {
  var value = 0.0, gradient = List.filled(weights.size, 0.0)
  for example in examples {
    measured = squares(weights, example)
    cost = stage.cost(measured.near, measured.far)
    if cost.value == 0.0 { continue }

    value += cost.value
    for i, weight in weights {
      (near, far) = (example.closer[i], example.farther[i])
      gradient[i] += 2.0 * weight * (cost.by_near * near * near + cost.by_far * far * far)
    }
  }

  Slope { value, gradient }
}

fn squares(weights: [F64], example: Example) -> Squares {
  Squares {
    near: squared_length(weights, example.closer),
    far: squared_length(weights, example.farther),
  }
}

fn squared_length(weights: [F64], difference: [F64]) -> F64 {
  math.sum_of_pairs(weights, difference, (weight, x) => (weight * x) * (weight * x))
}
