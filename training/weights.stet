// Learns a weight for each feature.

import math

import ../core/distance { Distance }
import ../core/problem { Problem }
import ./examples { Example, Examples }
import ./loss { Loss }
import ./minimize { Slope }
import ./search
import ./standing { Fit, Squares }

pub fn fit(examples: Examples, stages: [Loss], max_steps: Int) -> Fit fails Problem {
  claim if succeeds {
    result.distance.model is :weights(_)
      and result.distance.feature_count == examples.feature_count()
  }

  claim if succeeds {
    every feature in 0..examples.feature_count() {
      if examples.never_differs(feature) { result.distance.model.ignores(feature) }
    }
  }

  claim succeeds or fails :out_of_range

  best = search.best_stage(
    List.filled(examples.feature_count(), 1.0),
    stages,
    max_steps,
    (from, stage, steps) => minimize.descend(
      revived(from),
      steps,
      at => slope(at, examples.items, stage),
    ),
    at => examples.items.map(example => squares(at, example)),
  )

  // Only a weight's square matters, so the search was free to make it negative.
  Fit {
    distance: Distance.weighted(examples.in_original_units(best.point.map(weight => weight.abs()))),
    standing: best.standing,
  }
}

// A weight of 0 has no slope, so a minor feature that one stage dropped could never come back.
fn revived(weights: [F64]) -> List<F64> {
  typical = (math.dot(weights, weights) / F64(weights.size)).sqrt()
  weights.map(weight => max(weight.abs(), 0.3 * typical))
}

fn slope(weights: [F64], examples: [Example], stage: Loss) -> Slope {
  var value = 0.0, gradient = List.filled(weights.size, 0.0)
  for example in examples {
    measured = squares(weights, example)
    cost = stage.cost(measured.near, measured.far)
    if cost.value == 0.0 { continue }

    value += cost.value
    for i, weight in weights {
      (near, far) = (example.closer[i], example.farther[i])
      gradient[i] += 2.0 * weight * (cost.by_near * near * near + cost.by_far * far * far)
    }
  }

  Slope { value, gradient }
}

fn squares(weights: [F64], example: Example) -> Squares {
  Squares {
    near: squared_length(weights, example.closer),
    far: squared_length(weights, example.farther),
  }
}

fn squared_length(weights: [F64], difference: [F64]) -> F64 {
  math.sum_of_pairs(weights, difference, (weight, x) => (weight * x) * (weight * x))
}
