// Learns a linear projection onto a few axes.

import math
import random

import ../core/distance { Distance }
import ../core/problem { Problem }
import ../core/vector
import ./examples { Example, Examples }
import ./loss { Loss }
import ./minimize { Slope }
import ./search { Fit }

pub fn fit(examples: Examples, stages: [Loss], max_steps: Int, max_axes: Int, seed: Int) -> Fit
    fails Problem {
  claim if succeeds {
    result.distance.model is :projection(_)
      and result.distance.feature_count == examples.feature_count()
  }

  claim if succeeds {
    every feature in 0..examples.feature_count() {
      if examples.never_differs(feature) { result.distance.model.ignores(feature) }
    }
  }

  claim succeeds or fails :out_of_range

  width = examples.feature_count()
  axis_count = min(max_axes, width)

  // The matrix holds each axis in turn.
  best = search.best_stage(
    random_axes(examples, axis_count, seed),
    stages,
    max_steps,
    examples.items.size,
    (from, stage, steps) => minimize.descend(
      from,
      steps,
      at => slope(at, axis_count, examples.items, stage),
    ),
    (at, stage) => slope(at, axis_count, examples.items, stage).value,
  )

  var axes = List<List<F64>>()
  for axis in 0..axis_count {
    invariant axes.all(each => vector.is_valid(each, width))

    axes.push(examples.in_original_units(best.point.chunk(axis, width)))
  }

  Fit { distance: Distance.projected(width, axes), standing: best.standing }
}

// Each axis starts as a random mix of the examples. Training can't change a direction in which no
// example differs, so random coefficients would leave noise there for good. The axes are made
// orthonormal, or correlated features would point them all the same way.
fn random_axes(examples: Examples, axis_count: Size, seed: Int) -> List<F64> {
  width = examples.feature_count()
  var rng = random.new(seed), matrix = List<F64>()
  for count in 0..axis_count {
    var axis = List.filled(width, 0.0)
    for example in examples.items {
      add_scaled(edit axis, rng.float() - 0.5, example.closer)
      add_scaled(edit axis, rng.float() - 0.5, example.farther)
    }

    whole = vector.length(axis)
    for earlier in 0..count {
      other = matrix.chunk(earlier, width)
      overlap = math.dot(axis, other)
      add_scaled(edit axis, -overlap, other)
    }

    // If only rounding error remains, the examples have no more directions.
    rest = vector.length(axis)
    matrix.append(axis.map(x => if rest > 1e-9 * whole { x / rest } else { 0.0 }))
  }

  matrix
}

fn slope(matrix: [F64], axis_count: Size, examples: [Example], stage: Loss) -> Slope {
  var value = 0.0, gradient = List.filled(matrix.size, 0.0)
  var near = List.filled(axis_count, 0.0), far = List.filled(axis_count, 0.0)
  for example in examples {
    width = example.closer.size
    for axis in 0..axis_count {
      near[axis] = math.dot(matrix.chunk(axis, width), example.closer)
      far[axis] = math.dot(matrix.chunk(axis, width), example.farther)
    }

    cost = stage.cost(math.dot(near, near), math.dot(far, far))
    if cost.value == 0.0 { continue }

    value += cost.value
    for axis in 0..axis_count {
      edit row = gradient[axis * width..(axis + 1) * width]
      add_scaled(edit row, 2.0 * cost.by_near * near[axis], example.closer)
      add_scaled(edit row, 2.0 * cost.by_far * far[axis], example.farther)
    }
  }

  Slope { value, gradient }
}

fn add_scaled(edit row: [F64], scale: F64, addend: [F64]) {
  require row.size == addend.size

  for i, x in addend { row[i] += scale * x }
}
