// Learns a linear projection onto a few axes.

import math
import random

import ../core/distance { Distance }
import ../core/problem { Problem }
import ../core/vector { add_scaled }
import ./examples { Example, Examples }
import ./loss { Loss }
import ./minimize { Slope }
import ./search { Fit }

pub fn fit(examples: Examples, stages: [Loss], max_steps: Int, max_axes: Int, seed: Int) -> Fit
    fails Problem {
  claim if succeeds {
    result.distance.model is :projection(_)
      and result.distance.feature_count == examples.feature_count()
  }

  claim if succeeds {
    every feature in 0..examples.feature_count() {
      if examples.never_differs(feature) { result.distance.model.ignores(feature) }
    }
  }

  claim succeeds or fails :out_of_range

  width = examples.feature_count()
  axis_count = min(max_axes, width)

  // The matrix holds each axis in turn.
  best = search.best_stage(
    random_axes(examples, axis_count, seed),
    stages,
    max_steps,
    examples.items.size,
    (from, stage, steps) => minimize.descend(
      from,
      steps,
      at => slope(at, axis_count, examples.items, stage),
    ),
    (at, stage) => slope(at, axis_count, examples.items, stage).value,
  )

  var axes = List<List<F64>>()
  for axis in 0..axis_count {
    invariant axes.all(each => vector.is_valid(each, width))

    axes.push(examples.in_original_units(best.point.chunk(axis, width)))
  }

  Fit { distance: Distance.projected(width, axes), standing: best.standing }
}

// Each axis starts as a random mix of the examples. Training can't change a direction in which no
// example differs, so random coefficients would leave noise there for good. The axes are made
// orthonormal, or correlated features would point them all the same way.
fn random_axes(examples: Examples, axis_count: Size, seed: Int) -> List<F64> {
  width = examples.feature_count()
  var rng = random.new(seed), matrix = List<F64>()
  for count in 0..axis_count {
    var axis = List.filled(width, 0.0)
    for example in examples.items {
      add_scaled(edit axis, rng.float() - 0.5, example.closer)
      add_scaled(edit axis, rng.float() - 0.5, example.farther)
    }

    whole = vector.length(axis)
    for earlier in 0..count {
      other = matrix.chunk(earlier, width)
      overlap = math.dot(axis, other)
      add_scaled(edit axis, -overlap, other)
    }

    // If only rounding error remains, the examples have no more directions.
    rest = vector.length(axis)
    matrix.append(axis.map(x => if rest > 1e-9 * whole { x / rest } else { 0.0 }))
  }

  matrix
}

// The axes are worked on in groups of this many, side by side. With few features, that's about
// twice as fast as a dot product for each.
const lanes = 4

simd fn slope(matrix: [F64], axis_count: Size, examples: [Example], stage: Loss) -> Slope {
  if matrix.is_empty() { return Slope { value: 0.0, gradient: [] } }

  (width, group_count) = (matrix.size / axis_count, axis_count.ceil_div(lanes))
  var columns = List.filled(group_count * width, [0.0; lanes])
  for i, x in matrix {
    (column, lane) = place(i, width)
    columns[column][lane] = x
  }

  var value = 0.0, slopes = List.filled(columns.size, [0.0; lanes])
  var points = List.filled(group_count, ([0.0; lanes], [0.0; lanes]))
  for example in examples {
    var near = 0.0, far = 0.0
    for group, edit point in points {
      var closer = [0.0; lanes], farther = [0.0; lanes]
      for i, column in columns.chunk(group, width) {
        for k in 0..lanes {
          closer[k] += column[k] * example.closer[i]
          farther[k] += column[k] * example.farther[i]
        }
      }

      for k in 0..lanes {
        near += closer[k] * closer[k]
        far += farther[k] * farther[k]
      }

      point = (closer, farther)
    }

    cost = stage.cost(near, far)
    if cost.value == 0.0 { continue }

    value += cost.value
    for group, (closer, farther) in points {
      for i, edit column in slopes[group * width..(group + 1) * width] {
        (x, y) = (2.0 * cost.by_near * example.closer[i], 2.0 * cost.by_far * example.farther[i])
        for k in 0..lanes { column[k] += closer[k] * x + farther[k] * y }
      }
    }
  }

  gradient = List.filled_by(matrix.size, i => {
    (column, lane) = place(i, width)
    slopes[column][lane]
  })

  Slope { value, gradient }
}

// The column and the lane for an entry of the matrix. A group has a column for each feature.
fn place(entry: Int, width: Int) -> (Int, Int) {
  (axis, feature) = (entry / width, entry % width)
  (axis / lanes * width + feature, axis % lanes)
}
