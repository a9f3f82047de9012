// Learns a linear projection onto a few axes.

import math
import random

import ../core/distance { Distance }
import ../core/problem { Problem }
import ./examples { Example, Examples }
import ./loss { Loss }
import ./minimize { Slope }

pub fn fit(
  examples: Examples,
  stages: [Loss],
  max_steps: Size,
  max_axes: Size,
  seed: Int,
) -> Distance fails Problem {
  width = examples.feature_count()
  axis_count = min(max_axes, width)

  // The matrix holds each axis in turn. Axes that started alike would stay alike.
  var rng = random.new(seed)
  var matrix = List.filled_by(axis_count * width, _ => rng.float() - 0.5)
  for stage in stages {
    matrix =
      minimize.descend(matrix, max_steps, point => slope(point, axis_count, examples.items, stage))
  }

  var axes = List<List<F64>>()
  for axis in 0..axis_count {
    axes.push(examples.in_original_units(matrix.chunk(axis, width)))
  }

  Distance.projected(width, axes)
}

fn slope(matrix: [F64], axis_count: Size, examples: [Example], stage: Loss) -> Slope {
  var value = 0.0, gradient = List.filled(matrix.size, 0.0)
  var near = List.filled(axis_count, 0.0), far = List.filled(axis_count, 0.0)
  for example in examples {
    width = example.closer.size
    for axis in 0..axis_count {
      near[axis] = math.dot(matrix.chunk(axis, width), example.closer)
      far[axis] = math.dot(matrix.chunk(axis, width), example.farther)
    }

    cost = stage.cost(math.dot(near, near), math.dot(far, far))
    if cost.value == 0.0 { continue }

    value += cost.value
    for axis in 0..axis_count {
      edit row = gradient[axis * width..(axis + 1) * width]
      add_scaled(edit row, 2.0 * cost.by_near * near[axis], example.closer)
      add_scaled(edit row, 2.0 * cost.by_far * far[axis], example.farther)
    }
  }

  Slope { value, gradient }
}

fn add_scaled(edit row: [F64], scale: F64, addend: [F64]) {
  require row.size == addend.size

  for i, x in addend { row[i] += scale * x }
}
