// Measures the examples through a projection's matrix, which holds each axis in turn. Training
// spends most of its time here, so the loops are tuned by hand.

import ./examples { Example }
import ./loss { Loss }
import ./minimize { Slope }

// The axes are worked on in groups of this many, side by side. With few features, that's about
// twice as fast as a dot product for each.
const lanes = 4

pub simd fn slope(matrix: [F64], axis_count: Size, examples: [Example], stage: Loss) -> Slope {
  if matrix.is_empty() { return Slope { value: 0.0, gradient: [] } }

  (width, group_count) = (matrix.size / axis_count, axis_count.ceil_div(lanes))
  var columns = List.filled(group_count * width, [0.0; lanes])
  for i, x in matrix {
    (column, lane) = place(i, width)
    columns[column][lane] = x
  }

  var value = 0.0, slopes = List.filled(columns.size, [0.0; lanes])
  var points = List.filled(group_count, ([0.0; lanes], [0.0; lanes]))
  for example in examples {
    var near = 0.0, far = 0.0
    for group, edit point in points {
      var closer = [0.0; lanes], farther = [0.0; lanes]
      for i, column in columns.chunk(group, width) {
        for k in 0..lanes {
          closer[k] += column[k] * example.closer[i]
          farther[k] += column[k] * example.farther[i]
        }
      }

      for k in 0..lanes {
        near += closer[k] * closer[k]
        far += farther[k] * farther[k]
      }

      point = (closer, farther)
    }

    cost = stage.cost(near, far)
    if cost.value == 0.0 { continue }

    value += cost.value
    for group, (closer, farther) in points {
      for i, edit column in slopes[group * width..(group + 1) * width] {
        (x, y) = (2.0 * cost.by_near * example.closer[i], 2.0 * cost.by_far * example.farther[i])
        for k in 0..lanes { column[k] += closer[k] * x + farther[k] * y }
      }
    }
  }

  gradient = List.filled_by(matrix.size, i => {
    (column, lane) = place(i, width)
    slopes[column][lane]
  })

  Slope { value, gradient }
}

// The column and the lane for an entry of the matrix. A group has a column for each feature.
fn place(entry: Int, width: Int) -> (Int, Int) {
  (axis, feature) = (entry / width, entry % width)
  (axis / lanes * width + feature, axis % lanes)
}
