// Measures the examples through a projection's matrix, which holds each axis in turn. Training
// spends most of its time here, so the loops are tuned by hand.

import ./examples { Example }
import ./loss { Loss }
import ./minimize { Slope }
import ./standing { Squares }

// The axes are worked on in groups of this many, side by side. With few features, that's about
// twice as fast as a dot product for each.
const lanes = 4

type Lanes = [F64; lanes]

pub simd fn measure(matrix: [F64], axis_count: Size, examples: [Example]) -> List<Squares> {
  if matrix.is_empty() { return examples.map(_ => Squares { near: 0.0, far: 0.0 }) }

  (width, group_count) = (matrix.size / axis_count, axis_count.ceil_div(lanes))
  columns = in_columns(matrix, width, group_count)
  var points = List.filled(group_count, ([0.0; lanes], [0.0; lanes])), measured = List<Squares>()
  for example in examples { measured.push(project(example, columns, width, edit points)) }
  measured
}

pub simd fn slope(matrix: [F64], axis_count: Size, examples: [Example], stage: Loss) -> Slope {
  if matrix.is_empty() { return Slope { value: 0.0, gradient: [] } }

  (width, group_count) = (matrix.size / axis_count, axis_count.ceil_div(lanes))
  columns = in_columns(matrix, width, group_count)
  var value = 0.0, slopes = List.filled(columns.size, [0.0; lanes])
  var points = List.filled(group_count, ([0.0; lanes], [0.0; lanes]))
  for example in examples {
    Squares { near, far } = project(example, columns, width, edit points)
    cost = stage.cost(near, far)
    if cost.value == 0.0 { continue }

    value += cost.value
    for group, (closer, farther) in points {
      for i, edit column in slopes[group * width..(group + 1) * width] {
        (x, y) = (2.0 * cost.by_near * example.closer[i], 2.0 * cost.by_far * example.farther[i])
        for k in 0..lanes { column[k] += closer[k] * x + farther[k] * y }
      }
    }
  }

  gradient = List.filled_by(matrix.size, i => {
    (column, lane) = place(i, width)
    slopes[column][lane]
  })

  Slope { value, gradient }
}

// Measures an example, and leaves in `points` where each group of axes puts its two differences.
inline fn project(
  example: Example,
  columns: [Lanes],
  width: Size,
  edit points: [(Lanes, Lanes)],
) -> Squares {
  var near = 0.0, far = 0.0
  for group, edit point in points {
    var closer = [0.0; lanes], farther = [0.0; lanes]
    for i, column in columns.chunk(group, width) {
      for k in 0..lanes {
        closer[k] += column[k] * example.closer[i]
        farther[k] += column[k] * example.farther[i]
      }
    }

    for k in 0..lanes {
      near += closer[k] * closer[k]
      far += farther[k] * farther[k]
    }

    point = (closer, farther)
  }

  Squares { near, far }
}

fn in_columns(matrix: [F64], width: Size, group_count: Size) -> List<Lanes> {
  var columns = List.filled(group_count * width, [0.0; lanes])
  for i, x in matrix {
    (column, lane) = place(i, width)
    columns[column][lane] = x
  }

  columns
}

// The column and the lane for an entry of the matrix. A group has a column for each feature.
fn place(entry: Int, width: Int) -> (Int, Int) {
  (axis, feature) = (entry / width, entry % width)
  (axis / lanes * width + feature, axis % lanes)
}
