// How a point of the search stands for a projection's matrix. For each axis in turn, the point has
// a coefficient for each feature, and then one for each gap. Only a gap's own coefficient can move
// an axis across it, and that's in a unit that suits the gap.

import math

import ../core/vector { add_scaled, without }

pub type Layout {
  width: Size,
  axis_count: Size,
  gaps: List<List<F64>>,
  // Orthonormal directions that span the gaps.
  across: List<List<F64>>,
}

pub fn Layout.new(width: Size, axis_count: Size, take gaps: List<List<F64>>) -> Layout {
  var across = List<List<F64>>()
  for gap in gaps {
    // The second pass takes out the first one's rounding error.
    rest = without(without(gap, across), across)
    length = vector.length(rest)
    across.push(rest.map(x => x / length))
  }

  Layout { width, axis_count, gaps, across }
}

pub fn Layout.gap_count(self) -> Size { @gaps.size }

// The matrix that a point stands for, which holds each axis in turn.
pub fn Layout.matrix(self, point: [F64]) -> List<F64> {
  var matrix = List<F64>()
  for axis in 0..@axis_count {
    own = point.chunk(axis, @width + @gaps.size)
    var row = without(own[..@width], @across)
    for i, gap in @gaps { add_scaled(edit row, own[@width + i], gap) }
    matrix.append(row)
  }

  matrix
}

// Turns a gradient by the matrix into one by the point.
pub fn Layout.gradient(self, by_matrix: [F64]) -> List<F64> {
  var by_point = List<F64>()
  for axis in 0..@axis_count { by_point.append(@coordinates(by_matrix.chunk(axis, @width))) }
  by_point
}

// What each of an axis's coefficients is multiplied by, in measuring this difference.
pub fn Layout.coordinates(self, difference: [F64]) -> List<F64> {
  without(difference, @across) + @gaps.map(gap => math.dot(gap, difference))
}
