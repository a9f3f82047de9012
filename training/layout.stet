// How a point of the search stands for a projection's matrix. For each axis in turn, the point has
// a coefficient for each feature, and then one for each gap. Only a gap's own coefficient can move
// an axis across it, and that's in a unit that suits the gap. A gap that's shut has no effect.

import math

import ../core/vector { add_scaled, without }

pub type Layout {
  pub readonly width: Size,
  pub readonly axis_count: Size,
  // A gap that's shut is all zeros.
  gaps: List<List<F64>>,
  // Orthonormal directions that span the gaps, whether they're open or shut.
  across: List<List<F64>>,
}

pub fn Layout.new(width: Size, axis_count: Size, take gaps: List<List<F64>>) -> Layout {
  var across = List<List<F64>>()
  for gap in gaps {
    // The second pass takes out the first one's rounding error.
    rest = without(without(gap, across), across)
    length = vector.length(rest)
    across.push(rest.map(x => x / length))
  }

  Layout { width, axis_count, gaps, across }
}

pub fn Layout.open_count(self) -> Int { @gaps.count(gap => gap.any(x => x != 0.0)) }

pub fn Layout.with_all_shut(self) -> Layout {
  Layout { ..self, gaps: @gaps.map(_ => List.filled(@width, 0.0)) }
}

// A gap is minor if its coefficients are under this share of a point's length.
const minor = 0.2

pub fn Layout.with_minor_shut(self, point: [F64]) -> Layout {
  var layout = copy self
  for i, edit gap in layout.gaps {
    own = List.filled_by(@axis_count, axis => point.chunk(axis, @width + @gaps.size)[@width + i])
    if vector.length(own) < minor * vector.length(point) { gap.fill(0.0) }
  }

  layout
}

// The matrix that a point stands for, which holds each axis in turn.
pub fn Layout.matrix(self, point: [F64]) -> List<F64> {
  var matrix = List<F64>()
  for axis in 0..@axis_count {
    own = point.chunk(axis, @width + @gaps.size)
    var row = without(own[..@width], @across)
    for i, gap in @gaps { add_scaled(edit row, own[@width + i], gap) }
    matrix.append(row)
  }

  matrix
}

// Turns a gradient by the matrix into one by the point.
pub fn Layout.gradient(self, by_matrix: [F64]) -> List<F64> {
  var by_point = List<F64>()
  for axis in 0..@axis_count { by_point.append(@coordinates(by_matrix.chunk(axis, @width))) }
  by_point
}

// What each of an axis's coefficients is multiplied by, in measuring this difference.
pub fn Layout.coordinates(self, difference: [F64]) -> List<F64> {
  without(difference, @across) + @gaps.map(gap => math.dot(gap, difference))
}
