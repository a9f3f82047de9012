// How a point of the search stands for a projection's matrix. For each axis in turn, the point has
// a coefficient for each feature, and then one for each gap. Only a gap's own coefficient can move
// an axis across it, and that's in a unit that suits the gap.

import math

import ../core/vector { add_scaled, without }

// An open gap holds its mix of the features. A shut one keeps its place in a point, with no effect.
type Gap = open(List<F64>) | shut

pub type Layout {
  pub readonly width: Size,
  pub readonly axis_count: Size,
  gaps: List<Gap>,
  // Orthonormal directions that span the gaps, whether they're open or shut.
  across: List<List<F64>>,
}

// One axis's part of a point.
data Axis { by_feature: [F64], by_gap: [F64] }

// Every gap starts out open.
pub fn Layout.new(width: Size, axis_count: Size, mixes: [List<F64>]) -> Layout {
  var across = List<List<F64>>()
  for mix in mixes {
    // The second pass takes out the first one's rounding error.
    rest = without(without(mix, across), across)
    length = vector.length(rest)
    across.push(rest.map(x => x / length))
  }

  Layout { width, axis_count, gaps: mixes.map(mix => Gap.open(mix)), across }
}

pub fn Layout.open_count(self) -> Int { @gaps.count(gap => gap is :open(_)) }

// The same layout, with the gaps at some positions shut.
pub fn Layout.shutting(self, should_shut: fn(Int) -> Bool) -> Layout {
  var layout = copy self
  for position, edit gap in layout.gaps {
    if should_shut(position) { gap = :shut }
  }

  layout
}

// A point's coefficient for one gap, on each axis.
pub fn Layout.on_each_axis(self, point: [F64], gap: Int) -> List<F64> {
  List.filled_by(@axis_count, axis => @axis_of(point, axis).by_gap[gap])
}

// The matrix that a point stands for, which holds each axis in turn.
pub fn Layout.matrix(self, point: [F64]) -> List<F64> {
  var matrix = List<F64>()
  for axis in 0..@axis_count {
    Axis { by_feature, by_gap } = @axis_of(point, axis)
    var row = without(by_feature, @across)
    for i, gap in @gaps {
      match gap {
        :open(mix) => add_scaled(edit row, by_gap[i], mix)
        // Adding 0 can turn a -0 into 0, so without this some learned zeros would change sign.
        :shut => for edit x in row { x += by_gap[i] * 0.0 }
      }
    }

    matrix.append(row)
  }

  matrix
}

// Turns a gradient by the matrix into one by the point.
pub fn Layout.gradient(self, by_matrix: [F64]) -> List<F64> {
  var by_point = List<F64>()
  for axis in 0..@axis_count { by_point.append(@coordinates(by_matrix.chunk(axis, @width))) }
  by_point
}

// What each of an axis's coefficients is multiplied by, in measuring this difference.
pub fn Layout.coordinates(self, difference: [F64]) -> List<F64> {
  without(difference, @across) + @gaps.map(gap => match gap {
    :open(mix) => math.dot(mix, difference)
    :shut => 0.0
  })
}

fn Layout.axis_of(self, point: [F64], axis: Int) -> Axis {
  own = point.chunk(axis, @width + @gaps.size)
  Axis { by_feature: own[..@width], by_gap: own[@width..] }
}
