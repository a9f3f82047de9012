// Learns a linear projection onto a few axes.

import random

import ../core/distance { Distance }
import ../core/problem { Problem }
import ../core/vector { add_scaled }
import ./examples { Example, Examples }
import ./gaps
import ./layout { Layout }
import ./loss { Loss }
import ./minimize { Slope }
import ./search { Fit, Standing, Trial }

pub fn fit(examples: Examples, stages: [Loss], max_steps: Int, max_axes: Int, seed: Int) -> Fit
    fails Problem {
  claim if succeeds {
    result.distance.model is :projection(_)
      and result.distance.feature_count == examples.feature_count()
  }

  claim if succeeds {
    every feature in 0..examples.feature_count() {
      if examples.never_differs(feature) { result.distance.model.ignores(feature) }
    }
  }

  claim succeeds or fails :out_of_range

  width = examples.feature_count()
  axis_count = min(max_axes, width)

  best = Task { examples: examples.items, width, axis_count, stages, max_steps, seed }.solve()
  matrix = best.layout.matrix(best.trial.point)

  var axes = List<List<F64>>()
  for axis in 0..axis_count {
    invariant axes.all(each => vector.is_valid(each, width))

    axes.push(examples.in_original_units(matrix.chunk(axis, width)))
  }

  Fit { distance: Distance.projected(width, axes), standing: best.trial.standing }
}

data Task {
  examples: [Example],
  width: Size,
  axis_count: Size,
  stages: [Loss],
  max_steps: Int,
  seed: Int,
}

data Solution { layout: Layout, trial: Trial }

// A gap is only used if it earns its place. Even a trace of one takes large coefficients that
// cancel out, and those would make its features look influential.
fn Task.solve(self) -> Solution {
  layout = Layout(@width, @axis_count, gaps.find(@examples, @width))
  shut = @train(layout.with_all_shut())
  if layout.open_count() == 0 or not shut.trial.standing.has_room(@examples.size) { return shut }

  open = @pruned(@train(layout))
  if open.is_clearly_better(shut) { open } else { shut }
}

// Shuts the minor gaps, unless they're missed even after the rest has had a stage to adjust.
fn Task.pruned(self, take full: Solution) -> Solution {
  layout = full.layout.with_minor_shut(full.trial.point)
  if not (0 < layout.open_count() < full.layout.open_count()) { return full }

  stage = full.trial.stage
  point = minimize.descend(full.trial.point, @max_steps, at => @slope(layout, at, stage))
  standing = Standing.of(@stages, each => @slope(layout, point, each).value)
  fewer = Solution { layout, trial: Trial { point, stage, standing } }
  if full.is_clearly_better(fewer) { full } else { fewer }
}

// Each open gap counts as a miss, since its coefficients could satisfy one more example by chance.
fn Solution.is_clearly_better(self, other: Solution) -> Bool {
  extra = @layout.open_count() - other.layout.open_count()
  @trial.standing.with_more_misses(extra).misses_clearly_fewer(other.trial.standing)
}

fn Task.train(self, take layout: Layout) -> Solution {
  trial = search.best_stage(
    @random_start(layout),
    @stages,
    @max_steps,
    @examples.size,
    (from, stage, steps) => minimize.descend(from, steps, at => @slope(layout, at, stage)),
    (at, stage) => @slope(layout, at, stage).value,
  )

  Solution { layout, trial }
}

// Each axis starts as a random mix of the examples. Training can't change a direction in which no
// example differs, so random coefficients would leave noise there for good. The axes are made
// orthonormal, or correlated features would point them all the same way.
fn Task.random_start(self, layout: Layout) -> List<F64> {
  var rng = random.new(@seed), axes = List<List<F64>>()
  for _ in 0..@axis_count {
    var mix = List.filled(@width, 0.0)
    for example in @examples {
      add_scaled(edit mix, rng.float() - 0.5, example.closer)
      add_scaled(edit mix, rng.float() - 0.5, example.farther)
    }

    // If only rounding error remains, the examples have no more directions.
    whole = layout.coordinates(mix)
    rest = vector.without(whole, axes)
    (length, least) = (vector.length(rest), 1e-9 * vector.length(whole))
    axes.push(rest.map(x => if length > least { x / length } else { 0.0 }))
  }

  axes.flat_map(axis => axis)
}

fn Task.slope(self, layout: Layout, point: [F64], stage: Loss) -> Slope {
  by_matrix = slope(layout.matrix(point), @axis_count, @examples, stage)
  Slope { value: by_matrix.value, gradient: layout.gradient(by_matrix.gradient) }
}

// The axes are worked on in groups of this many, side by side. With few features, that's about
// twice as fast as a dot product for each.
const lanes = 4

simd fn slope(matrix: [F64], axis_count: Size, examples: [Example], stage: Loss) -> Slope {
  if matrix.is_empty() { return Slope { value: 0.0, gradient: [] } }

  (width, group_count) = (matrix.size / axis_count, axis_count.ceil_div(lanes))
  var columns = List.filled(group_count * width, [0.0; lanes])
  for i, x in matrix {
    (column, lane) = place(i, width)
    columns[column][lane] = x
  }

  var value = 0.0, slopes = List.filled(columns.size, [0.0; lanes])
  var points = List.filled(group_count, ([0.0; lanes], [0.0; lanes]))
  for example in examples {
    var near = 0.0, far = 0.0
    for group, edit point in points {
      var closer = [0.0; lanes], farther = [0.0; lanes]
      for i, column in columns.chunk(group, width) {
        for k in 0..lanes {
          closer[k] += column[k] * example.closer[i]
          farther[k] += column[k] * example.farther[i]
        }
      }

      for k in 0..lanes {
        near += closer[k] * closer[k]
        far += farther[k] * farther[k]
      }

      point = (closer, farther)
    }

    cost = stage.cost(near, far)
    if cost.value == 0.0 { continue }

    value += cost.value
    for group, (closer, farther) in points {
      for i, edit column in slopes[group * width..(group + 1) * width] {
        (x, y) = (2.0 * cost.by_near * example.closer[i], 2.0 * cost.by_far * example.farther[i])
        for k in 0..lanes { column[k] += closer[k] * x + farther[k] * y }
      }
    }
  }

  gradient = List.filled_by(matrix.size, i => {
    (column, lane) = place(i, width)
    slopes[column][lane]
  })

  Slope { value, gradient }
}

// The column and the lane for an entry of the matrix. A group has a column for each feature.
fn place(entry: Int, width: Int) -> (Int, Int) {
  (axis, feature) = (entry / width, entry % width)
  (axis / lanes * width + feature, axis % lanes)
}
