import math

import ../bench/draw
import ../bench/judge
import ../core/distance { Distance }
import ./examples { Examples }
import ./gradient

test "the value is the loss, and the gradient is its own, for any number of axes" {
  truth = Distance.projected(5, [[1.0, -1.0, 0.0, 0.0, 0.0], [0.0, 0.0, 0.5, 0.5, 0.0]])
  records = draw.uniform_records(20, 5, 0)
  items = Examples.of(records, 5, judge.seeded_triplets(truth, records, 30, 0)).items
  stage = loss.stages(0.2)[each(0..3)]
  axes = draw.uniform_records(each(1, 2, 4, 5, 9), 5, 1)
  matrix = axes.flat_map(axis => axis)
  expect gradient.is_right(matrix, point => slope(point, axes.size, items, stage))

  (metric, origin) = (Distance.projected(5, axes), [0.0; 5])
  costs = items.map(
    item => stage.cost(
      metric.between(origin, item.closer).powi(2),
      metric.between(origin, item.farther).powi(2),
    )
  )
  expect (
    slope(matrix, axes.size, items, stage).value - math.sum_of(costs, cost => cost.value)
  ).abs() < 1e-12

  // `measure` has to see just what `slope` does.
  var total = 0.0
  for each in measure(matrix, axes.size, items) { total += stage.cost(each.near, each.far).value }
  expect total == slope(matrix, axes.size, items, stage).value
}
