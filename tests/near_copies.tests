// Ignored features that nearly repeat each other don't look influential by canceling out.

import math
import similar { Distance, Options }

import ../bench/judge

test "a height in centimeters and in rounded inches has almost no share" {
  records: List<List<F64>> = [
    [0.0, 0.0, 150.0, 59.1],
    [1.0, 7.0, 165.0, 65.0],
    [4.0, 3.0, 180.0, 70.9],
    [9.0, 10.0, 154.0, 60.6],
    [3.0, 6.0, 169.0, 66.5],
    [12.0, 2.0, 184.0, 72.4],
    [10.0, 9.0, 158.0, 62.2],
    [10.0, 5.0, 173.0, 68.1],
    [12.0, 1.0, 188.0, 74.0],
    [3.0, 8.0, 162.0, 63.8],
  ]
  judgments = judge.every_question(Distance.projected(4, [[1.0, -1.0, 0.0, 0.0]]), records)
  options = Options { seed: each(0..10), max_features: each(Int.max_value(), 2) }
  report = similar.learn(records, judgments, options)
  expect math.sum_of(report.features.filter(each => each.feature >= 2), each => each.share) < 0.05
  expect "{report.score}" == "341 of 341"
  expect report.distance.model is :projection(axes)
    and axes.all(axis => axis[2] == 0.0 and axis[3] == 0.0) == (options.max_features == 2)
}
