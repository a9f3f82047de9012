// A distance's points are as far apart as their records.

import similar { Distance }

import ../bench/draw
import ../bench/judge

// What a nearest-neighbor index would measure between two records' points.
fn indexed(metric: Distance, a: [F64], b: [F64]) -> F64 {
  (p, q) = (metric.transform(a), metric.transform(b))
  var sum = 0.0
  for i, x in p { sum += (x - q[i]) * (x - q[i]) }
  sum.sqrt()
}

fn floats(values: [i8]) -> List<F64> { values.map(x => F64(x)) }

test "where nothing rounds, points are exactly as far apart as their records" (
  a: [i8; 3],
  b: [i8; 3],
  weights: [i8; 3],
  axes: List<[i8; 3]>,
) {
  projection = Distance.projected(3, axes.map(axis => floats(axis)))
  for metric in [Distance.plain(3), Distance.weighted(floats(weights)), projection] {
    expect indexed(metric, floats(a), floats(b)) == metric.between(floats(a), floats(b))
  }
}

test "each candidate's points are as far apart as their records, but for rounding" {
  offset = each(0.0, -1e6)
  records = draw.uniform_records(30, 4, 0).map(record => record.map(x => x + offset))
  truth = Distance.projected(4, [[1.0, -1.0, 0.5, 0.0], [0.0, 0.0, 1.0, 2.0]])
  for candidate in similar.learn(
    records,
    judge.seeded_triplets(truth, records, 150, 0),
  ).candidates {
    metric = candidate.distance
    for a in records {
      // Rounding goes by how far the points are from the origin, and not from each other.
      tolerance = 1e-14 * max(metric.between(a, [0.0; 4]), metric.between([0.0; 4], [1.0; 4]))
      for b in records {
        expect (indexed(metric, a, b) - metric.between(a, b)).abs() <= tolerance
      }
    }
  }
}

test "a point has a coordinate for each feature, or for each axis" {
  record = [3.0, -4.0]
  expect Distance.plain(2).transform(record) == [3.0, -4.0]
  expect Distance.weighted([2.0, 0.0]).transform(record) == [6.0, 0.0]
  expect Distance.projected(2, [[1.0, 1.0]]).transform(record) == [-1.0]
  expect Distance.plain(3).transform(record) fails :wrong_size(3, 2)
}
