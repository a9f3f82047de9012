import math

const records: List<List<F64>> = [[0.0, 0.0, 0.0], [3.0, 4000.0, 5.0], [0.0, 1.0, 0.0]]

fn ranked(metric: Distance) -> Text {
  ranking = rank(metric, records, [Judgment.triplet(0, 2, 1)])
  ranking.map(each => "{each.feature}: {each.share.to_fixed(2)}").join(", ")
}

test "a feature's share goes by its effect, and not by its weight" {
  // The farther pair splits 9 : 16, and the closer one is too short to count for much.
  expect ranked(Distance.weighted([1.0, 0.001, 0.0])) == "1: 0.64, 0: 0.36, 2: 0.00"
  expect ranked(Distance.projected(3, [[0.6, 0.001, 0.0], [-0.8, 0.0, 0.0]]))
    == "1: 0.64, 0: 0.36, 2: 0.00"
  expect ranked(Distance.plain(3)) == "1: 1.00, 2: 0.00, 0: 0.00"
}

test "a pair at distance zero has no shares" {
  expect ranked(Distance.weighted([0.0, 0.0, 1.0])) == "2: 1.00, 0: 0.00, 1: 0.00"
  expect ranked(Distance.weighted([0.0, 0.0, 0.0])) == "0: 0.00, 1: 0.00, 2: 0.00"
}

test "an effect that overflows is a failure, even where the features cancel out" {
  metric = Distance.projected(2, [[1.5e308, -1.5e308]])
  expect metric.between([0.0, 0.0], [1.0, 1.0]) == 0.0
  expect rank(metric, [[0.0, 0.0], [1.0, 1.0]], [Judgment.triplet(0, 0, 1)]) fails :out_of_range
}

type Levels = (u8, u8) where it.0 != it.1
type Drawn = List<(Levels, [i8; 3])> where it.size > 0

// Each anchor shares a level with its closer record, and not with its farther one.
test "a feature that barely moves any distance has barely any share" (drawn: Drawn) {
  var judged = List<List<F64>>(), judgments = List<Judgment>()
  for ((level, other), noise) in drawn {
    judgments.push(Judgment.triplet(judged.size, judged.size + 1, judged.size + 2))
    for i, x in [level, level, other] { judged.push([F64(x), F64(noise[i])]) }
  }

  for metric in [Distance.weighted([1.0, 1e-6]), Distance.projected(2, [[1.0, -1e-6]])] {
    top = rank(metric, judged, judgments)[0]
    expect top.feature == 0 and top.share > 0.999
  }
}

test "one wild record doesn't decide the ranking" {
  var judged: List<List<F64>> = List.filled_by(50, i => [F64(i), 0.0])
  judged[7][1] = each(1e3, -1e9, 1e300)
  judgments = List.filled_by(48, i => Judgment.triplet(i, i + 1, i + 2))
  top = rank(Distance.plain(2), judged, judgments)[0]
  expect top.feature == 0 and top.share > 0.9
}

fn top(metric: Distance, count: Int) -> Distance {
  keep_top(metric, count, records, [Judgment.triplet(0, 2, 1)])
}

test "the features with the largest shares are kept, and not the largest coefficients" {
  weights = Distance.weighted([1.0, 0.001, 0.1])
  expect top(weights, 1) == Distance.weighted([0.0, 0.001, 0.0])
  expect top(weights, 2) == Distance.weighted([1.0, 0.001, 0.0])
  expect top(weights, each(3, 4, Int.max_value())) == weights
}

test "a projection keeps the same features on every axis" {
  projection = Distance.projected(3, [[0.1, 0.001, -0.2], [-0.9, 0.0, 0.1]])
  expect top(projection, 1) == Distance.projected(3, [[0.0, 0.001, 0.0], [0.0, 0.0, 0.0]])
  expect top(projection, 2) == Distance.projected(3, [[0.1, 0.001, 0.0], [-0.9, 0.0, 0.0]])
}

test "a tie goes to the lower position, even if every share is zero" {
  // There are enough features that an unstable sort would show.
  judged = [List.filled(100, 0.0), List.filled_by(100, i => F64(1 + i % 2))]
  metric = Distance.weighted(List.filled(100, 1.0))
  expect keep_top(metric, 3, judged, [Judgment.triplet(0, 0, 1)])
    == Distance.weighted(List.filled_by(100, i => if i is 1 | 3 | 5 { 1.0 } else { 0.0 }))
  expect keep_top(metric, 3, judged, [])
    == Distance.weighted(List.filled_by(100, i => if i < 3 { 1.0 } else { 0.0 }))
}

test "plain distance has nothing to drop" { expect top(Distance.plain(3), 1) == Distance.plain(3) }

type Exponent = Int where -1080 <= it <= 400

test "the shares add up to 1 unless they're all 0, at any scale" (
  values: [[i8; 3]; 3],
  coefficients: [[i8; 3]; 2],
  exponent: Exponent,
) {
  // Either the records or the coefficients are scaled, and always to the smallest floats too.
  scale = each(exponent, -1074, -1070)
  (record_scale, axis_scale) = each((scale, 0), (0, scale))
  judged = values.map(row => row.map(x => F64(x).ldexp(record_scale)))
  axes = coefficients.map(row => row.map(x => F64(x).ldexp(axis_scale)))
  metric = each(Distance.plain(3), Distance.weighted(axes[0]), Distance.projected(3, axes))
  ranking = rank(metric, judged, [Judgment.triplet(0, 1, 2)])
  is_still = judged.all(record => metric.between(judged[0], record) == 0.0)
  expect ranking.all(each => 0.0 <= each.share <= 1.0)
  expect (math.sum_of(ranking, each => each.share) - F64(Int(not is_still))).abs() < 1e-12
}
