const records: List<List<F64>> = [[0.0, 0.0, 0.0], [3.0, 4000.0, 5.0], [0.0, 1.0, 0.0]]

fn ranked(metric: Distance) -> Text {
  ranking = rank(metric, records, [Judgment.triplet(0, 2, 1)])
  ranking.map(each => "{each.feature}: {each.share.to_fixed(2)}").join(", ")
}

test "a feature's share goes by its effect, and not by its weight" {
  // The two pairs split 9 : 16 and 0 : 1.
  expect ranked(Distance.weighted([1.0, 0.001, 0.0])) == "1: 0.82, 0: 0.18, 2: 0.00"
  expect ranked(Distance.projected(3, [[0.6, 0.001, 0.0], [-0.8, 0.0, 0.0]]))
    == "1: 0.82, 0: 0.18, 2: 0.00"
  expect ranked(Distance.plain(3)) == "1: 1.00, 2: 0.00, 0: 0.00"
}

test "a pair at distance zero has no shares" {
  expect ranked(Distance.weighted([0.0, 0.0, 1.0])) == "2: 1.00, 0: 0.00, 1: 0.00"
  expect ranked(Distance.weighted([0.0, 0.0, 0.0])) == "0: 0.00, 1: 0.00, 2: 0.00"
}

test "an effect that overflows is a failure, even where the features cancel out" {
  metric = Distance.projected(2, [[1.5e308, -1.5e308]])
  expect metric.between([0.0, 0.0], [1.0, 1.0]) == 0.0
  expect rank(metric, [[0.0, 0.0], [1.0, 1.0]], [Judgment.triplet(0, 0, 1)]) fails :out_of_range
}
