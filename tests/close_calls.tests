// A judge who never slips is learned, however close the calls are.

import similar { Distance, Options }

import ../bench/judge

test "a ranking of 99 records gives the judge's weights" {
  records: List<List<F64>> =
    List.filled_by(100, i => [F64(7 * i % 101), F64(i * i % 103), F64(100 * (37 * i % 107))])
  judgments = judge.ranking(Distance.weighted([2.0, 1.0, 0.0]), records, 0)
  report = similar.learn(records, judgments, Options { seed: each(0..10) })
  expect report.score.total == 97 and report.score.satisfied >= 93
  expect report.distance.kind() != :plain
  expect report.features[2].feature == 2 and report.features[2].share < 0.01
}
