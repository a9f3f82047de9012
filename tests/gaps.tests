// The gap between features that move together is learned if the judge goes by it.

import similar { Distance, Options }

import ../bench/judge

test "a judge who goes by a meeting's duration is found, from its start and end" {
  records: List<List<F64>> =
    List.filled_by(20, i => [F64(1440 * i), F64(1440 * i + 10 + 5 * (7 * i % 11)), F64(i * i % 13)])
  judgments = judge.every_question(Distance.projected(3, [[-1.0, 1.0, 0.0]]), records)
  options = Options { seed: each(0..10), max_features: each(Int.max_value(), 2) }
  report = similar.learn(records, judgments, options)
  expect report.score.total == 3118 and report.score.satisfied >= 3100
  expect report.features[2].feature == 2 and report.features[2].share < 0.01
  expect report.distance.model is :projection(axes)
    and axes.all(axis => axis[2] == 0.0) == (options.max_features == 2)
}
