// Suggested questions are ones that the judge can answer.

import similar { Distance }

import ../bench/judge

test "a judge who goes by a yes-or-no feature can answer most questions, and is learned" {
  records: List<List<F64>> =
    List.filled_by(19, i => [F64(i % 2), F64(7 * i % 101), F64(10 * (i * i % 103)), F64(i % 7)])
  asked = judge.interview(Distance.weighted([1.0, 0.0, 0.0, 0.0]), records)
  expect 120 - asked.late_ties >= 64

  report = similar.learn(records, asked.judgments)
  expect report.distance.kind() != :plain and report.score.satisfied == asked.judgments.size
  expect report.features[0].feature == 0
}
