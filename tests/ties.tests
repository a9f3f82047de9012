// Suggested questions are ones that the judge can answer.

import random
import similar { Distance }

import ../bench/draw
import ../bench/judge

test "a judge who goes by a yes-or-no feature can answer most questions, and is learned" {
  records: List<List<F64>> =
    List.filled_by(19, i => [F64(i % 2), F64(7 * i % 101), F64(10 * (i * i % 103)), F64(i % 7)])
  asked = judge.interview(Distance.weighted([1.0, 0.0, 0.0, 0.0]), records)
  expect 120 - asked.late_ties >= 64

  report = similar.learn(records, asked.judgments)
  expect report.distance.kind() != :plain and report.score.satisfied == asked.judgments.size
  expect report.features[0].feature == 0
}

test "no more questions are ties than among random ones, if the judge goes by categories" {
  // The judge goes by the first two features, so one level in the second leaves just the first.
  levels = each([2, 1], [3, 1], [5, 1], [2, 2])
  truth =
    each(Distance.weighted([1.0, 3.0, 0.0, 0.0]), Distance.projected(4, [[1.0, -1.0, 0.0, 0.0]]))
  var rng = random.new(0), records = draw.normal_records(20, 4, edit rng)
  for edit record in records {
    for i, count in levels { record[i] = F64(rng.below(count)) }
  }

  all = similar.suggest(records, [], Int.max_value())
  tie_count = all.count(question => judge.answer(truth, records, question) is none)
  expect judge.interview(truth, records).late_ties * all.size <= 120 * tie_count
}

test "ties come last, but are still given" {
  records: List<List<F64>> = List.filled_by(12, i => [F64(i % 2), F64(i * i % 13), F64(i)])
  truth = Distance.weighted([1.0, 0.0, 0.0])
  var rng = random.new(0)
  judgments = judge.random_triplets(truth, records, 40, edit rng)
  given = similar.suggest(records, judgments, Int.max_value())
  is_tie = given.map(question => judge.answer(truth, records, question) is none)
  expect is_tie.has(false) and is_tie.has(true) and is_tie.is_sorted()
}
