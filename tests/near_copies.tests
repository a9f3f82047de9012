// Ignored features that are copies, or nearly so, don't look influential by canceling out.

import math
import random { Rng }
import similar { Distance, Options }

import ../bench/draw
import ../bench/judge

test "a height in centimeters and in rounded inches has almost no share" {
  records: List<List<F64>> = [
    [0.0, 0.0, 150.0, 59.1],
    [1.0, 7.0, 165.0, 65.0],
    [4.0, 3.0, 180.0, 70.9],
    [9.0, 10.0, 154.0, 60.6],
    [3.0, 6.0, 169.0, 66.5],
    [12.0, 2.0, 184.0, 72.4],
    [10.0, 9.0, 158.0, 62.2],
    [10.0, 5.0, 173.0, 68.1],
    [12.0, 1.0, 188.0, 74.0],
    [3.0, 8.0, 162.0, 63.8],
  ]
  judgments = judge.every_answer(Distance.projected(4, [[1.0, -1.0, 0.0, 0.0]]), records)
  options = Options { seed: each(0..10), max_features: each(Int.max_value(), 2) }
  report = similar.learn(records, judgments, options)
  expect math.sum_of(report.features.filter(each => each.feature >= 2), each => each.share) < 0.05
  expect "{report.score}" == "341 of 341"
  expect report.distance.model is :projection(axes)
    and axes.all(axis => axis[2] == 0.0 and axis[3] == 0.0) == (options.max_features == 2)
}

test "two copies of an irrelevant feature don't look influential by canceling out" {
  seed = each(0..4)
  var records = draw.uniform_records(50, 4, seed)
  for edit record in records { record[3] = record[2] * 1.8 + 32.0 }
  truth = Distance.projected(4, [[1.0, -1.0, 0.0, 0.0]])
  report = similar.learn(records, judge.seeded_triplets(truth, records, 300, seed))
  expect report.features.all(each => (each.share < 0.01) == (each.feature >= 2))

  // In these new records, the two are no longer copies.
  expect judge.agreement_on_new_records(report.distance, truth) >= 0.97
}

type Repeat = one_pair | two_pairs | three_copies | parts_and_total

// Features that repeat each other, but for errors of this size.
fn repeated(repeat: Repeat, error: F64, edit rng: Rng) -> List<F64> {
  (x, y) = (rng.normal(), rng.normal())
  exact: List<F64> = match repeat {
    :one_pair => [x, x]
    :two_pairs => [x, y, -x, y]
    :three_copies => [x, 2.0 * x, x]
    :parts_and_total => [x, y, x + y]
  }

  exact.map(value => value + error * rng.normal())
}

test "the judge's features come first, however the ignored ones repeat each other" {
  repeat = each(Repeat.all)
  error = each(0.05, 1e-3, 1e-7)
  (needs_gap, slip_count) = each((false, 0), (false, 40), (true, 0))

  // With `needs_gap`, the judge goes by a gap between the first two, and by a minor third feature.
  var rng = random.new(0), records = draw.normal_records(60, 3, edit rng)
  for edit record in records {
    if needs_gap { record[1] = record[0] + 0.01 * record[1] }
    record.append(repeated(repeat, error, edit rng))
  }

  rest = List.filled(records[0].size - 3, 0.0)
  third = if needs_gap { 0.005 } else { 1.0 }
  truth = Distance.projected(records[0].size, [[1.0, -1.0, 0.0] + rest, [0.0, 0.0, third] + rest])
  var judgments = judge.random_triplets(truth, records, 400, edit rng)
  for edit judgment in judgments[..slip_count] { judgment = judge.reversed(judgment) }
  expect similar.learn(records, judgments).features[..3].all(each => each.feature < 3)
}

test "of two near-copies, the one that the judge goes by comes first, given enough judgments" {
  used = each(2, 3)
  var rng = random.new(each(0..3)), records = draw.normal_records(100, 2, edit rng)
  for edit record in records { record.append(repeated(:one_pair, 0.05, edit rng)) }
  truth = Distance.projected(4, [[1.0, -1.0, F64(Int(used == 2)), F64(Int(used == 3))]])
  last = similar.learn(records, judge.random_triplets(truth, records, 2000, edit rng)).features[3]
  expect last.feature == 5 - used and last.share < 0.05
}
