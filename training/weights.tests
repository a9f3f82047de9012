import ../core/judging { Judgment }
import ../bench/draw
import ../bench/judge
import ./gradient

fn truth() -> Distance { Distance.weighted([3.0, 0.0, 1.0, 0.0, 0.0]) }

fn fitted(records: [List<F64>], judgments: [Judgment]) -> Distance {
  fit(Examples.of(records, 5, judgments), Plan(0.2, 100)).distance
}

test "the gradient is the loss's" {
  records = draw.uniform_records(20, 5, 0)
  items = Examples.of(records, 5, judge.seeded_triplets(truth(), records, 30, 0)).items
  stage = loss.stages(0.2)[each(0..3)]
  expect gradient.is_right([0.5, -1.0, 2.0, 0.3, 1.0], point => slope(point, items, stage))
}

test "it recovers a judge's weights, though one answer in ten is reversed" {
  seed = each(0..5)
  records = draw.uniform_records(60, 5, seed)
  var judgments = judge.seeded_triplets(truth(), records, 400, seed)
  for edit judgment in judgments[..40] { judgment = judge.reversed(judgment) }
  expect judge.agreement_on_new_records(fitted(records, judgments), truth()) >= 0.95
}

test "a feature's unit only rescales its weight" {
  var records = draw.uniform_records(40, 5, 0)
  judgments = judge.seeded_triplets(truth(), records, 100, 0)
  before = fitted(records, judgments).between(records[0], records[1])
  unit = F64(1).ldexp(each(-700, 10, 700))
  for edit record in records { record[0] *= unit }
  expect fitted(records, judgments).between(records[0], records[1]) == before
}

test "one wild record doesn't spoil the weights" {
  var records = draw.uniform_records(60, 5, 0)
  judgments = judge.seeded_triplets(truth(), records, 400, 0)
  records[7][each(0, 1)] = 1e200
  expect judge.agreement_on_new_records(fitted(records, judgments), truth()) >= 0.95
}

test "a feature that never differs gets no weight" {
  var records = draw.uniform_records(20, 5, 0)
  for edit record in records { record[4] = 7.0 }
  learned = fitted(records, judge.seeded_triplets(truth(), records, 50, 0))
  expect learned.model is :weights(found) and found[4] == 0.0
}
