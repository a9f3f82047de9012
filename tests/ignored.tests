// A feature that the judge ignores shouldn't matter to the learned distance.

import similar { Distance, Judgment }

import ../bench/draw
import ../bench/judge

test "a judge who goes only by color doesn't get a distance that goes by price" {
  var records = draw.uniform_records(60, 2, 0)
  for edit record in records { record = [record[0].round(), 100.0 * record[1]] }
  judgments = judge.seeded_triplets(Distance.weighted([1.0, 0.0]), records, 300, 0)
  learned = similar.learn(records, judgments).distance
  expect learned.between([0.0, 10.0], [0.0, 200.0]) < learned.between([0.0, 10.0], [1.0, 10.0])
}

// The answers of a judge who passes on a triplet unless one pair is over four times as far apart.
fn clear_judgments(truth: Distance, records: [List<F64>], seed: Int) -> List<Judgment> {
  judge.seeded_triplets(truth, records, 1500, seed).filter(each => {
    4.0 * judge.apart(truth, records, each.closer) < judge.apart(truth, records, each.farther)
  })
}

test "clear-cut judgments leave the ignored features little weight, even with slips" {
  seed = each(0..3)
  levels = each(2.0, 5.0, 1e6)
  feature_count = each(2, 6)
  slip_percent = each(0, 10)

  var records = draw.uniform_records(60, feature_count, seed)
  for edit record in records { record[0] = (record[0] * levels).floor() / (levels - 1.0) }
  truth = Distance.weighted([1.0] + List.filled(feature_count - 1, 0.0))
  var judgments = clear_judgments(truth, records, seed)
  for i in 0..judgments.size * slip_percent / 100 { judgments[i] = judge.reversed(judgments[i]) }

  // Every feature runs from 0 to 1, so their weights can be compared. Slips do lift the others a
  // little, since training can't know that they're slips.
  limit = if slip_percent == 0 { 0.001 } else { 0.3 }
  learned = similar.learn(records, judgments).candidates[1].distance
  expect learned.model is :weights(found) and found[1..].all(weight => weight < limit * found[0])
}

test "-9999 for an unknown value doesn't spoil what's learned about other features" {
  var records = draw.uniform_records(80, 4, 0)
  for edit record in records[..16] { record[3] = -9999.0 }
  truth = Distance.projected(4, [[1.0, -1.0, 0.0, 0.0]])
  report = similar.learn(records, judge.seeded_triplets(truth, records, 600, 0))
  expect report.score.satisfied >= 580
}

type Wildness = marker | rare_marker | two_clusters | long_tail

// Turns a number from 0 to 1 into one whose differences vary by a factor of about `size`.
fn wild(x: F64, wildness: Wildness, size: F64) -> F64 {
  match wildness {
    :marker => if x < 0.2 { -size } else { x }
    :rare_marker => if x < 0.03 { -size } else { x }
    :two_clusters => x / size + if x < 0.2 { 1.0 } else { 0.0 }
    :long_tail => size.pow(3.0 * x)
  }
}

test "the judge is followed, however wild the ignored features are" {
  truth =
    each(Distance.weighted([1.0, 0.5, 0.0, 0.0]), Distance.projected(4, [[1.0, -1.0, 0.0, 0.0]]))
  wildness = each(Wildness.all)
  size = each(1e2, 1e4, 1e9, 1e60)

  var records = draw.uniform_records(80, 4, 1)
  for edit record in records {
    for edit x in record[2..] { x = wild(x, wildness, size) }
  }

  // A typo in a feature that does matter mustn't get that one dropped too. No choice of units tells
  // it from a marker that's as rare, so there the few marked records may be misjudged.
  has_typo = each(false, true)
  if has_typo { records[0][0] *= 1e6 }
  needed = if has_typo and wildness == :rare_marker { 940 } else { 970 }

  report = similar.learn(records, judge.seeded_triplets(truth, records, 400, 1))
  fresh = judge.seeded_triplets(truth, records, 1000, 2)
  expect similar.score(report.distance, records, fresh).satisfied >= needed
  for candidate in report.candidates.filter(each => each.distance.kind() == truth.kind()) {
    expect similar.score(candidate.distance, records, fresh).satisfied >= needed
  }
}
