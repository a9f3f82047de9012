// A limit on how many features a learned distance uses.

import json
import similar { Distance, Judgment, Options, Report }

import ../core/influence
import ../bench/draw
import ../bench/judge
import ./readme

fn limited(records: [List<F64>], judgments: [Judgment], max_features: similar.Positive) -> Report {
  similar.learn(records, judgments, Options { max_features })
}

// This is the function that README.md shows.
fn needed_features(distance: Distance) -> List<Int> {
  List.filled_by(distance.feature_count, i => Int(i)).filter(feature => match distance.model {
    :plain => true
    :weights(weights) => weights[feature] != 0.0
    :projection(axes) => axes.any(axis => axis[feature] != 0.0)
  })
}

// A feature's weight, or its coefficient on each axis.
fn coefficients(distance: Distance, feature: Int) -> List<F64> {
  match distance.model {
    :plain => []
    :weights(weights) => [weights[feature]]
    :projection(axes) => axes.map(axis => axis[feature])
  }
}

fn is_same(a: Report, b: Report) -> Bool {
  a.distance == b.distance
    and a.score == b.score
    and a.candidates == b.candidates
    and a.held_back == b.held_back
    and a.features == b.features
    and a.unreconciled == b.unreconciled
}

test "README.md's example only needs the sweetness" {
  report = limited(readme.records, readme.judgments, 1)
  expect report.distance.kind() == :weights and "{report.score}" == "5 of 5"
  expect needed_features(report.distance) == [1]
  expect report.features
    == [similar.Influence { feature: 1, share: 1.0 }, similar.Influence { feature: 0, share: 0.0 }]
  expect report.distance.between([90.0, 1.0], [10.0, 1.0]) == 0.0
  expect similar.learn(readme.records, readme.judgments).distance.between([90.0, 1.0], [10.0, 1.0])
    > 0.0
}

test "a limit that's at least the number of features changes nothing" {
  report = limited(readme.records, readme.judgments, each(2, 1_000_000_000_000))
  expect is_same(report, similar.learn(readme.records, readme.judgments))
}

test "plain distance is left as it is" {
  report = limited(readme.records, [], 1)
  expect report.distance == Distance.plain(2) and is_same(report, similar.learn(readme.records, []))
  expect report.distance.between([0.0, 0.0], [3.0, 4.0]) == 5.0
  expect needed_features(report.distance) == [0, 1]
}

const unevenly_scaled: List<List<F64>> = List.filled_by(12, i => [
  F64(i % 5),
  F64(1000 * (i * i % 13)),
  F64(7 * i % 11),
  F64(100 * (3 * i % 7)),
])

// The judge's weights are 1, 0.003, 2 and 0, scaled to whole numbers so that no tie is rounded
// away.
fn weighted_judgments() -> List<Judgment> {
  judge.every_answer(Distance.weighted([1000.0, 3.0, 2000.0, 0.0]), unevenly_scaled)
}

test "the weights with the largest shares are kept, and aren't trained again" {
  judgments = weighted_judgments()
  unlimited = similar.learn(unevenly_scaled, judgments).candidates[1].distance
  expect coefficients(unlimited, 0)[0] > coefficients(unlimited, 1)[0]

  (limit, kept, score) = each((2, [1, 2][..], "656 of 658"), (3, [0, 1, 2][..], "658 of 658"))
  report = limited(unevenly_scaled, judgments, limit)
  expect report.distance.kind() == :weights and "{report.score}" == score
  expect needed_features(report.distance) == kept
  expect kept.all(i => coefficients(report.distance, i) == coefficients(unlimited, i))
}

test "a projection drops a feature from every axis, and saves and loads as usual" {
  records: List<List<F64>> =
    List.filled_by(12, i => [F64(i * i % 13), F64(100 * (3 * i % 7)), F64(7 * i % 11 + i * i % 13)])
  truth = Distance.projected(3, [[-1.0, 0.0, 1.0]])
  report = limited(records, judge.every_answer(truth, records), 2)
  expect report.distance.kind() == :projection and "{report.score}" == "620 of 620"
  expect coefficients(report.distance, 1) == [0.0, 0.0, 0.0]

  loaded = json.decode<Distance>(json.encode(report.distance))
  expect loaded == report.distance
  expect loaded.between([1.0, 0.0, 5.0], [1.0, 600.0, 5.0]) == 0.0
}

test "of two features that tie, the one at the lower position is kept" {
  records: List<List<F64>> =
    List.filled_by(8, i => [F64(100 * (3 * i % 7)), F64(1 << i), F64(1 << i)])
  judgments = judge.every_answer(Distance.weighted([0.0, 1.0, 0.0]), records)
  unlimited = similar.learn(records, judgments).candidates[1].distance
  expect coefficients(unlimited, 1) == coefficients(unlimited, 2)

  report = limited(records, judgments, 1)
  expect report.distance.kind() == :weights and "{report.score}" == "168 of 168"
  expect needed_features(report.distance) == [1]
}

test "suggested questions don't depend on the limit" {
  judgments = weighted_judgments()[..100]
  given = similar.suggest(unevenly_scaled, judgments, 10, options: Options { max_features: 1 })
  expect given.size == 10 and given == similar.suggest(unevenly_scaled, judgments, 10)
}

test "the held-back judgments have no say in which features are kept" {
  var records = draw.uniform_records(120, 4, 0)
  judgments = List.filled_by(40, i => Judgment.triplet(3 * i, 3 * i + 1, 3 * i + 2))
  before = limited(records, judgments, 1)

  // Over the held-back pairs, this feature now outweighs all the others.
  feature = each(0..4)
  for i in before.held_back { records[3 * i][feature] += 1e12 }
  after = limited(records, judgments, 1)
  expect after.held_back == before.held_back and after.held_back.size == 10
  expect after.candidates.map(each => each.distance) == before.candidates.map(each => each.distance)
}

test "the weights and the projection each keep their own features" {
  // Only a projection can follow the difference between the first two, which move together.
  var records = draw.uniform_records(50, 3, 0)
  for edit record in records {
    record[0] *= 100.0
    record[1] += record[0]
  }

  truth = Distance.projected(3, [[1.0, -1.0, 0.0], [0.0, 0.0, 0.7]])
  report = limited(records, judge.seeded_triplets(truth, records, 300, 0), 2)
  expect needed_features(report.candidates[1].distance).has(2)
  expect needed_features(report.candidates[2].distance) == [0, 1]
}

test "plain distance wins if the limit leaves the learned ones worse" {
  records = draw.uniform_records(50, 4, 0)
  judgments = judge.seeded_triplets(Distance.weighted([2.0, 1.0, 1.0, 1.0]), records, 400, 0)
  expect similar.learn(records, judgments).distance.kind() != :plain
  expect limited(records, judgments, 1).distance == Distance.plain(4)
}

test "a limit can spend two places on one measurement that's given twice" {
  records: List<List<F64>> =
    List.filled_by(12, i => [F64(i * i % 13), F64(2 * (i * i % 13)), F64(7 * i % 11)])
  judgments = judge.every_answer(Distance.weighted([2.0, 0.0, 1.0]), records)
  twice = limited(records, judgments, 2)
  expect needed_features(twice.candidates[1].distance) == [0, 1]
  expect twice.distance.kind() == :plain and "{twice.score}" == "653 of 657"

  once = limited(records.map(record => record[..1] + record[2..]), judgments, 2)
  expect once.distance.kind() == :weights and "{once.score}" == "657 of 657"
}

type Position = Int where 0 <= it < 6
type Limit = Int where 1 <= it <= 5

test "each learned distance is the unlimited one, less all but its top features in training" (
  values: [[i8; 4]; 6],
  exponents: [i8; 4],
  drawn: List<[Position; 4]>,
  max_features: Limit,
  seed: Int,
) {
  records = values.map(row => List.filled_by(4, i => F64(row[i]).ldexp(Int(exponents[i]))))
  judgments = drawn.map(at => Judgment { closer: (at[0], at[1]), farther: (at[2], at[3]) })
  unlimited = similar.learn(records, judgments, Options { seed })
  report = similar.learn(records, judgments, Options { seed, max_features })
  if max_features >= 4 { expect is_same(report, unlimited) }

  var training = copy judgments
  for i in reverse report.held_back { _ = training.remove(i) }
  for candidate in [1, 2] {
    (full, cut) = (unlimited.candidates[candidate].distance, report.candidates[candidate].distance)
    shares = influence.rank(full, records, training)
    for own in shares {
      ahead = shares.count(other => (-other.share, other.feature) < (-own.share, own.feature))
      expect coefficients(cut, own.feature)
        == coefficients(full, own.feature).map(x => if ahead < max_features { x } else { 0.0 })
    }
  }

  // Putting 0 for what isn't needed changes no distance, and those features have no share.
  needed = needed_features(report.distance)
  measured =
    records.map(record => List.filled_by(4, i => if needed.has(i) { record[i] } else { 0.0 }))
  for i, record in records {
    expect report.distance.between(records[0], measured[i])
      == report.distance.between(records[0], record)
  }

  expect report.score == similar.score(report.distance, measured, judgments)
  expect report.features.size == 4
  expect report.features.all(each => needed.has(each.feature) or each.share == 0.0)
  var total = 0.0
  for entry in report.features { total += entry.share }
  expect (total - 1.0).abs() < 1e-12 or (total == 0.0 and report.score.satisfied == 0)
}
