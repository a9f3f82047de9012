// A limit on how many features a learned distance uses.

import json
import similar { Distance, Judgment, Options, Report }

fn limited(records: [List<F64>], judgments: [Judgment], max_features: similar.Positive) -> Report {
  similar.learn(records, judgments, Options { max_features })
}

fn needed_features(distance: Distance) -> List<Int> {
  List.filled_by(distance.feature_count, i => Int(i)).filter(feature => match distance.model {
    :plain => true
    :weights(weights) => weights[feature] != 0.0
    :projection(axes) => axes.any(axis => axis[feature] != 0.0)
  })
}

// A feature's weight, or its coefficient on each axis.
fn coefficients(distance: Distance, feature: Int) -> List<F64> {
  match distance.model {
    :plain => []
    :weights(weights) => [weights[feature]]
    :projection(axes) => axes.map(axis => axis[feature])
  }
}

fn is_same(a: Report, b: Report) -> Bool {
  a.distance == b.distance
    and a.score == b.score
    and a.candidates == b.candidates
    and a.held_back == b.held_back
    and a.features == b.features
    and a.unreconciled == b.unreconciled
}

// The answer to each question that isn't a tie. The judge is given the difference between two
// records, and says how far apart they are, in whole numbers so that nothing is rounded.
fn every_question(records: [List<F64>], judge: fn([Int]) -> Int) -> List<Judgment> {
  var judgments = List<Judgment>()
  for anchor, from in records {
    apart = records.map(to => judge(List.filled_by(to.size, i => whole(to[i] - from[i]))))
    for low in 0..records.size {
      for high in low + 1..records.size {
        if anchor == low or anchor == high { continue }
        if apart[low] < apart[high] { judgments.push(Judgment.triplet(anchor, low, high)) }
        if apart[high] < apart[low] { judgments.push(Judgment.triplet(anchor, high, low)) }
      }
    }
  }

  judgments
}

fn whole(x: F64) -> Int { x.to_int() else panic("the records hold whole numbers") }

const sweets: List<List<F64>> = [[90.0, 1.0], [10.0, 2.0], [80.0, 5.0], [20.0, 8.0], [95.0, 9.0]]

const sweet_judgments: List<Judgment> = [
  Judgment.triplet(0, 1, 4),
  Judgment.triplet(0, 1, 2),
  Judgment.triplet(1, 0, 3),
  Judgment.triplet(4, 3, 2),
  Judgment { closer: (3, 4), farther: (0, 2) },
]

test "README.md's example only needs the sweetness" {
  report = limited(sweets, sweet_judgments, 1)
  expect report.distance.kind() == :weights and "{report.score}" == "5 of 5"
  expect needed_features(report.distance) == [1]
  expect report.features
    == [similar.Influence { feature: 1, share: 1.0 }, similar.Influence { feature: 0, share: 0.0 }]
  expect report.distance.between([90.0, 1.0], [10.0, 1.0]) == 0.0
  expect similar.learn(sweets, sweet_judgments).distance.between([90.0, 1.0], [10.0, 1.0]) > 0.0
}

test "a limit that's at least the number of features changes nothing" {
  report = limited(sweets, sweet_judgments, each(2, 1_000_000_000_000))
  expect is_same(report, similar.learn(sweets, sweet_judgments))
}

test "plain distance is left as it is" {
  report = limited(sweets, [], 1)
  expect report.distance == Distance.plain(2) and is_same(report, similar.learn(sweets, []))
  expect report.distance.between([0.0, 0.0], [3.0, 4.0]) == 5.0
  expect needed_features(report.distance) == [0, 1]
}

const unevenly_scaled: List<List<F64>> = List.filled_by(12, i => [
  F64(i % 5),
  F64(1000 * (i * i % 13)),
  F64(7 * i % 11),
  F64(100 * (3 * i % 7)),
])

// The judge's weights are 1, 0.003, 2 and 0.
fn weighted_judgments() -> List<Judgment> {
  every_question(
    unevenly_scaled,
    d => (1000 * d[0]).pow(2) + (3 * d[1]).pow(2) + (2000 * d[2]).pow(2),
  )
}

test "the weights with the largest shares are kept, and aren't trained again" {
  judgments = weighted_judgments()
  unlimited = similar.learn(unevenly_scaled, judgments).candidates[1].distance
  expect coefficients(unlimited, 0)[0] > coefficients(unlimited, 1)[0]

  (limit, kept, score) = each((2, [1, 2][..], "656 of 658"), (3, [0, 1, 2][..], "658 of 658"))
  report = limited(unevenly_scaled, judgments, limit)
  expect report.distance.kind() == :weights and "{report.score}" == score
  expect needed_features(report.distance) == kept
  expect kept.all(i => coefficients(report.distance, i) == coefficients(unlimited, i))
}

test "a projection drops a feature from every axis, and saves and loads as usual" {
  records: List<List<F64>> =
    List.filled_by(12, i => [F64(i * i % 13), F64(100 * (3 * i % 7)), F64(7 * i % 11 + i * i % 13)])
  report = limited(records, every_question(records, d => (d[2] - d[0]).abs()), 2)
  expect report.distance.kind() == :projection and "{report.score}" == "620 of 620"
  expect coefficients(report.distance, 1) == [0.0, 0.0, 0.0]

  loaded = json.decode<Distance>(json.encode(report.distance))
  expect loaded == report.distance
  expect loaded.between([1.0, 0.0, 5.0], [1.0, 600.0, 5.0]) == 0.0
}

test "of two features that tie, the one at the lower position is kept" {
  records: List<List<F64>> =
    List.filled_by(8, i => [F64(100 * (3 * i % 7)), F64(1 << i), F64(1 << i)])
  judgments = every_question(records, d => d[1].abs())
  unlimited = similar.learn(records, judgments).candidates[1].distance
  expect coefficients(unlimited, 1) == coefficients(unlimited, 2)

  report = limited(records, judgments, 1)
  expect report.distance.kind() == :weights and "{report.score}" == "168 of 168"
  expect needed_features(report.distance) == [1]
}

test "suggested questions don't depend on the limit" {
  judgments = weighted_judgments()[..100]
  given = similar.suggest(unevenly_scaled, judgments, 10, options: Options { max_features: 1 })
  expect given.size == 10 and given == similar.suggest(unevenly_scaled, judgments, 10)
}
