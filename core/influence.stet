// Ranks the features by how much they move a distance, and drops those that move it least.

part influence_proofs

import math

import ./distance { Distance }
import ./judging { Judgment, Outcome, has_same_records }
import ./problem { Problem }
import ./vector

// A feature's share of the distance over the judged pairs. Each pair is divided among the features
// by the squared distance that each would make alone. It counts in proportion to its distance,
// since what's left between two records that are alike is just what doesn't matter. The longest
// tenth count no more than the next, so that a wild record can't decide the ranking.
pub data Influence { feature: Size, share: F64 }

// Returns every feature, most influential first, and by position if they tie. The shares add up to
// 1, unless no feature moves any judged pair, and then they're all 0.
pub fn rank(metric: Distance, records: [List<F64>], judgments: [Judgment]) -> List<Influence>
    fails Problem {
  gains = List.filled_by(metric.feature_count, feature => gain(metric, feature))
  var ranking = List.filled_by(gains.size, feature => Influence { feature, share: 0.0 })
  outcomes = judging.evaluate(metric, records, judgments)
  long = long_distance(outcomes)

  var total_weight = 0.0
  for at, judgment in judgments {
    Outcome { closer, farther } = outcomes[at]
    for ((a, b), apart) in [(judgment.closer, closer), (judgment.farther, farther)] {
      effects = effects_on(records[a], records[b], gains)
      total = vector.length(effects)
      if not total.is_finite() { fail :out_of_range }
      if apart == 0.0 { continue }

      weight = min(apart, long) / long
      total_weight += weight
      for feature, part in parts_of(effects, total) { ranking[feature].share += weight * part }
    }
  }

  if total_weight == 0.0 { return ranking }
  for edit entry in ranking { entry.share /= total_weight }
  ranking.sorted_by(entry => -entry.share)
}

// Keeps a distance's `count` most influential features over these judgments, and drops the rest. A
// tie goes to the lower position.
pub fn keep_top(
  metric: Distance,
  count: Int,
  records: [List<F64>],
  judgments: [Judgment],
) -> Distance fails Problem {
  require count >= 0

  claim if succeeds {
    result.feature_count == metric.feature_count and result.kind() == metric.kind()
  }

  claim if succeeds and metric.model is not :plain { result.used_count() <= count }
  claim if count >= metric.feature_count { succeeds and identical(result, metric) }
  claim if succeeds {
    every feature in 0..metric.feature_count {
      result.model.ignores(feature) or result.model.agrees_on(metric.model, feature)
    }
  }

  claim if succeeds and count < metric.feature_count {
    every entry in rank(metric, records, judgments)[..count] {
      result.model.agrees_on(metric.model, entry.feature)
    }
  }

  claim if judging.is_well_formed(records, metric.feature_count, judgments) {
    succeeds or fails :out_of_range
  }

  if count >= metric.feature_count { return metric }

  metric.keeping(leaders(rank(metric, records, judgments), count))
}

// Says of each feature whether it's in one of a ranking's first `count` places.
fn leaders(ranking: [Influence], count: Int) -> List<Bool> {
  require 0 <= count <= ranking.size

  claim result.size == ranking.size and result.count(each => each) <= count
  claim every feature, leads in result {
    leads == any place in 0..count { ranking[place].feature == feature }
  }

  var is_leader = List.filled(ranking.size, false)
  for place in 0..count { is_leader[ranking[place].feature] = true }

  is_leader
}

// The distance that each feature would put between two records by itself, apart from its sign.
fn effects_on(a: [F64], b: [F64], gains: [F64]) -> List<F64> {
  List.filled_by(gains.size, i => gains[i] * (a[i] - b[i]))
}

// Divides 1 among some effects, by their squares. Dividing by their length isn't enough, since one
// near 5e-324 is rounded so coarsely.
fn parts_of(effects: [F64], length: F64) -> List<F64> {
  squares = effects.map(effect => (effect / length).powi(2))
  whole = math.sum(squares)
  squares.map(square => square / whole)
}

// The longest distance outside the top tenth, leaving out zeros. It's 0 if they're all 0.
fn long_distance(outcomes: [Outcome]) -> F64 {
  longest_first = outcomes
    .flat_map(outcome => [outcome.closer, outcome.farther])
    .filter(apart => apart > 0.0)
    .sorted_by(apart => -apart)
  if longest_first.is_empty() { 0.0 } else { longest_first[longest_first.size / 10] }
}

// The distance between two records that only differ by 1 in this feature.
fn gain(metric: Distance, feature: Size) -> F64 {
  match metric.model {
    :plain => 1.0
    :weights(weights) => weights[feature].abs()
    :projection(axes) => vector.length(axes.map(axis => axis[feature]))
  }
}
