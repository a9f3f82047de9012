// Ranks the features by how much they move a distance.

import ./distance { Distance }
import ./judging { Judgment }
import ./problem { Problem }
import ./vector

// A feature's share of the squared distance, on average over the judged pairs. A projection mixes
// its features, so there each one counts for the squared distance that it would make alone.
pub data Influence { feature: Size, share: F64 }

// Returns every feature, most influential first. The shares add up to 1, unless no feature moves
// any judged pair, and then they're all 0.
pub fn rank(metric: Distance, records: [List<F64>], judgments: [Judgment]) -> List<Influence>
    fails Problem {
  gains = List.filled_by(metric.feature_count, feature => gain(metric, feature))
  var ranking = List.filled_by(gains.size, feature => Influence { feature, share: 0.0 })
  var pair_count = 0
  for judgment in judgments {
    for (a, b) in [judgment.closer, judgment.farther] {
      effects = List.filled_by(gains.size, i => gains[i] * (records[a][i] - records[b][i]))
      total = vector.length(effects)
      if not total.is_finite() { fail :out_of_range }
      if total == 0.0 { continue }

      pair_count += 1
      for feature, effect in effects { ranking[feature].share += (effect / total).powi(2) }
    }
  }

  if pair_count == 0 { return ranking }
  for edit entry in ranking { entry.share /= F64(pair_count) }
  ranking.sorted_by(entry => -entry.share)
}

// The distance between two records that only differ by 1 in this feature.
fn gain(metric: Distance, feature: Size) -> F64 {
  match metric.model {
    :plain => 1.0
    :weights(weights) => weights[feature].abs()
    :projection(axes) => vector.length(axes.map(axis => axis[feature]))
  }
}
