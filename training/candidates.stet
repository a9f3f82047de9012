// Trains the distances that `learn` chooses among. A reader of training/ can start here.

import ../core/distance { Distance }
import ../core/influence
import ../core/judging { Judgment }
import ../core/problem { Problem }
import ./examples { Examples }
import ./noise { is_only_noise }
import ./options { Options }
import ./projection
import ./search { Plan }
import ./weights

// Returns the candidates' distances. It's never given the held-back judgments, so they have no say
// in which features are kept either.
pub fn train_within_limit(
  records: [List<F64>],
  feature_count: Size,
  training: [Judgment],
  options: Options,
) -> [Distance; 3] fails Problem {
  [plain, weighted, projected] = train(records, feature_count, training, options)
  [
    plain,
    influence.keep_top(weighted, options.max_features, records, training),
    influence.keep_top(projected, options.max_features, records, training),
  ]
}

// Returns plain distance, the weights and the projection, with no limit on their features.
pub fn train(
  records: [List<F64>],
  feature_count: Size,
  training: [Judgment],
  options: Options,
) -> [Distance; 3] fails Problem {
  claim if succeeds {
    identical(result[0], Distance.plain(feature_count))
      and result.all(each => each.feature_count == feature_count)
      and result[1].model is :weights(_)
      and result[2].model is :projection(_)
  }

  claim if succeeds {
    every feature in 0..feature_count {
      if is_only_noise(records, training, feature) {
        result[1].model.ignores(feature) and result[2].model.ignores(feature)
      }
    }
  }

  claim succeeds or fails :out_of_range

  (weighted, projected) = fit_both(Examples.of(records, feature_count, training), options)
  [Distance.plain(feature_count), weighted, projected]
}

// Returns the best weights and the best projection, from each choice of units that's worth trying.
fn fit_both(take prepared: Examples, options: Options) -> (Distance, Distance) fails Problem {
  claim if succeeds {
    every feature in 0..(old prepared).feature_count() {
      if (old prepared).never_differs(feature) {
        result.0.model.ignores(feature) and result.1.model.ignores(feature)
      }
    }
  }

  Options { margin, max_axes, max_steps, seed, .. } = options
  plan = Plan(margin, max_steps)
  var weighted = weights.fit(prepared, plan)
  var projected = projection.fit(prepared, plan, max_axes, seed)
  while prepared.widen() {
    invariant every feature in 0..prepared.feature_count() {
      if (old prepared).never_differs(feature) {
        prepared.never_differs(feature)
          and weighted.distance.model.ignores(feature)
          and projected.distance.model.ignores(feature)
      }
    }

    weighted.keep_better(weights.fit(prepared, plan))
    projected.keep_better(projection.fit(prepared, plan, max_axes, seed))
  }

  (weighted.distance, projected.distance)
}
