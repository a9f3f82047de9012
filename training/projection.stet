// Learns a linear projection onto a few axes. gaps.stet finds the gaps that it might go by,
// layout.stet gives them coefficients of their own, and gap_policy.stet decides which are used.

import ../core/distance { Distance }
import ../core/problem { Problem }
import ../core/vector
import ./examples { Examples }
import ./gap_policy
import ./gaps
import ./layout { Layout }
import ./search { Plan }
import ./standing { Fit }

pub fn fit(examples: Examples, plan: Plan, max_axes: Int, seed: Int) -> Fit fails Problem {
  claim if succeeds {
    result.distance.model is :projection(_)
      and result.distance.feature_count == examples.feature_count()
  }

  claim if succeeds {
    every feature in 0..examples.feature_count() {
      if examples.never_differs(feature) { result.distance.model.ignores(feature) }
    }
  }

  claim succeeds or fails :out_of_range

  width = examples.feature_count()
  axis_count = min(max_axes, width)

  layout = Layout(width, axis_count, gaps.find(examples.items, width))
  best = gap_policy.train(examples.items, layout, plan, seed)
  learned = best.layout.matrix(best.trial.point)

  var axes = List<List<F64>>()
  for axis in 0..axis_count {
    invariant axes.all(each => vector.is_valid(each, width))

    axes.push(examples.in_original_units(learned.chunk(axis, width)))
  }

  Fit { distance: Distance.projected(width, axes), standing: best.trial.standing }
}
