// Learns a linear projection onto a few axes.

import ../core/distance { Distance }
import ../core/problem { Problem }
import ../core/vector
import ./examples { Example, Examples }
import ./gaps
import ./layout { Layout }
import ./projector { Projector }
import ./search { Plan, Trial }
import ./standing { Fit }
import ./start

pub fn fit(examples: Examples, plan: Plan, max_axes: Int, seed: Int) -> Fit fails Problem {
  claim if succeeds {
    result.distance.model is :projection(_)
      and result.distance.feature_count == examples.feature_count()
  }

  claim if succeeds {
    every feature in 0..examples.feature_count() {
      if examples.never_differs(feature) { result.distance.model.ignores(feature) }
    }
  }

  claim succeeds or fails :out_of_range

  width = examples.feature_count()
  axis_count = min(max_axes, width)

  best = Task { examples: examples.items, width, axis_count, plan, seed }.solve()
  learned = best.layout.matrix(best.trial.point)

  var axes = List<List<F64>>()
  for axis in 0..axis_count {
    invariant axes.all(each => vector.is_valid(each, width))

    axes.push(examples.in_original_units(learned.chunk(axis, width)))
  }

  Fit { distance: Distance.projected(width, axes), standing: best.trial.standing }
}

data Task { examples: [Example], width: Size, axis_count: Size, plan: Plan, seed: Int }

data Solution { layout: Layout, trial: Trial }

// A gap is only used if it earns its place. Even a trace of one takes large coefficients that
// cancel out, and those would make its features look influential.
fn Task.solve(self) -> Solution {
  layout = Layout(@width, @axis_count, gaps.find(@examples, @width))
  shut = @train(layout.with_all_shut())
  if layout.open_count() == 0 or not shut.trial.standing.has_room() { return shut }

  open = @pruned(@train(layout))
  if open.is_clearly_better(shut) { open } else { shut }
}

// Shuts the minor gaps, unless they're missed even after the rest has had a stage to adjust.
fn Task.pruned(self, take full: Solution) -> Solution {
  layout = full.layout.with_minor_shut(full.trial.point)
  if not (0 < layout.open_count() < full.layout.open_count()) { return full }

  trial = @plan.run(Projector { examples: @examples, layout }, full.trial.point, full.trial.stage)
  fewer = Solution { layout, trial }
  if full.is_clearly_better(fewer) { full } else { fewer }
}

// Each open gap counts as a miss, since its coefficients could satisfy one more example by chance.
fn Solution.is_clearly_better(self, other: Solution) -> Bool {
  extra = @layout.open_count() - other.layout.open_count()
  @trial.standing.with_more_misses(extra).misses_clearly_fewer(other.trial.standing)
}

fn Task.train(self, take layout: Layout) -> Solution {
  from = start.at_random(@examples, layout, @seed)
  trial = @plan.best_stage(Projector { examples: @examples, layout }, from)
  Solution { layout, trial }
}
