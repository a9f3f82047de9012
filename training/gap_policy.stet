// Decides which of its gaps a projection goes by. A gap is only used if it earns its place. Even a
// trace of one takes large coefficients that cancel out, which make its features look influential.

import ../core/vector
import ./examples { Example }
import ./layout { Layout }
import ./projector { Projector }
import ./search { Plan, Trial }
import ./start

// The trial's point only has a meaning with the layout that it was trained in.
pub data TrainedProjection { layout: Layout, trial: Trial }

// A gap is minor if its coefficients are under this share of a point's length.
const minor_share = 0.2

// Trains with all of the layout's gaps shut, and then tries opening them if that leaves misses.
pub fn train(examples: [Example], layout: Layout, plan: Plan, seed: Int) -> TrainedProjection {
  shut = train_afresh(examples, layout.shutting(_ => true), plan, seed)
  if layout.open_count() == 0 or not shut.trial.standing.has_room() { return shut }

  open = without_minor_gaps(train_afresh(examples, layout, plan, seed), examples, plan)
  if open.is_clearly_better(shut) { open } else { shut }
}

fn train_afresh(
  examples: [Example],
  take layout: Layout,
  plan: Plan,
  seed: Int,
) -> TrainedProjection {
  from = start.at_random(examples, layout, seed)
  trial = plan.best_stage(Projector { examples, layout }, from)
  TrainedProjection { layout, trial }
}

// Shuts the minor gaps, unless they're missed even after the rest has had a stage to adjust.
fn without_minor_gaps(
  take full: TrainedProjection,
  examples: [Example],
  plan: Plan,
) -> TrainedProjection {
  point = full.trial.point
  least = minor_share * vector.length(point)
  layout = full.layout.shutting(gap => vector.length(full.layout.on_each_axis(point, gap)) < least)
  if not (0 < layout.open_count() < full.layout.open_count()) { return full }

  trial = plan.run(Projector { examples, layout }, point, full.trial.stage)
  fewer = TrainedProjection { layout, trial }
  if full.is_clearly_better(fewer) { full } else { fewer }
}

// Each open gap counts as a miss, since its coefficients could satisfy one more example by chance.
fn TrainedProjection.is_clearly_better(self, other: TrainedProjection) -> Bool {
  extra = @layout.open_count() - other.layout.open_count()
  @trial.standing.with_more_misses(extra).misses_clearly_fewer(other.trial.standing)
}
