// Takes a model through the stages of training, and keeps its best result.

import ./loss { Loss, Margin, close_stages }
import ./standing { Squares, Standing }

// A kind of distance, with the examples that it learns from. A point holds its coefficients.
pub trait Trainee {
  // Returns where a point ends up, after lowering a stage's loss for up to this many steps.
  descend(self, from: [F64], stage: Loss, max_steps: Int) -> List<F64>
  measure(self, point: [F64]) -> List<Squares>
}

// The stages that lead to the caller's margin, and the most steps for each.
pub data Plan { stages: List<Loss>, max_steps: Int }

pub fn Plan.new(margin: Margin, max_steps: Int) -> Plan {
  Plan { stages: loss.stages(margin), max_steps }
}

// Where a stage of training ended.
pub data Trial { point: List<F64>, stage: Loss, standing: Standing }

// Runs one stage. Whichever it is, its result is judged by the loss at the caller's margin.
pub fn Plan.run(self, trainee: any Trainee, from: [F64], stage: Loss) -> Trial {
  point = trainee.descend(from, stage, @max_steps)
  yardstick = @stages[@stages.size - 1]
  Trial { point, stage, standing: Standing.of(trainee.measure(point), yardstick) }
}

// Past this share of misses, the margin may have led training astray, as it does with a ranking.
const astray_share = 0.2

// Each stage goes on from the one before, but its result is only kept if it's an improvement. Once
// the judgments are past a stage's target, nothing there holds down a feature that doesn't matter.
pub fn Plan.best_stage(self, trainee: any Trainee, start: [F64]) -> Trial {
  var latest = @run(trainee, start, @stages[0])
  var best = copy latest
  for stage in @stages[1..] {
    latest = @run(trainee, latest.point, stage)
    if latest.standing.beats(best.standing) { best = latest }
  }

  // The misses may be close calls, which a smaller margin would satisfy.
  if not best.standing.has_room() {
    best
  } else if F64(best.standing.missed) > astray_share * F64(best.standing.total) {
    @start_over(trainee, start, best)
  } else {
    @carry_on(trainee, latest.point, best)
  }
}

// A few misses are more often slips than close calls, so the first try is short, and has to gain.
fn Plan.carry_on(self, trainee: any Trainee, from: [F64], take best: Trial) -> Trial {
  short = Plan { ..self, max_steps: @max_steps.ceil_div(4) }
  first = short.run(trainee, from, close_stages[0])
  if not first.standing.misses_clearly_fewer(best.standing) { return best }
  @narrow_further(trainee, first.point, first)
}

// Training that went astray may have collapsed an axis for good. So this goes back to the start,
// and the second try is made even if the first gains nothing.
fn Plan.start_over(self, trainee: any Trainee, start: [F64], take best: Trial) -> Trial {
  first = @run(trainee, start, close_stages[0])
  has_gained = first.standing.misses_clearly_fewer(best.standing)
  @narrow_further(trainee, first.point, if has_gained { first } else { best })
}

// Goes on to the smaller margins after the first, for as long as each helps.
fn Plan.narrow_further(
  self,
  trainee: any Trainee,
  take point: List<F64>,
  take best: Trial,
) -> Trial {
  for stage in close_stages[1..] {
    if not best.standing.has_room() { break }

    trial = @run(trainee, point, stage)
    if not trial.standing.misses_clearly_fewer(best.standing) { break }
    (point, best) = (trial.point, trial)
  }

  best
}
