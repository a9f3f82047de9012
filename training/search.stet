// Takes a model through the stages of training, and keeps its best result.

import ../core/distance { Distance }
import ./loss { Loss }

// How a result does in training: how many examples it misses, and its cost by the yardstick.
// Neither depends on the examples' units.
pub data Standing { missed: F64, cost: F64 }

// Bending to fit a judge's slips can win back about this many standard deviations of the misses.
const luck = 1.4

pub fn Standing.of(stages: [Loss], measure: fn(Loss) -> F64) -> Standing {
  Standing { missed: loss.count_missed(measure), cost: measure(loss.yardstick(stages)) }
}

pub fn Standing.with_more_misses(self, count: Int) -> Standing {
  Standing { ..self, missed: @missed + F64(count) }
}

pub fn Standing.misses_clearly_fewer(self, other: Standing) -> Bool {
  other.missed - @missed > luck * other.missed.sqrt()
}

// Whether more training is worth its time, which it isn't for one miss in a thousand.
pub fn Standing.has_room(self, example_count: Size) -> Bool {
  Standing { ..self, missed: 0.0 }.misses_clearly_fewer(self)
    and 1000.0 * @missed > F64(example_count)
}

// The misses come first, since close calls cost a lot even when they're all satisfied.
fn Standing.beats(self, other: Standing) -> Bool {
  @misses_clearly_fewer(other) or (@cost < other.cost and not other.misses_clearly_fewer(self))
}

pub data Fit { distance: Distance, standing: Standing }

pub fn Fit.keep_better(edit self, take other: Fit) {
  if other.standing.beats(@standing) { self = other }
}

// Where a stage of training ended.
pub data Trial { point: List<F64>, stage: Loss, standing: Standing }

// Past this share of misses, the margin may have led training astray, as it does with a ranking.
const astray_share = 0.2

// Each stage goes on from the one before, but its result is only kept if it's an improvement. Once
// the judgments are past a stage's target, nothing there holds down a feature that doesn't matter.
// `descend` is given a point, a loss and the most steps to take.
pub fn best_stage(
  start: [F64],
  stages: [Loss],
  max_steps: Int,
  example_count: Size,
  descend: fn([F64], Loss, Int) -> List<F64>,
  measure: fn([F64], Loss) -> F64,
) -> Trial {
  var point = descend(start, stages[0], max_steps)
  var best = Trial {
    point,
    stage: stages[0],
    standing: Standing.of(stages, each => measure(point, each)),
  }

  for stage in stages[1..] {
    point = descend(point, stage, max_steps)
    standing = Standing.of(stages, each => measure(point, each))
    if standing.beats(best.standing) { best = Trial { point: copy point, stage, standing } }
  }

  // The misses may be close calls, so smaller margins are tried for as long as they help. They're
  // more often slips, so the first try is short. But training that went astray may have collapsed
  // an axis for good, so it starts over, and has two stages to show a gain.
  is_astray = best.standing.missed > astray_share * F64(example_count)
  if is_astray { point = copy start }
  for i, stage in loss.close_stages {
    if not best.standing.has_room(example_count) { break }

    steps = if i == 0 and not is_astray { max_steps.ceil_div(4) } else { max_steps }
    point = descend(point, stage, steps)
    standing = Standing.of(stages, each => measure(point, each))
    if standing.misses_clearly_fewer(best.standing) {
      best = Trial { point: copy point, stage, standing }
    } else if i > 0 or not is_astray {
      break
    }
  }

  best
}
