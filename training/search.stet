// Takes a model through the stages of training, and keeps its best result.

import ./loss { Loss }
import ./standing { Squares, Standing }

// Where a stage of training ended.
pub data Trial { point: List<F64>, stage: Loss, standing: Standing }

// Past this share of misses, the margin may have led training astray, as it does with a ranking.
const astray_share = 0.2

// Each stage goes on from the one before, but its result is only kept if it's an improvement. Once
// the judgments are past a stage's target, nothing there holds down a feature that doesn't matter.
// `descend` is given a point, a loss and the most steps to take.
pub fn best_stage(
  start: [F64],
  stages: [Loss],
  max_steps: Int,
  descend: fn([F64], Loss, Int) -> List<F64>,
  measure: fn([F64]) -> List<Squares>,
) -> Trial {
  yardstick = stages[stages.size - 1]
  var point = descend(start, stages[0], max_steps)
  var best = Trial { point, stage: stages[0], standing: Standing.of(measure(point), yardstick) }

  for stage in stages[1..] {
    point = descend(point, stage, max_steps)
    standing = Standing.of(measure(point), yardstick)
    if standing.beats(best.standing) { best = Trial { point: copy point, stage, standing } }
  }

  // The misses may be close calls, so smaller margins are tried for as long as they help. They're
  // more often slips, so the first try is short. But training that went astray may have collapsed
  // an axis for good, so it starts over, and has two stages to show a gain.
  is_astray = F64(best.standing.missed) > astray_share * F64(best.standing.total)
  if is_astray { point = copy start }
  for i, stage in loss.close_stages {
    if not best.standing.has_room() { break }

    steps = if i == 0 and not is_astray { max_steps.ceil_div(4) } else { max_steps }
    point = descend(point, stage, steps)
    standing = Standing.of(measure(point), yardstick)
    if standing.misses_clearly_fewer(best.standing) {
      best = Trial { point: copy point, stage, standing }
    } else if i > 0 or not is_astray {
      break
    }
  }

  best
}
