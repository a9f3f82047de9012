// Simulated records and judges, which other tests share.

import random

import ../core/distance { Distance }
import ../core/judging { Judgment }
import ./minimize { Slope }

pub fn records(count: Size, feature_count: Size, seed: Int) -> List<List<F64>> {
  var rng = random.stream(seed, 1)
  List.filled_by(count, _ => List.filled_by(feature_count, _ => rng.float()))
}

// What a flawless judge who goes by `truth` says of random triplets.
pub fn judgments(truth: Distance, judged: [List<F64>], count: Size, seed: Int) -> List<Judgment> {
  var rng = random.stream(seed, 2), made = List<Judgment>()
  while made.size < count {
    (anchor, a, b) = (rng.below(judged.size), rng.below(judged.size), rng.below(judged.size))
    if anchor != a
        and truth.between(judged[anchor], judged[a]) < truth.between(judged[anchor], judged[b]) {
      made.push(Judgment.triplet(anchor, a, b))
    }
  }

  made
}

pub fn reversed(judgment: Judgment) -> Judgment {
  Judgment { closer: judgment.farther, farther: judgment.closer }
}

// The percentage of triplets of new records on which a distance agrees with the truth.
pub fn agreement(learned: Distance, truth: Distance) -> Int {
  unseen = records(100, truth.feature_count, -1)
  outcomes = judging.evaluate(learned, unseen, judgments(truth, unseen, 1000, -1))
  outcomes.count(outcome => outcome.is_satisfied()) / 10
}

// Compares a function's gradient with finite differences of its value.
pub fn is_gradient_right(point: [F64], function: fn([F64]) -> Slope) -> Bool {
  for i, slope in function(point).gradient {
    var moved = copy point
    moved[i] += 1e-6
    above = function(moved).value
    moved[i] -= 2e-6
    if not (((above - function(moved).value) / 2e-6 - slope).abs() < 1e-4) { return false }
  }

  true
}
