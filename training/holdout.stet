// Chooses the judgments to hold back from training.

import random

import ../core/judging { Judgment }
import ../core/pairs { Comparison }

pub type Percent = Int where 1 <= it <= 99

// The numbers of the two pairs that a judgment compares, whichever it says is closer.
type ComparedPairs = (Int, Int)

fn compared_pairs(comparison: Comparison) -> ComparedPairs {
  (min(comparison.closer, comparison.farther), max(comparison.closer, comparison.farther))
}

// Returns whether each judgment is held back. All those that compare the same two pairs stay
// together, since a model could otherwise pass its test by remembering a repeat. The number of such
// groups is rounded up, but one is always left to learn from.
pub fn choose(comparisons: [Comparison], percent: Percent, seed: Int) -> List<Bool> {
  claim result.size == comparisons.size
  claim every i, a in comparisons {
    every j, b in comparisons {
      if a == b or (a.closer == b.farther and a.farther == b.closer) { result[i] == result[j] }
    }
  }

  groups = Set.of(comparisons.map(compared_pairs)).keys()
  count = min((groups.size * percent).ceil_div(100), max(groups.size - 1, 0))
  var rng = random.new(seed)
  held_back = Set.of(rng.sample(groups, count))
  comparisons.map(comparison => held_back.has(compared_pairs(comparison)))
}

// Returns the positions of the judgments that are held back, and of the others.
pub fn split(is_held_back: [Bool]) -> (List<Int>, List<Int>) {
  claim every i in result.0 { 0 <= i < is_held_back.size }
  claim every i, is_held in is_held_back { result.0.has(i) == is_held }
  claim result.0.strictly_sorted((a, b) => a < b)
  claim result.1 == range_list(0, is_held_back.size).filter(i => not result.0.has(i))
  claim result.0.size + result.1.size == is_held_back.size

  positions = List.filled_by(is_held_back.size, i => Int(i))
  prove positions == range_list(0, is_held_back.size)
  (positions.filter(i => is_held_back[i]), positions.filter(i => not is_held_back[i]))
}

pub fn picked(judgments: [Judgment], positions: [Int]) -> List<Judgment> {
  claim result == positions.filter_map(i => judgments.get(i))
  claim result.size == positions.size

  positions.map(i => judgments[i])
}
