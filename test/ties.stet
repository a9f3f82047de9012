// Measures how many suggested questions are ties, in the studies that README.md reports. The judge
// goes by a feature with a few levels, and ignores three standard normal ones.

import math
import parallel
import random
import similar { Distance }

import ../bench/draw
import ../bench/judge
import ../bench/verdict

const study_count = 200

fn main() -> u8 { verdict.exit_code([at_most(50.0, 2), at_most(60.0, 5)]) }

fn at_most(allowed: F64, levels: Int) -> Bool {
  mean =
    math.sum(parallel.filled_by(study_count, seed => tie_percent(levels, seed))) / F64(study_count)
  verdict.check(mean <= allowed, "{mean.to_fixed(1)}% are ties, with {levels} levels")
}

// This is of the 120 questions after the first round.
fn tie_percent(levels: Int, seed: Int) -> F64 {
  var rng = random.new(seed), records = draw.normal_records(80, 4, edit rng)
  for edit record in records { record[0] = F64(rng.below(levels)) }
  asked = judge.interview(Distance.weighted([1.0, 0.0, 0.0, 0.0]), records)
  100.0 * F64(asked.late_ties) / 120.0
}
