// Trains the committee: distances that the judgments so far might lead to. ranking.stet looks for
// the questions that they disagree on.

import random

import ../core/distance { Distance }
import ../core/judging { Judgment }
import ../core/problem { Problem }
import ../training/candidates
import ../training/options { Options }

// These were tuned on simulated judges. Members that train for longer choose worse questions.
const sample_count = 8
const sample_percent = 80
const max_sample_steps = 30

// This keeps the whole committee about as quick to train as `learn` is on 100,000 judgments.
const max_sample_size = 20_000

// Returns plain distance, and what training makes of several samples of the judgments.
pub fn train(
  records: [List<F64>],
  feature_count: Size,
  judgments: [Judgment],
  options: Options,
) -> List<Distance> fails Problem {
  claim if succeeds {
    result.all(member => member.feature_count == feature_count)
  } else {
    fails :out_of_range
  }

  size = min((judgments.size * sample_percent).ceil_div(100), max_sample_size)
  max_steps = min(options.max_steps, max_sample_steps)
  var rng = random.new(options.seed), members: List<Distance> = [Distance.plain(feature_count)]
  for _ in 0..sample_count {
    // A sample's order is random, so each projection starts from a different place.
    sample = rng.sample(judgments, size)
    [_, weighted, projected] =
      candidates.train(records, feature_count, sample, Options { ..options, max_steps })
    members.push(weighted)
    members.push(projected)
  }

  members
}
