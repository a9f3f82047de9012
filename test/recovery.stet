// Measures how well judges are recovered where that's hard, in the studies that README.md reports.

import math
import parallel
import random
import similar { Distance, Judgment }

import ../bench/draw
import ../bench/judge
import ../bench/verdict

const study_count = 200

fn main() -> u8 {
  verdict.exit_code([
    at_least(95.0, "satisfied, of a ranking of 100 records", seed => ranked(100, seed)),
    at_least(99.0, "satisfied, of a ranking of 2,000 records", seed => ranked(2000, seed)),
    at_least(90.0, "satisfied, of 45 pairs in order", ordered_pairs),
    at_least(95.0, "agreement with a judge of duration", seed => duration(0.0, seed)),
    at_least(95.0, "agreement with one who reverses one in ten", seed => duration(0.1, seed)),
    at_least(90.0, "have no height first, with 100 judgments", seed => heights(100, seed)),
    at_least(98.0, "have no height first, with 500 judgments", seed => heights(500, seed)),
  ])
}

fn three_weights() -> Distance { Distance.weighted([3.0, 2.0, 1.0, 0.0, 0.0]) }

fn ranked(record_count: Size, seed: Int) -> F64 {
  var rng = random.new(seed)
  records = draw.normal_records(record_count, 5, edit rng)
  satisfied(records, judge.ranking(three_weights(), records, 0))
}

fn ordered_pairs(seed: Int) -> F64 {
  var rng = random.new(seed)
  records = draw.normal_records(10, 5, edit rng)
  satisfied(records, judge.all_pairs_in_order(three_weights(), records))
}

fn duration(slip_chance: F64, seed: Int) -> F64 {
  var rng = random.new(seed)
  events: List<List<F64>> = List.filled_by(180, _ => {
    start = 43_200.0 * rng.float()
    [start, start + 60.0 * rng.float(), rng.normal()]
  })

  truth = Distance.projected(3, [[-1.0, 1.0, 0.0]])
  var judgments = judge.random_triplets(truth, events[..80], 500, edit rng)
  for edit each in judgments { each = judge.slipping(each, slip_chance, edit rng) }
  judge.agreement(similar.learn(events[..80], judgments).distance, truth, events[80..], edit rng)
}

// It's 1 if the first feature is one of the judge's, and 0 if it's one of the two ignored heights.
fn heights(judgment_count: Size, seed: Int) -> F64 {
  var rng = random.new(seed)
  records: List<List<F64>> = List.filled_by(60, _ => {
    height = 170.0 + 10.0 * rng.normal()
    [rng.normal(), rng.normal(), height, (10.0 * height / 2.54).round() / 10.0]
  })

  truth = Distance.projected(4, [[1.0, -1.0, 0.0, 0.0]])
  report = similar.learn(records, judge.random_triplets(truth, records, judgment_count, edit rng))
  if report.features[0].feature < 2 { 1.0 } else { 0.0 }
}

fn satisfied(records: [List<F64>], judgments: [Judgment]) -> F64 {
  F64(similar.learn(records, judgments).score.satisfied) / F64(judgments.size)
}

// Checks the mean of a share over all the studies, as a percentage.
fn at_least<E>(needed: F64, name: Str, study: pure fn(Int) -> F64 fails E) -> Bool fails E {
  mean = 100.0 * math.sum(parallel.filled_by(study_count, study)) / F64(study_count)
  verdict.check(mean >= needed, "{mean.to_fixed(1)}% {name}")
}
