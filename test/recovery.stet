// Measures how well judges are recovered where that's hard, in the studies that README.md reports.

import math
import parallel
import random
import similar { Distance, Judgment }

import ../bench/judge

const study_count = 200

fn main() -> u8 {
  results = [
    at_least(95.0, "satisfied, of a ranking of 100 records", seed => ranked(100, seed)),
    at_least(99.0, "satisfied, of a ranking of 2,000 records", seed => ranked(2000, seed)),
    at_least(90.0, "satisfied, of 45 pairs in order", ordered_pairs),
  ]

  if results.all(has_passed => has_passed) { 0 } else { 1 }
}

fn three_weights() -> Distance { Distance.weighted([3.0, 2.0, 1.0, 0.0, 0.0]) }

fn ranked(record_count: Size, seed: Int) -> F64 {
  var rng = random.new(seed)
  records = judge.normal_records(record_count, 5, edit rng)
  satisfied(records, judge.ranking(three_weights(), records, 0))
}

fn ordered_pairs(seed: Int) -> F64 {
  var rng = random.new(seed)
  records = judge.normal_records(10, 5, edit rng)
  satisfied(records, judge.all_pairs_in_order(three_weights(), records))
}

fn satisfied(records: [List<F64>], judgments: [Judgment]) -> F64 {
  F64(similar.learn(records, judgments).score.satisfied) / F64(judgments.size)
}

// Checks the mean of a share over all the studies, as a percentage.
fn at_least<E>(needed: F64, name: Str, study: pure fn(Int) -> F64 fails E) -> Bool fails E {
  mean = 100.0 * math.sum(parallel.filled_by(study_count, study)) / F64(study_count)
  Console.print("{if mean >= needed { "ok" } else { "FAILED" }}: {mean.to_fixed(1)}% {name}")
  mean >= needed
}
