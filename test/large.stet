// Learns from 100,000 judgments of 50 features. Nine in ten come from a judge who goes by two mixes
// of the features, and the rest are one long contradiction.

import random
import similar { Distance, Judgment }

import ../bench/draw
import ../bench/judge
import ../bench/verdict

const feature_count = 50
const record_count = 20_000
const judged_count = 90_000
const ring_size = 10_000

fn main() -> u8 {
  var rng = random.new(1)
  truth = Distance.projected(feature_count, draw.normal_records(2, feature_count, edit rng))
  records = draw.normal_records(record_count, feature_count, edit rng)

  // The judge never sees the ring's anchor, so no answer has a pair in common with the ring.
  anchor = record_count - 1
  var judgments = judge.random_triplets(truth, records[..anchor], judged_count, edit rng)
  for i in 0..ring_size {
    judgments.push(Judgment.triplet(anchor, i, (i + 1) % ring_size))
  }

  report = similar.learn(records, judgments)
  holding = judgments.map(judgment => judge.holds(report.distance, records, judgment))
  blamed = report.unreconciled.filter(finding => finding.reason == :contradictory)
  followed = holding[..judged_count].count(is_true => is_true)
  verdict.exit_code([
    verdict.check(report.distance.kind() == :projection, "the projection wins"),
    verdict.check(followed >= judged_count * 98 / 100, "it follows the judge"),
    verdict.check(
      report.score.satisfied == holding.count(is_true => is_true),
      "the score is exact",
    ),
    verdict.check(24_900 <= report.held_back.size <= 25_100, "a quarter is held back"),
    verdict.check(
      blamed.size == ring_size and blamed.all(each => each.judgment >= judged_count),
      "just the ring is blamed",
    ),
    verdict.check(report.contradiction_with(judged_count)?.size == ring_size, "the ring is traced"),
  ])
}
