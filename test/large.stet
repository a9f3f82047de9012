// Learns from 100,000 judgments of 50 features. Nine in ten come from a judge who goes by two mixes
// of the features, and the rest are one long contradiction.

import random
import similar { Distance, Judgment }

const feature_count = 50
const record_count = 20_000
const judged_count = 90_000
const ring_size = 10_000

fn main() -> u8 {
  var rng = random.new(1), judgments = List<Judgment>()
  rows = List.filled_by(record_count + 2, _ => List.filled_by(feature_count, _ => rng.normal()))
  truth = Distance.projected(feature_count, copy rows[..2])
  records = rows[2..]

  // The judge never names record 0, so none of these has a pair in common with the ring.
  while judgments.size < judged_count {
    (anchor, a, b) = (rng.below(record_count), rng.below(record_count), rng.below(record_count))
    judgment = Judgment.triplet(anchor, a, b)
    if min(anchor, min(a, b)) > 0 and holds(truth, records, judgment) { judgments.push(judgment) }
  }

  for i in 0..ring_size {
    judgments.push(Judgment.triplet(0, 1 + i, 1 + (i + 1) % ring_size))
  }

  report = similar.learn(records, judgments)
  holding = judgments.map(judgment => holds(report.distance, records, judgment))
  blamed = report.unreconciled.filter(finding => finding.reason == :contradictory)
  checks = [
    ("the projection wins", report.distance.kind() == :projection),
    (
      "it follows the judge",
      holding[..judged_count].count(is_true => is_true) >= judged_count * 98 / 100,
    ),
    ("the score is exact", report.score.satisfied == holding.count(is_true => is_true)),
    ("a quarter is held back", 24_900 <= report.held_back.size <= 25_100),
    (
      "just the ring is blamed",
      blamed.size == ring_size and blamed.all(each => each.judgment >= judged_count),
    ),
    ("the ring is traced", report.contradiction_with(judged_count)?.size == ring_size),
  ]

  for (name, has_passed) in checks {
    Console.print("{if has_passed { "ok" } else { "FAILED" }}: {name}")
  }

  if checks.all(check => check.1) { 0 } else { 1 }
}

fn holds(metric: Distance, records: [List<F64>], judgment: Judgment) -> Bool {
  metric.between(records[judgment.closer.0], records[judgment.closer.1])
    < metric.between(records[judgment.farther.0], records[judgment.farther.1])
}
