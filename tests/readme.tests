// README.md's first example, which other tests start from.

import similar { Judgment }

// Each record has a price and a sweetness.
pub const records: List<List<F64>> = [
  [90.0, 1.0],
  [10.0, 2.0],
  [80.0, 5.0],
  [20.0, 8.0],
  [95.0, 9.0],
]

pub const judgments: List<Judgment> = [
  Judgment.triplet(0, 1, 4),
  Judgment.triplet(0, 1, 2),
  Judgment.triplet(1, 0, 3),
  Judgment.triplet(4, 3, 2),
  Judgment { closer: (3, 4), farther: (0, 2) },
]

test "the example gives what README.md says" {
  report = similar.learn(records, judgments)
  expect report.distance.kind() == :weights and "{report.score}" == "5 of 5"
  expect report.features[0].feature == 1 and report.unreconciled.is_empty()
}
