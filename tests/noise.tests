// Rounding noise isn't a difference to learn from.

import similar { Distance, Judgment, Report }

import ../training/simulated

const noisy = 0.30000000000000004

expect 0.1 + 0.2 == noisy

const prices = [90.0, 10.0, 80.0, 20.0, 95.0]
const sweetnesses = [1.0, 2.0, 5.0, 8.0, 9.0]

// Learns from the judgments of README.md's example, with these features for its five records.
fn learn_example(features: [[F64; 5]]) -> Report {
  records = List.filled_by(5, i => features.map(values => values[i]))
  judgments = [
    Judgment.triplet(0, 1, 4),
    Judgment.triplet(0, 1, 2),
    Judgment.triplet(1, 0, 3),
    Judgment.triplet(4, 3, 2),
    Judgment { closer: (3, 4), farther: (0, 2) },
  ]
  report = similar.learn(records, judgments)
  expect report.held_back == [0, 3]
  report
}

fn learned(report: Report) -> List<Distance> { report.candidates[1..].map(each => each.distance) }

test "a feature that's 0.3 or 0.1 + 0.2 doesn't matter" {
  report = learn_example([prices, sweetnesses, [0.3, 0.3, noisy, noisy, noisy]])
  expect report.distance.kind() == :weights and "{report.score}" == "5 of 5"
  expect report.features[0].feature == 1
  expect report.features[2] == similar.Influence { feature: 2, share: 0.0 }
  for metric in learned(report) {
    expect metric.between([90.0, 1.0, 0.3], [90.0, 1.0, 0.31]) == 0.0
  }
}

test "a total of proportions doesn't matter" {
  seed = each(0..5)
  records = simulated.records(60, 4, seed).map(amounts => {
    whole = amounts[0] + amounts[1] + amounts[2] + amounts[3]
    parts = amounts.map(amount => amount / whole)
    parts + [parts[0] + parts[1] + parts[2] + parts[3]]
  })

  expect records.any(record => record[4] != 1.0)
  truth = Distance.weighted([3.0, 1.0, 0.0, 0.0, 0.0])
  var judgments = simulated.judgments(truth, records, 300, seed)
  for edit judgment in judgments[..30] { judgment = simulated.reversed(judgment) }

  for metric in learned(similar.learn(records, judgments)) {
    for record in records {
      expect metric.between(record, record[..4] + [1.0000001]) == 0.0
    }
  }
}

type Position = Int where 0 <= it < 5
type Column = Int where 0 <= it <= 2
type Exponent = Int where -1000 <= it <= 1000

// A float's next neighbor is at most 2^-52 of it away, so this many steps are within the limit.
type Steps = Int where 0 <= it <= 44

test "noise in a constant feature changes neither learned distance, whatever its size or place" (
  values: [(i8, Steps); 5],
  digits: i8,
  exponent: Exponent,
  column: Column,
  drawn: List<[Position; 4]>,
  seed: Int,
) {
  constant = (F64(digits) + 0.3).ldexp(exponent)
  var clean = List<List<F64>>(), rounded = List<List<F64>>()
  for i, (value, steps) in values {
    // No two records are equal, so the noise can't change what's held back.
    var record: List<F64> = [F64(value), F64(i)]
    record.insert(column, constant)
    clean.push(record)
    record[column] = F64.from_bits(constant.bits() + u64(steps))
    rounded.push(record)
  }

  judgments = drawn.map(at => Judgment { closer: (at[0], at[1]), farther: (at[2], at[3]) })
  options = similar.Options { seed }
  expect learned(similar.learn(rounded, judgments, options))
    == learned(similar.learn(clean, judgments, options))
}
