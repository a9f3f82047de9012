// Rounding noise isn't a difference to learn from.

import similar { Distance, Judgment, Report }

import ../bench/draw
import ../bench/judge
import ./readme

const noisy = 0.30000000000000004

expect 0.1 + 0.2 == noisy

const prices: List<F64> = readme.records.map(record => record[0])
const sweetnesses: List<F64> = readme.records.map(record => record[1])

// Learns from the judgments of README.md's example, with these features for its five records.
fn learn_example(features: [List<F64>]) -> Report {
  records = List.filled_by(5, i => features.map(values => values[i]))
  report = similar.learn(records, readme.judgments)
  expect report.held_back == [0, 3]
  report
}

fn learned(report: Report) -> List<Distance> { report.candidates[1..].map(each => each.distance) }

test "a feature that's 0.3 or 0.1 + 0.2 doesn't matter" {
  report = learn_example([prices, sweetnesses, [0.3, 0.3, noisy, noisy, noisy]])
  expect report.distance.kind() == :weights and "{report.score}" == "5 of 5"
  expect report.features[0].feature == 1
  expect report.features[2] == similar.Influence { feature: 2, share: 0.0 }
  for metric in learned(report) {
    expect metric.between([90.0, 1.0, 0.3], [90.0, 1.0, 0.31]) == 0.0
  }
}

test "a total of proportions doesn't matter" {
  seed = each(0..5)
  records = draw.uniform_records(60, 4, seed).map(amounts => {
    whole = amounts[0] + amounts[1] + amounts[2] + amounts[3]
    parts = amounts.map(amount => amount / whole)
    parts + [parts[0] + parts[1] + parts[2] + parts[3]]
  })

  expect records.any(record => record[4] != 1.0)
  truth = Distance.weighted([3.0, 1.0, 0.0, 0.0, 0.0])
  var judgments = judge.seeded_triplets(truth, records, 300, seed)
  for edit judgment in judgments[..30] { judgment = judge.reversed(judgment) }

  for metric in learned(similar.learn(records, judgments)) {
    for record in records {
      expect metric.between(record, record[..4] + [1.0000001]) == 0.0
    }
  }
}

test "noise beside a real difference changes neither learned distance" {
  column = each(0..3)
  var clean: List<List<F64>> = [prices, sweetnesses]
  var rounded: List<List<F64>> = [prices, sweetnesses]
  clean.insert(column, [0.3, 0.3, 0.3, 0.3, 0.5])
  rounded.insert(column, [0.3, 0.3, noisy, 0.3, 0.5])
  expect learned(learn_example(rounded)) == learned(learn_example(clean))
}

test "small differences are still learned from" {
  written = each(
    sweetnesses.map(s => s * 1e-20),
    sweetnesses.map(s => 1.7e9 + s / 1000.0),
    sweetnesses.map(s => 1e13 + s),
  )
  report = learn_example([prices, written])
  expect report.distance.kind() == :weights and "{report.score}" == "5 of 5"
  expect report.features[0].feature == 1
}

test "a real difference within the limit is lost to training, but is still measured" {
  report = learn_example([prices, sweetnesses.map(s => 1e15 + s)])
  expect report.candidates[1].distance.model is :weights(found) and found[1] == 0.0
  expect report.candidates[2].distance.model is :projection(axes)
    and axes.map(axis => axis[1]) == [0.0, 0.0]
  expect report.distance.kind() == :plain and "{report.score}" == "0 of 5"
  expect report.unreconciled.map(finding => finding.reason)
    == List.filled(5, similar.Reason.unexplained)
  expect report.distance.between([0.0, 1e15], [0.0, 1e15 + 1.0]) == 1.0
}

test "a farther pair that only differs by noise has no vote, but still counts in the scores" {
  report = similar.learn([[0.3], [noisy]], [Judgment { closer: (0, 0), farther: (0, 1) }])
  expect report.held_back.is_empty() and report.unreconciled.is_empty()
  expect report.distance.kind() == :plain and "{report.score}" == "1 of 1"
  expect report.candidates[1].distance == Distance.weighted([0.0])
  expect "{report.candidates[1].training}" == "0 of 1"
}

test "noise around zero is still a difference" {
  report = similar.learn([[0.0], [1e-16]], [Judgment { closer: (0, 0), farther: (0, 1) }])
  expect report.candidates.all(each => each.training.satisfied == 1)
}

test "noise from a 32-bit float is still a difference, and can take over" {
  narrowed = 0.30000001192092896
  report = learn_example([prices, sweetnesses, [0.3, 0.3, narrowed, narrowed, narrowed]])
  expect report.distance.kind() == :weights and "{report.score}" == "5 of 5"
  expect report.features[0].feature == 2 and report.features[0].share > 0.99
}

test "records that differ by noise are still two records in what's held back" {
  judgments = [Judgment.triplet(0, 2, 3), Judgment.triplet(1, 2, 3)]
  expect similar.learn([[0.3], [0.3], [1.0], [2.0]], judgments).held_back.size == 0
  expect similar.learn([[0.3], [noisy], [1.0], [2.0]], judgments).held_back.size == 1
}

type Position = Int where 0 <= it < 5
type Column = Int where 0 <= it <= 2
type Exponent = Int where -1000 <= it <= 1000

// A float's next neighbor is at most 2^-52 of it away, so this many steps are within the limit.
type Steps = Int where 0 <= it <= 44

test "noise in a constant feature changes neither learned distance, whatever its size or place" (
  values: [(i8, Steps); 5],
  digits: i8,
  exponent: Exponent,
  column: Column,
  drawn: List<[Position; 4]>,
  seed: Int,
) {
  constant = (F64(digits) + 0.3).ldexp(exponent)
  var clean = List<List<F64>>(), rounded = List<List<F64>>()
  for i, (value, steps) in values {
    // No two records are equal, so the noise can't change what's held back.
    var record: List<F64> = [F64(value), F64(i)]
    record.insert(column, constant)
    clean.push(record)
    record[column] = F64.from_bits(constant.bits() + u64(steps))
    rounded.push(record)
  }

  judgments = drawn.map(at => Judgment { closer: (at[0], at[1]), farther: (at[2], at[3]) })
  options = similar.Options { seed }
  expect learned(similar.learn(rounded, judgments, options))
    == learned(similar.learn(clean, judgments, options))
}
