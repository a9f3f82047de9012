// Each option has its effect. feature_limit.tests covers `max_features`.

import similar { Distance, Judgment, Options, Report }

import ../bench/draw
import ../bench/judge

// Learns from a judge whom both the weights and the projection can follow exactly.
fn learned(options: Options) -> Report {
  records = draw.uniform_records(30, 6, 0)
  truth = Distance.weighted([3.0, 1.0, 0.0, 0.0, 0.0, 0.0])
  similar.learn(records, judge.seeded_triplets(truth, records, 60, 0), options)
}

test "the defaults are the ones in README.md" {
  expect Options {} == Options {
    margin: 0.2,
    held_back_percent: 25,
    max_axes: 4,
    max_steps: 100,
    seed: 0,
    max_features: Int.max_value(),
  }
}

test "the same input gives the same report" {
  (first, second) = (learned(Options { seed: 7 }), learned(Options { seed: 7 }))
  expect first.held_back == second.held_back and first.candidates == second.candidates
  expect first.features == second.features and first.unreconciled == second.unreconciled
}

// The least factor by which a candidate puts a farther pair beyond its closer one. Most of the
// judgments say that a step in x is more than a step in y, and the rest that it's less than four.
// So a factor of 2 is within reach, but only by giving up some of the majority's lead.
fn least_factor(candidate: Int, margin: similar.Margin) -> F64 {
  var records: List<List<F64>> = [[0.0, 0.0]], judgments = List<Judgment>()
  for i in 1..=40 {
    step = F64(i)
    (closer, farther) = if i % 4 == 0 {
      ([step, 0.0], [0.0, 4.0 * step])
    } else {
      ([0.0, step], [step, 0.0])
    }

    judgments.push(Judgment.triplet(0, records.size, records.size + 1))
    records.append([closer, farther])
  }

  metric = similar.learn(records, judgments, Options { margin }).candidates[candidate].distance
  var least = F64.infinity()
  for judgment in judgments {
    closer = metric.between(records[0], records[judgment.closer.1])
    least = min(least, metric.between(records[0], records[judgment.farther.1]) / closer)
  }

  least
}

test "both learned distances are pushed as far as the margin" {
  candidate = each(1, 2)
  margin = each(0.05, 0.2, 0.6, 0.95)
  expect least_factor(candidate, margin) >= 1.0 + margin - 0.001
}

test "a small margin isn't treated as a large one" {
  candidate = each(1, 2)
  expect least_factor(candidate, 0.05) < least_factor(candidate, 0.95) - 0.1
}

test "held_back_percent is the share that's held back" {
  held_back_percent = each(1, 10, 25, 60, 99)
  records = draw.uniform_records(102, 2, 0)
  judgments = List.filled_by(100, i => Judgment.triplet(i, i + 1, i + 2))
  report = similar.learn(records, judgments, Options { held_back_percent, max_steps: 1 })
  expect report.held_back.size == held_back_percent
}

test "the seed decides what's held back" {
  expect Set.of(List.filled_by(4, seed => learned(Options { seed }).held_back)).size == 4
}

test "the seed decides where the projection starts" {
  // A lone judgment is never held back, so both seeds train on the same one.
  records = draw.uniform_records(3, 4, 0)
  first = similar.learn(records, [Judgment.triplet(0, 1, 2)], Options { seed: 0 })
  second = similar.learn(records, [Judgment.triplet(0, 1, 2)], Options { seed: 1 })
  expect first.candidates[1] == second.candidates[1]
  expect first.candidates[2].distance != second.candidates[2].distance
}

test "the projection has max_axes axes, or one for each feature" {
  max_axes = each(1, 2, 5, 6, 7)
  expect learned(Options { max_axes }).candidates[2].distance.model is :projection(axes)
    and axes.size == min(max_axes, 6)
}

test "max_steps limits the training of both learned distances" {
  candidate = each(1, 2)
  after = [1, 2, 100].map(max_steps => learned(Options { max_steps }).candidates[candidate])
  expect after[0].distance != after[1].distance and after[1].distance != after[2].distance
}

test "the largest Int works as no limit" {
  unlimited = learned(Options { max_axes: Int.max_value(), max_steps: Int.max_value() })
  expect unlimited.candidates == learned(Options { max_axes: 6, max_steps: 100_000 }).candidates
}
