import similar { Distance, Judgment, Options, Problem }

import ../bench/draw
import ../bench/judge

fn weighted_judge() -> Distance { Distance.weighted([1.0, 0.0, 0.0, 0.0]) }

test "it chooses the kind of distance that the judge went by" {
  truth = each(Distance.plain(4), weighted_judge(), Distance.projected(4, [[1.0, -1.0, 0.5, 0.0]]))
  records = draw.uniform_records(50, 4, 0)
  report = similar.learn(records, judge.seeded_triplets(truth, records, 300, 0))
  expect report.distance.kind() == truth.kind()
  expect judge.agreement_on_new_records(report.distance, truth) >= 0.97
}

test "a tie keeps plain distance" {
  records = draw.uniform_records(20, 1, 0)
  report = similar.learn(records, judge.seeded_triplets(Distance.plain(1), records, 40, 0))
  expect report.candidates.all(each => each.held_back.satisfied == report.held_back.size)
  expect report.distance == Distance.plain(1)
}

test "with nothing to hold back, plain distance is kept even though it's wrong" {
  report = similar.learn([[0.0, 0.0], [1.0, 9.0], [2.0, 1.0]], [Judgment.triplet(0, 1, 2)])
  expect report.candidates[1].training.satisfied == 1
  expect report.distance.kind() == :plain and "{report.score}" == "0 of 1"
}

test "nothing is learned from the held-back judgments, or from records that only they name" {
  var records = draw.uniform_records(120, 4, 0)
  var judgments = List.filled_by(40, i => Judgment.triplet(3 * i, 3 * i + 1, 3 * i + 2))
  options = Options { seed: each(0..3) }
  before = similar.learn(records, judgments, options)
  for i in before.held_back {
    judgments[i] = judge.reversed(judgments[i])
    records[3 * i][0] += 1000.0
  }

  after = similar.learn(records, judgments, options)
  expect after.held_back == before.held_back and after.held_back.size == 10
  expect after.candidates.map(each => each.distance) == before.candidates.map(each => each.distance)
}

test "bad input is refused" {
  expect similar.learn([], []) fails :no_records
  expect similar.learn([[1.0], [1.0, 2.0]], []) fails :bad_record(1, 1)
  expect similar.learn([[1.0], [F64.nan()]], []) fails :bad_record(1, 1)
  expect similar.learn([[1.0], [2.0]], [Judgment.triplet(0, 1, 2)]) fails :no_such_record(0, 2)
  expect similar.learn([[1e308], [0.0], [-1e308]], [Judgment.triplet(0, 1, 2)]) fails :out_of_range
}

test "probabilities that have all but vanished are accepted" {
  records: List<List<F64>> =
    List.filled_by(12, i => [F64(i), if i == 0 { 0.9 } else { (-720.0 - F64(i)).exp() }])
  judgments = List.filled_by(10, i => Judgment.triplet(i, i + 1, i + 2))
  expect similar.learn(records, judgments).score.satisfied == 10
}

test "a refusal says what's wrong, and where" {
  expect "{Problem.wrong_size(2, 1)}" == "expected 2 features, but found 1"
  expect "{Problem.not_finite(3)}" == "feature 3 isn't a finite number"
  expect "{Problem.bad_record(4, 2)}" == "record 4 isn't a list of 2 finite numbers"
  expect "{Problem.no_such_record(5, 9)}" == "judgment 5 names record 9, which doesn't exist"
}

test "with nothing to learn from, plain distance is kept" {
  records = List.filled(3, List.filled(each(0, 2), 1.0))
  judgments = [Judgment.triplet(0, 1, 2), Judgment.triplet(1, 2, 0)]
  report = similar.learn(records, judgments[..each(0, 2)])
  expect report.distance.kind() == :plain and report.score.satisfied == 0
}

type Position = Int where 0 <= it < 5

test "any judgments at all get a report that a recount agrees with" (
  values: [[i8; 3]; 5],
  exponents: [i8; 3],
  drawn: List<[Position; 4]>,
  margin: similar.Margin,
  held_back_percent: similar.Percent,
  seed: Int,
) {
  records = values.map(row => List.filled_by(3, i => F64(row[i]).ldexp(6 * Int(exponents[i]))))
  judgments = drawn.map(at => Judgment { closer: (at[0], at[1]), farther: (at[2], at[3]) })
  report = similar.learn(records, judgments, Options { margin, held_back_percent, seed })

  var satisfied = 0
  for at in drawn {
    closer = report.distance.between(records[at[0]], records[at[1]])
    if closer < report.distance.between(records[at[2]], records[at[3]]) { satisfied += 1 }
  }

  expect report.score == similar.Score { satisfied, total: drawn.size }
  for candidate in report.candidates {
    expect candidate.training.total + candidate.held_back.total == drawn.size
    if candidate.distance == report.distance {
      expect candidate.training.satisfied + candidate.held_back.satisfied == satisfied
    }
  }
}

type Exponent = Int where -1080 <= it <= 93

test "records of numbers up to 1e30 are never refused, however small some are" (
  values: [[(i8, Exponent); 3]; 5],
  drawn: List<[Position; 4]>,
  seed: Int,
) {
  records = values.map(row => row.map(((digits, exponent)) => F64(digits).ldexp(exponent)))
  judgments = drawn.map(at => Judgment { closer: (at[0], at[1]), farther: (at[2], at[3]) })
  report =
    similar.learn(records, judgments, Options { seed, max_features: each(Int.max_value(), 1) })
  expect report.score == similar.score(report.distance, records, judgments)
  expect report.features.all(each => 0.0 <= each.share <= 1.0)
}
