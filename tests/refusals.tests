// Which input is refused, and with what words. questions.tests has the same for `suggest`.

import similar { Distance, Judgment, Options, Problem }

test "bad input is refused" {
  expect similar.learn([], []) fails :no_records
  expect similar.learn([[1.0], [1.0, 2.0]], []) fails :bad_record(1, 1)
  expect similar.learn([[1.0], [F64.nan()]], []) fails :bad_record(1, 1)
  expect similar.learn([[1.0], [2.0]], [Judgment.triplet(0, 1, 2)]) fails :no_such_record(0, 2)
  expect similar.learn([[1e308], [0.0], [-1e308]], [Judgment.triplet(0, 1, 2)]) fails :out_of_range
}

test "scoring takes no records at all, but refuses those of the wrong size for its distance" {
  expect "{similar.score(Distance.plain(2), [], [])}" == "0 of 0"
  expect similar.score(Distance.plain(2), [[0.0], [1.0]], []) fails :bad_record(0, 2)
  expect similar.score(Distance.plain(1), [[0.0], [1.0, 2.0]], []) fails :bad_record(1, 1)
}

test "a refusal says what's wrong, and where" {
  expect "{Problem.wrong_size(2, 1)}" == "expected 2 features, but found 1"
  expect "{Problem.not_finite(3)}" == "feature 3 isn't a finite number"
  expect "{Problem.out_of_range}"
    == "a result doesn't fit in a 64-bit float, so rescale the features"
  expect "{Problem.no_records}" == "there are no records to learn from"
  expect "{Problem.bad_record(4, 2)}" == "record 4 isn't a list of 2 finite numbers"
  expect "{Problem.bad_record(0, 2)}" == "record 0 isn't a list of 2 finite numbers"
  expect "{Problem.bad_record(1, 1)}" == "record 1 isn't a list of 1 finite number"
  expect "{Problem.no_such_record(5, 9)}" == "judgment 5 names record 9, which doesn't exist"
}

test "probabilities that have all but vanished are accepted" {
  records: List<List<F64>> =
    List.filled_by(12, i => [F64(i), if i == 0 { 0.9 } else { (-720.0 - F64(i)).exp() }])
  judgments = List.filled_by(10, i => Judgment.triplet(i, i + 1, i + 2))
  expect similar.learn(records, judgments).score.satisfied == 10
}

type Position = Int where 0 <= it < 5
type Exponent = Int where -1080 <= it <= 93

test "records of numbers up to 1e30 are never refused, however small some are" (
  values: [[(i8, Exponent); 3]; 5],
  drawn: List<[Position; 4]>,
  seed: Int,
) {
  records = values.map(row => row.map(((digits, exponent)) => F64(digits).ldexp(exponent)))
  judgments = drawn.map(at => Judgment { closer: (at[0], at[1]), farther: (at[2], at[3]) })
  report =
    similar.learn(records, judgments, Options { seed, max_features: each(Int.max_value(), 1) })
  expect report.score == similar.score(report.distance, records, judgments)
  expect report.features.all(each => 0.0 <= each.share <= 1.0)
}
