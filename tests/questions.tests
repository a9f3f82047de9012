// What `suggest` gives and refuses, case by case. openness.tests compares it with a slow model.

import json
import similar { Judgment, Options, Problem, Question }

import ../bench/draw
import ../bench/judge
import ./readme
import ./tangled { Steps }

fn question(anchor: Int, first: Int, second: Int) -> Question { Question { anchor, first, second } }

// The judgment that the pair (a, b) is closer than the pair (c, d).
fn closer(a: Int, b: Int, c: Int, d: Int) -> Judgment {
  Judgment { closer: (a, b), farther: (c, d) }
}

fn sorted(questions: [Question]) -> List<(Int, Int, Int)> {
  questions.map(each => (each.anchor, each.first, each.second)).sorted()
}

const three: List<List<F64>> = [[0.0], [1.0], [3.0]]
const all_three: List<(Int, Int, Int)> = [(0, 1, 2), (1, 0, 2), (2, 0, 1)]

test "the choice that's picked is in the closer pair" {
  expect question(0, 1, 2).answer(:first) == Judgment { closer: (0, 1), farther: (0, 2) }
  expect question(0, 1, 2).answer(:second) == Judgment { closer: (0, 2), farther: (0, 1) }
}

test "a saved question loads unchanged" (saved: Question) {
  expect json.decode<Question>(json.encode(saved)) == saved
  expect json.encode(question(4, 2, 3)) == `{"anchor":4,"first":2,"second":3}`
}

test "with no judgments, every question is open" {
  count = each(3, 100, 1_000_000_000_000, Int.max_value())
  expect sorted(similar.suggest(three, [], count)) == all_three
  expect similar.suggest(three[..2], [], count).is_empty()
  expect similar.suggest([[], [], []], [closer(0, 1, 0, 2)], count).is_empty()
}

test "no more are given than were asked for" {
  two = sorted(similar.suggest(three, [], 2))
  expect two.size == 2 and two[0] != two[1] and two.all(each => all_three.has(each))
  expect similar.suggest(three, [], 0).is_empty()
}

test "a chain settles a question, but a fork doesn't, and nor does leaving another out" {
  expect similar.suggest(three, [closer(0, 1, 1, 2), closer(1, 2, 0, 2)], 100).is_empty()
  expect sorted(similar.suggest(three, [closer(0, 1, 1, 2), closer(0, 1, 0, 2)], 100))
    == [(2, 0, 1)]
  expect sorted(similar.suggest(three, [closer(0, 1, 1, 2)], 100, [question(2, 0, 1)]))
    == [(0, 1, 2)]
}

test "a contradiction settles its own question" {
  given = similar.suggest(three, [closer(0, 1, 0, 2), closer(0, 2, 0, 1)], 100)
  expect sorted(given) == [(1, 0, 2), (2, 0, 1)]
}

test "no chain goes through a pair of equal records" {
  expect sorted(similar.suggest(three, [closer(0, 1, 2, 2), closer(2, 2, 0, 2)], 100)) == all_three
}

test "copies of a record count as one" {
  given = similar.suggest([[0.0], [1.0], [3.0], [1.0]], [closer(0, 3, 0, 2)], 100, [
    question(2, 3, 0),
    question(1, 1, 1),
  ])
  expect sorted(given) == [(1, 0, 2)]
  expect sorted(similar.suggest([[0.0], [1.0], [3.0], [-0.0]], [], 100)) == all_three
}

test "records that differ only by noise are each asked about, but never together" {
  records: List<List<F64>> = [[0.3], [0.30000000000000004], [1.0], [2.0]]
  six = [(0, 2, 3), (1, 2, 3), (2, 0, 3), (2, 1, 3), (3, 0, 2), (3, 1, 2)]
  expect sorted(similar.suggest(records, [], 100)) == six

  // A chain can go through their pair.
  expect sorted(similar.suggest(records, [closer(0, 2, 0, 1), closer(0, 1, 0, 3)], 100)) == six[1..]
}

test "README.md's example leaves 26 questions, and one more judgment settles three" {
  (records, judgments) = (readme.records, readme.judgments)
  all = sorted(similar.suggest(records, [], 100))
  before = sorted(similar.suggest(records, judgments, 100))
  after = sorted(similar.suggest(records, judgments + [closer(0, 2, 0, 3)], 100))
  expect (all.size, before.size, after.size) == (30, 26, 23)
  expect all.filter(each => not before.has(each)) == [(0, 1, 2), (0, 1, 4), (1, 0, 3), (4, 2, 3)]
  expect before.filter(each => not after.has(each)) == [(0, 1, 3), (0, 2, 3), (3, 0, 4)]
}

test "bad records and judgments are refused first, as learning refuses them" {
  count = each(0, -1, 5)
  bad = [question(0, 1, 9)]
  expect similar.suggest([], [], count, bad) fails :no_records
  expect similar.suggest([[0.0], [1.0, 2.0]], [], count, bad) fails :bad_record(1, 1)
  expect similar.suggest([[0.0], [F64.nan()]], [], count, bad) fails :bad_record(1, 1)
  expect similar.suggest(three, [closer(0, 1, 0, 3)], count, bad) fails :no_such_record(0, 3)
}

test "a missing record in a question is refused next, and a negative count last" {
  count = each(0, -1, 5)
  expect similar.suggest(three, [], count, [
    question(0, 1, 2),
    question(0, 1, 3),
  ]) fails :no_such_record_in_question(1, 3)
  expect similar.suggest(three, [], count, [
    question(-1, 4, 5),
    question(0, 1, 3),
  ]) fails :no_such_record_in_question(0, -1)
  expect similar.suggest(three, [], -1) fails :negative_count(-1)
  expect "{Problem.no_such_record_in_question(1, 3)}"
    == "question 1 names record 3, which doesn't exist"
  expect "{Problem.negative_count(-1)}" == "the count of questions can't be negative, but it's -1"
}

test "of two missing choices, the first is reported" {
  refusal = "{similar.suggest(three, [], 5, [question(0, 9, 7)])}" catch problem { "{problem}" }
  expect refusal == "question 0 names record 9, which doesn't exist"
}

test "the same input gives the same list, and another seed gives another" {
  records = draw.uniform_records(40, 3, 0)
  judgments = judge.seeded_triplets(similar.Distance.plain(3), records, each(0, 20), 0)
  given = similar.suggest(records, judgments, 10)
  expect given.size == 10 and given == similar.suggest(records, judgments, 10)
  expect given != similar.suggest(records, judgments, 10, options: Options { seed: 1 })
}

test "it asks about a record that no judgment names, if that would teach the most" {
  // Only the last record differs in the second feature, so nothing says whether that matters.
  records: List<List<F64>> =
    List.filled_by(30, i => List.filled_by(2, feature => if feature == 0 { F64(i) } else { 0.0 }))
  judgments = judge.seeded_triplets(similar.Distance.plain(2), records, 40, 0)
  given = similar.suggest(records + [[15.5, 100.0]], judgments, 5)
  expect given.size == 5 and given.all(each => each.second == 30)
}

test "it fails if a distance leaves a float's range" {
  records: List<List<F64>> = [[1e308], [0.0], [-1e308]]
  expect similar.suggest(records, [closer(0, 1, 0, 2)], 5) fails :out_of_range
}

type Exponent = Int where -320 <= it <= 30

test "records are never refused for having small numbers" (
  exponents: [[Exponent; 2]; 8],
  steps: Steps,
) {
  records = exponents.map(row => row.map(exponent => F64(10).pow(F64(exponent))))
  expect similar.suggest(records, tangled.judgments(steps), 5) succeeds
}

test "training's options affect the choice, and nothing is held back from it" {
  records = draw.uniform_records(20, 3, 0)
  judgments = judge.seeded_triplets(similar.Distance.plain(3), records, 30, 0)
  given = similar.suggest(records, judgments, 10)
  options = each(Options { margin: 2.0 }, Options { max_axes: 1 }, Options { max_steps: 1 })
  expect similar.suggest(records, judgments, 10, [], options) != given
  expect similar.suggest(records, judgments, 10, [], Options { held_back_percent: 90 }) == given
}
