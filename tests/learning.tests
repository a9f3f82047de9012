// Which candidate `learn` chooses, and that its counts are exact.

import similar { Distance, Judgment, Options }

import ../bench/draw
import ../bench/judge

fn weighted_judge() -> Distance { Distance.weighted([1.0, 0.0, 0.0, 0.0]) }

test "it chooses the kind of distance that the judge went by" {
  truth = each(Distance.plain(4), weighted_judge(), Distance.projected(4, [[1.0, -1.0, 0.5, 0.0]]))
  records = draw.uniform_records(50, 4, 0)
  report = similar.learn(records, judge.seeded_triplets(truth, records, 300, 0))
  expect report.distance.kind() == truth.kind()
  expect judge.agreement_on_new_records(report.distance, truth) >= 0.97
}

test "a tie keeps plain distance" {
  records = draw.uniform_records(20, 1, 0)
  report = similar.learn(records, judge.seeded_triplets(Distance.plain(1), records, 40, 0))
  expect report.candidates.all(each => each.held_back.satisfied == report.held_back.size)
  expect report.distance == Distance.plain(1)
}

test "every answer to a question is a vote, and the majority wins" {
  // There's only one question, so nothing is held back.
  first = Judgment.triplet(0, 1, 2)
  (majority, minority) = each((first, judge.reversed(first)), (judge.reversed(first), first))
  report =
    similar.learn([[0.0, 0.0], [1.0, 0.0], [0.0, 1.0]], [minority, majority, majority, majority])
  expect report.candidates[each(1, 2)].training == similar.Score { satisfied: 3, total: 4 }
}

test "with nothing to learn from, plain distance is kept" {
  records = List.filled(3, List.filled(each(0, 2), 1.0))
  judgments = [Judgment.triplet(0, 1, 2), Judgment.triplet(1, 2, 0)]
  report = similar.learn(records, judgments[..each(0, 2)])
  expect report.distance.kind() == :plain and report.score.satisfied == 0
}

type Position = Int where 0 <= it < 5

test "any judgments at all get a report that a recount agrees with" (
  values: [[i8; 3]; 5],
  exponents: [i8; 3],
  drawn: List<[Position; 4]>,
  margin: similar.Margin,
  held_back_percent: similar.Percent,
  seed: Int,
) {
  records = values.map(row => List.filled_by(3, i => F64(row[i]).ldexp(6 * Int(exponents[i]))))
  judgments = drawn.map(at => Judgment { closer: (at[0], at[1]), farther: (at[2], at[3]) })
  report = similar.learn(records, judgments, Options { margin, held_back_percent, seed })

  var satisfied = 0
  for at in drawn {
    closer = report.distance.between(records[at[0]], records[at[1]])
    if closer < report.distance.between(records[at[2]], records[at[3]]) { satisfied += 1 }
  }

  expect report.score == similar.Score { satisfied, total: drawn.size }
  for candidate in report.candidates {
    expect candidate.training.total + candidate.held_back.total == drawn.size
    if candidate.distance == report.distance {
      expect candidate.training.satisfied + candidate.held_back.satisfied == satisfied
    }
  }
}
