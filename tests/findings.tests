// Which judgments a report lists as unreconciled, and in what order.

import similar { Distance, Judgment }

import ../bench/draw
import ../bench/judge
import ./tangled { Steps }

test "both sides of a contradiction are listed with the unexplained, worst first" {
  report = similar.learn(
    [[0.0], [1.0], [2.0], [10.0]],
    [
      Judgment.triplet(0, 1, 2),
      Judgment.triplet(0, 2, 1),  // The opposite of the first.
      Judgment.triplet(3, 2, 0),
      Judgment.triplet(1, 3, 2),  // Badly wrong, but nothing else says so.
      Judgment.triplet(3, 3, 3),  // Zero is less than zero.
    ],
  )

  expect report.unreconciled.map(each => "{each.judgment} {each.reason}").join(", ")
    == "3 unexplained, 1 contradictory, 4 contradictory, 0 contradictory"
  expect report.unreconciled[0].outcome == similar.Outcome { closer: 9.0, farther: 1.0 }
  expect report.score.satisfied == 2
  expect report.contradiction_with(1) is some(cycle) and cycle == [1, 0]
  expect report.contradiction_with(each(-1, 2, 3, 5)) is none
}

test "findings go by the ratio of their two distances, and a tie is in the middle" (steps: Steps) {
  options = similar.Options { max_steps: 1 }
  listed = similar.learn(tangled.records(), tangled.judgments(steps), options).unreconciled
  ratios = listed.map(each => {
    if each.outcome.farther == each.outcome.closer {
      1.0
    } else {
      each.outcome.farther / each.outcome.closer
    }
  })

  for i in 1..ratios.size { expect ratios[i - 1] <= ratios[i] }
}

test "a judge's slips are at the top of the list" {
  truth = Distance.weighted([1.0, 0.0, 0.0])
  records = draw.uniform_records(60, 3, 0)
  var judgments = judge.seeded_triplets(truth, records, 200, 0)
  for slip in [5, 50, 150] { judgments[slip] = judge.reversed(judgments[slip]) }
  listed = similar.learn(records, judgments).unreconciled.map(each => Int(each.judgment))
  expect listed[..3].sorted() == [5, 50, 150]
}
