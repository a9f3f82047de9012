// Which judgments are held back, and that nothing is learned from them.

import similar { Judgment, Options, Percent }

import ../bench/judge
import ./tangled { Steps }
import ../bench/draw

fn compared_pairs(judgment: Judgment) -> (Int, Int) {
  (a, b) = (tangled.name(judgment.closer), tangled.name(judgment.farther))
  (min(a, b), max(a, b))
}

test "the right share of the questions is held back, each with all of its answers" (
  steps: Steps,
  held_back_percent: Percent,
  seed: Int,
) {
  judgments = tangled.judgments(steps)
  options = Options { held_back_percent, seed, max_steps: 1 }
  held_back = similar.learn(tangled.records(), judgments, options).held_back
  held = Set.of(held_back.map(i => compared_pairs(judgments[i])))
  for i, judgment in judgments {
    expect held_back.has(i) == held.has(compared_pairs(judgment))
  }

  asked = Set.of(judgments.map(compared_pairs)).size
  expect held.size == min((asked * held_back_percent + 99) / 100, asked - 1)
}

test "other answers to the held-back questions change neither the split nor what's learned" (
  steps: Steps,
  is_kept: [Bool; 5],
  held_back_percent: Percent,
  seed: Int,
) {
  var records = tangled.records(), judgments = tangled.judgments(steps)
  options = Options { held_back_percent, seed, max_steps: 5 }
  before = similar.learn(records, judgments, options)

  var trained_on = Set<Int>()
  for i, judgment in copy judgments {
    if not before.held_back.has(i) {
      trained_on.extend(
        [judgment.closer.0, judgment.closer.1, judgment.farther.0, judgment.farther.1].map(
          at => at % 7
        )
      )
    } else if not is_kept[i % 5] {
      judgments[i] = judge.reversed(judgment)
    }
  }

  for at, edit record in records {
    if not trained_on.has(at % 7) { record = record.map(x => 1000.0 * x + 5.0) }
  }

  after = similar.learn(records, judgments, options)
  expect after.held_back == before.held_back
  expect after.candidates.map(each => each.distance) == before.candidates.map(each => each.distance)
}

test "nothing is learned from the held-back judgments, or from records that only they name" {
  var records = draw.uniform_records(120, 4, 0)
  var judgments = List.filled_by(40, i => Judgment.triplet(3 * i, 3 * i + 1, 3 * i + 2))
  options = Options { seed: each(0..3) }
  before = similar.learn(records, judgments, options)
  for i in before.held_back {
    judgments[i] = judge.reversed(judgments[i])
    records[3 * i][0] += 1000.0
  }

  after = similar.learn(records, judgments, options)
  expect after.held_back == before.held_back and after.held_back.size == 10
  expect after.candidates.map(each => each.distance) == before.candidates.map(each => each.distance)
}

test "with nothing to hold back, plain distance is kept even though it's wrong" {
  report = similar.learn([[0.0, 0.0], [1.0, 9.0], [2.0, 1.0]], [Judgment.triplet(0, 1, 2)])
  expect report.candidates[1].training.satisfied == 1
  expect report.distance.kind() == :plain and "{report.score}" == "0 of 1"
}
