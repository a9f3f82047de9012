// Times `suggest` at full size, with many questions open and with few.

import graph
import random { Rng }
import similar { Distance, Judgment, Pair, Question }

import ./draw
import ./judge
import ./verdict

const feature_count = 50
const record_count = 10_000
const judgment_count = 100_000

const truth = Distance.plain(feature_count)

pub fn check_usual_cases() -> List<Bool> {
  var rng = random.new(1)
  spread = draw.normal_records(record_count, feature_count, edit rng)
  [
    keeps_up("unequal records", spread, random_judgments(spread, edit rng), 100),
    finds_the_last_question(spread[..60]),
  ]
}

// Noise or chains leave few questions open, or none, among all 10,000 records.
pub fn check_hard_cases() -> List<Bool> {
  var rng = random.new(1)
  spread = draw.normal_records(record_count, feature_count, edit rng)
  two_clusters = noisy_copies(spread[..2], edit rng)
  with_outlier = two_clusters[1..] + [spread[2]]

  // It takes 99,680 judgments to put all the pairs of 447 records in order. They differ in just one
  // feature, which makes learning as quick as it gets.
  in_line = spread[..447].map(record => [record[0]] + List.filled(feature_count - 1, 0.0))
  copies = List.filled_by(record_count, i => in_line[i % in_line.size])
  chain = judge.all_pairs_in_order(truth, in_line)
  ring = chain + [Judgment { closer: chain[chain.size - 1].farther, farther: chain[0].closer }]

  [
    keeps_up("noisy copies of two", two_clusters, random_judgments(two_clusters, edit rng), 0),
    keeps_up("those and an outlier", with_outlier, random_judgments(with_outlier, edit rng), 100),
    keeps_up("every pair in a chain", copies, chain, 0),
    keeps_up("every pair in a ring", copies, ring, 0),
  ]
}

fn keeps_up(name: Str, records: [List<F64>], judgments: [Judgment], expected: Int) -> Bool {
  start = Clock.monotonic()
  report = similar.learn(records, judgments)
  middle = Clock.monotonic()
  given = similar.suggest(records, judgments, 100)
  (learning, asking) = (middle - start, Clock.monotonic() - middle)
  verdict.check(
    given.size == expected and asking <= learning * 10,
    "{name}: {given.size} questions in {asking}, and learned {report.score} in {learning}",
  )
}

fn finds_the_last_question(records: [List<F64>]) -> Bool {
  size = records.size
  questions = draw.every_question(size)
  for anchor in 0..size {
    nearest =
      List.filled_by(size, i => Int(i)).sorted_by(i => judge.apart(truth, records, (anchor, i)))
    last = Question {
      anchor,
      first: min(nearest[1], nearest[2]),
      second: max(nearest[1], nearest[2]),
    }

    judgments =
      questions.filter(each => each != last).map(each => judge.forced_answer(truth, records, each))
    if follows(judge.forced_answer(truth, records, last), judgments, size) { continue }

    start = Clock.monotonic()
    given = similar.suggest(records, judgments, 100)
    asking = Clock.monotonic() - start
    return verdict.check(given == [last] and asking <= 10s, "the last question, in {asking}")
  }

  verdict.check(false, "chains settle every anchor's nearest two")
}

fn follows(conclusion: Judgment, judgments: [Judgment], size: Size) -> Bool {
  edges = judgments.map(each => (node(each.closer, size), node(each.farther, size)))
  order = graph.Graph.from_edges(size * size, edges) else panic("the nodes exist")
  goal = node(conclusion.farther, size)
  order.shortest_path(node(conclusion.closer, size), each => each == goal) is not none
}

fn node(pair: Pair, size: Size) -> Int { size * min(pair.0, pair.1) + max(pair.0, pair.1) }

fn noisy_copies(originals: [List<F64>], edit rng: Rng) -> List<List<F64>> {
  List.filled_by(
    record_count,
    i => originals[i % originals.size].map(x => x * (1.0 + 9e-15 * rng.float())),
  )
}

fn random_judgments(records: [List<F64>], edit rng: Rng) -> List<Judgment> {
  List.filled_by(
    judgment_count,
    _ => judge.forced_answer(truth, records, draw.any_question(record_count, edit rng)),
  )
}
