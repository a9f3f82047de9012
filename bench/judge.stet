// The simulated judge, who goes by the distance `truth`, and the ways to collect its judgments.
// Every test, study and timing uses this one. It makes no mistakes, unless a function says so.

import random { Rng }
import similar { Distance, Judgment, Pair, Question }

import ./draw

// The judge's answer, or none if it's a tie.
pub fn answer(truth: Distance, records: [List<F64>], question: Question) -> Judgment? {
  (first, second) = to_choices(truth, records, question)
  if first == second { return none }
  question.answer(if first < second { :first } else { :second })
}

// The answer of a judge who has to give one, and takes the second choice in a tie.
pub fn forced_answer(truth: Distance, records: [List<F64>], question: Question) -> Judgment {
  answer(truth, records, question) else question.answer(:second)
}

// The answer of a judge who misjudges each distance by about this share of it.
pub fn unsure_answer(
  truth: Distance,
  records: [List<F64>],
  question: Question,
  doubt: F64,
  edit rng: Rng,
) -> Judgment {
  (first, second) = to_choices(truth, records, question)
  seems_first = first * (doubt * rng.normal()).exp() < second * (doubt * rng.normal()).exp()
  question.answer(if seems_first { :first } else { :second })
}

pub fn reversed(judgment: Judgment) -> Judgment {
  Judgment { closer: judgment.farther, farther: judgment.closer }
}

// Reverses an answer with this chance.
pub fn slipping(judgment: Judgment, chance: F64, edit rng: Rng) -> Judgment {
  if rng.chance(chance) { reversed(judgment) } else { judgment }
}

// Random triplets of three different records, each of which the judge agrees with. Some tests'
// figures are for exactly these draws.
pub fn random_triplets(
  truth: Distance,
  records: [List<F64>],
  count: Size,
  edit rng: Rng,
) -> List<Judgment> {
  var judgments = List<Judgment>()
  while judgments.size < count {
    question = draw.any_question(records.size, edit rng)
    judgment = question.answer(:first)
    if question.anchor != question.first and holds(truth, records, judgment) {
      judgments.push(judgment)
    }
  }

  judgments
}

// The same, for a test that has a seed and no generator.
pub fn seeded_triplets(
  truth: Distance,
  records: [List<F64>],
  count: Size,
  seed: Int,
) -> List<Judgment> {
  var rng = random.stream(seed, 2)
  random_triplets(truth, records, count, edit rng)
}

// The share of random questions about these records that a distance answers as the judge does.
pub fn agreement(learned: Distance, truth: Distance, records: [List<F64>], edit rng: Rng) -> F64 {
  score = similar.score(learned, records, random_triplets(truth, records, 1000, edit rng))
  F64(score.satisfied) / F64(score.total)
}

// The same, on uniform records that no test trains on.
pub fn agreement_on_new_records(learned: Distance, truth: Distance) -> F64 {
  var rng = random.stream(-1, 2)
  agreement(learned, truth, draw.uniform_records(100, truth.feature_count, -1), edit rng)
}

// `late_ties` counts the ties after the first round, which is random.
pub data Interview { judgments: List<Judgment>, late_ties: Int }

// Asks five rounds of 30 suggested questions. A tie is left out of later rounds.
pub fn interview(truth: Distance, records: [List<F64>]) -> Interview {
  var judgments = List<Judgment>(), ties = List<Question>(), late_ties = 0
  for round in 0..5 {
    for question in similar.suggest(records, judgments, 30, ties) {
      if answer(truth, records, question) is some(judgment) {
        judgments.push(judgment)
      } else {
        ties.push(question)
        if round > 0 { late_ties += 1 }
      }
    }
  }

  Interview { judgments, late_ties }
}

// In order of anchor, lower choice and higher choice, without the ties.
pub fn every_answer(truth: Distance, records: [List<F64>]) -> List<Judgment> {
  draw.every_question(records.size).filter_map(question => answer(truth, records, question))
}

// The judge ranks the other records by how like the anchor they are.
pub fn ranking(truth: Distance, records: [List<F64>], anchor: Int) -> List<Judgment> {
  pairs = List.filled_by(records.size, other => (anchor, Int(other)))
  in_order(truth, records, pairs.filter(((_, other)) => other != anchor))
}

pub fn all_pairs_in_order(truth: Distance, records: [List<F64>]) -> List<Judgment> {
  in_order(truth, records, draw.every_pair(records.size))
}

// Sorts the pairs, and makes a judgment of each two neighbors unless they tie.
fn in_order(truth: Distance, records: [List<F64>], pairs: [Pair]) -> List<Judgment> {
  sorted = pairs.sorted_by(pair => apart(truth, records, pair))
  List
    .filled_by(sorted.size - 1, i => Judgment { closer: sorted[i], farther: sorted[i + 1] })
    .filter(each => holds(truth, records, each))
}

// Whether a distance puts a judgment's closer pair strictly closer.
pub fn holds(metric: Distance, records: [List<F64>], judgment: Judgment) -> Bool {
  apart(metric, records, judgment.closer) < apart(metric, records, judgment.farther)
}

// How far a question's first and second choices are from its anchor.
fn to_choices(metric: Distance, records: [List<F64>], question: Question) -> (F64, F64) {
  (
    apart(metric, records, (question.anchor, question.first)),
    apart(metric, records, (question.anchor, question.second)),
  )
}

pub fn apart(metric: Distance, records: [List<F64>], pair: Pair) -> F64 {
  metric.between(records[pair.0], records[pair.1])
}
