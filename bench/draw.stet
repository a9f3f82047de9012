// Makes the records and the questions that are put to a simulated judge.

import random { Rng }
import similar { Pair, Question }

// Every feature runs from 0 to 1, which suits a test that reshapes one or compares their weights.
pub fn uniform_records(count: Size, feature_count: Size, seed: Int) -> List<List<F64>> {
  var rng = random.stream(seed, 1)
  List.filled_by(count, _ => List.filled_by(feature_count, _ => rng.float()))
}

// Every feature is standard normal, as in the studies that README.md reports.
pub fn normal_records(count: Size, feature_count: Size, edit rng: Rng) -> List<List<F64>> {
  List.filled_by(count, _ => List.filled_by(feature_count, _ => rng.normal()))
}

// A question that may name a record twice.
pub fn any_question(record_count: Size, edit rng: Rng) -> Question {
  (anchor, first, second) =
    (rng.below(record_count), rng.below(record_count), rng.below(record_count))
  Question { anchor, first, second }
}

// Questions that each name three different records, as a person would be asked.
pub fn proper_questions(record_count: Size, count: Size, edit rng: Rng) -> List<Question> {
  positions = List.filled_by(record_count, i => Int(i))
  List.filled_by(count, _ => {
    three = rng.sample(positions, 3)
    Question { anchor: three[0], first: three[1], second: three[2] }
  })
}

// In order of anchor, lower choice and higher choice.
pub fn every_question(record_count: Size) -> List<Question> {
  var questions = List<Question>()
  for anchor in 0..record_count {
    for (first, second) in every_pair(record_count) {
      if anchor != first and anchor != second { questions.push(Question { anchor, first, second }) }
    }
  }

  questions
}

pub fn every_pair(record_count: Size) -> List<Pair> {
  List
    .filled_by(record_count * record_count, i => (Int(i / record_count), Int(i % record_count)))
    .filter(((a, b)) => a < b)
}
