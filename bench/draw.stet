// Makes the records and the questions that are put to a simulated judge.

import random { Rng }
import similar { Question }

// Every feature runs from 0 to 1, which suits a test that reshapes one or compares their weights.
pub fn uniform_records(count: Size, feature_count: Size, seed: Int) -> List<List<F64>> {
  var rng = random.stream(seed, 1)
  List.filled_by(count, _ => List.filled_by(feature_count, _ => rng.float()))
}

// Every feature is standard normal, as in the studies that README.md reports.
pub fn normal_records(count: Size, feature_count: Size, edit rng: Rng) -> List<List<F64>> {
  List.filled_by(count, _ => List.filled_by(feature_count, _ => rng.normal()))
}

// A question that may name a record twice.
pub fn any_question(record_count: Size, edit rng: Rng) -> Question {
  (anchor, first, second) =
    (rng.below(record_count), rng.below(record_count), rng.below(record_count))
  Question { anchor, first, second }
}
