// Generated judgments that share their records, and repeat, reverse and chain onto each other.

import similar { Judgment, Pair }

import ../bench/draw
import ../bench/judge

// The last record is a copy of the first.
pub fn records() -> List<List<F64>> {
  distinct = draw.uniform_records(7, 3, 0)
  distinct + [distinct[0]]
}

pub type Position = Int where 0 <= it < 8

// A `u8` picks one of the judgments so far. `chain` and `link` go on from the latest judgment's
// farther pair, to a new pair or back to an earlier one, which makes cycles of any length.
pub type Step =
  | fresh(Position, Position, Position, Position)
  | repeat(u8)
  | opposite(u8)
  | chain([(Position, Position); 3])
  | link(u8)

pub type Steps = List<Step> where it.size <= 16

pub fn judgments(steps: [Step]) -> List<Judgment> {
  var made: List<Judgment> = [Judgment.triplet(0, 1, 2)]
  for step in steps {
    match step {
      :fresh(a, b, c, d) => made.push(Judgment { closer: (a, b), farther: (c, d) })
      :repeat(pick) => made.push(rewritten(made[Int(pick) % made.size]))
      :opposite(pick) => made.push(judge.reversed(rewritten(made[Int(pick) % made.size])))
      :chain(pairs) => for (a, b) in pairs { go_on(edit made, (a, b)) }
      :link(pick) => go_on(edit made, made[Int(pick) % made.size].closer)
    }
  }

  made
}

fn go_on(edit made: List<Judgment>, farther: Pair) {
  made.push(Judgment { closer: rewritten(made[made.size - 1]).farther, farther })
}

// The same judgment, with each pair turned around and the two copies exchanged.
fn rewritten(judgment: Judgment) -> Judgment {
  Judgment {
    closer: (twin(judgment.closer.1), twin(judgment.closer.0)),
    farther: (twin(judgment.farther.1), twin(judgment.farther.0)),
  }
}

fn twin(record: Int) -> Int {
  if record == 0 or record == 7 { 7 - record } else { record }
}

// A number below 49 for a pair, however it's written. Every pair of equal records gets 0.
pub fn name(pair: Pair) -> Int {
  (a, b) = (pair.0 % 7, pair.1 % 7)
  if a == b { 0 } else { 7 * min(a, b) + max(a, b) }
}
