// A simulated study, which measures how good a distance some questions lead to. The judge sees ten
// standard normal features, and the package is given each in its own unit.

import random { Rng }
import similar { Choice, Distance, Judgment, Kind, Question }

// A judge either reverses one answer in ten, or misjudges each distance by about 15%.
pub type Flaw = reversing | unsure
pub data Judge { goes_by: Kind, flaw: Flaw }

pub type Source = suggested | at_random

const feature_count = 10
const judged_count = 80
const unseen_count = 100
const rounds = 5
const batch = 30
const trials = 1000

// The percentage of triplets of new records on which the learned distance differs from the judge's.
pub fn error(judge: Judge, source: Source, seed: Int) -> F64 {
  var rng = random.new(seed)
  seen = normal_rows(judged_count + unseen_count, edit rng)
  units = List.filled_by(feature_count, _ => if judge.goes_by == :plain {
    1.0
  } else {
    F64(10).pow(3.0 * rng.float() - 1.0)
  })

  given = seen.map(record => List.filled_by(feature_count, i => record[i] * units[i]))
  truth = match judge.goes_by {
    :plain => Distance.plain(feature_count)
    :weights => Distance.weighted([3.0, 2.0, 1.0, 0.0, 0.0, 0.0, 0.0, 0.0, 0.0, 0.0])
    :projection => Distance.projected(feature_count, normal_rows(2, edit rng))
  }

  var judgments = List<Judgment>()
  for _ in 0..rounds {
    questions = match source {
      :suggested => similar.suggest(given[..judged_count], judgments, batch)
      :at_random => random_questions(0, judged_count, batch, edit rng)
    }

    for question in questions {
      judgments.push(question.answer(pick(judge.flaw, gaps(truth, seen, question), edit rng)))
    }
  }

  learned = similar.learn(given[..judged_count], judgments).distance
  wrong = random_questions(judged_count, unseen_count, trials, edit rng).count(question => {
    (real, found) = (gaps(truth, seen, question), gaps(learned, given, question))
    (real.0 < real.1) != (found.0 < found.1)
  })

  100.0 * F64(wrong) / F64(trials)
}

fn normal_rows(count: Size, edit rng: Rng) -> List<List<F64>> {
  List.filled_by(count, _ => List.filled_by(feature_count, _ => rng.normal()))
}

fn random_questions(from: Int, record_count: Size, count: Size, edit rng: Rng) -> List<Question> {
  positions = List.filled_by(record_count, i => from + i)
  List.filled_by(count, _ => {
    three = rng.sample(positions, 3)
    Question { anchor: three[0], first: three[1], second: three[2] }
  })
}

// How far each choice is from the anchor.
fn gaps(metric: Distance, records: [List<F64>], question: Question) -> (F64, F64) {
  anchor = records[question.anchor]
  (
    metric.between(anchor, records[question.first]),
    metric.between(anchor, records[question.second]),
  )
}

fn pick(flaw: Flaw, apart: (F64, F64), edit rng: Rng) -> Choice {
  picks_first = match flaw {
    :reversing => (apart.0 < apart.1) != rng.chance(0.1)
    :unsure => apart.0 * (0.15 * rng.normal()).exp() < apart.1 * (0.15 * rng.normal()).exp()
  }

  if picks_first { :first } else { :second }
}
