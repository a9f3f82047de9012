// A simulated study, which measures how good a distance some questions lead to. The judge sees ten
// standard normal features, and the package is given each in its own unit.

import random
import similar { Distance, Judgment, Kind }

import ./draw
import ./judge

// A judge either reverses one answer in ten, or misjudges each distance by about 15%.
pub type Flaw = reversing | unsure
pub data Profile { goes_by: Kind, flaw: Flaw }

pub type Source = suggested | at_random

const feature_count = 10
const judged_count = 80
const unseen_count = 100
const rounds = 5
const batch = 30
const trials = 1000

// The percentage of triplets of new records on which the learned distance differs from the judge's.
pub fn error(profile: Profile, source: Source, seed: Int) -> F64 {
  var rng = random.new(seed)
  seen = draw.normal_records(judged_count + unseen_count, feature_count, edit rng)
  units = List.filled_by(feature_count, _ => if profile.goes_by == :plain {
    1.0
  } else {
    F64(10).pow(3.0 * rng.float() - 1.0)
  })

  given = seen.map(record => List.filled_by(feature_count, i => record[i] * units[i]))
  truth = match profile.goes_by {
    :plain => Distance.plain(feature_count)
    :weights => Distance.weighted([3.0, 2.0, 1.0, 0.0, 0.0, 0.0, 0.0, 0.0, 0.0, 0.0])
    :projection =>
      Distance.projected(feature_count, draw.normal_records(2, feature_count, edit rng))
  }

  var judgments = List<Judgment>()
  for _ in 0..rounds {
    questions = match source {
      :suggested => similar.suggest(given[..judged_count], judgments, batch)
      :at_random => draw.proper_questions(judged_count, batch, edit rng)
    }

    for question in questions {
      judgments.push(match profile.flaw {
        :reversing => judge.slipping(judge.forced_answer(truth, seen, question), 0.1, edit rng)
        :unsure => judge.unsure_answer(truth, seen, question, 0.15, edit rng)
      })
    }
  }

  learned = similar.learn(given[..judged_count], judgments).distance

  // This isn't `judge.agreement`, since the two distances read the records in different units.
  wrong = draw.proper_questions(unseen_count, trials, edit rng).count(question => {
    judge.forced_answer(truth, seen[judged_count..], question)
      != judge.forced_answer(learned, given[judged_count..], question)
  })

  100.0 * F64(wrong) / F64(trials)
}
