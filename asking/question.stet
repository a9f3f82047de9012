// A question for a judge, and the judgment that its answer makes.

import json { Json }

import ../core/judging { Judgment }
import ../core/problem { Problem }

// Asks whether the record at `anchor` is more like the one at `first` or the one at `second`.
pub data Question { anchor: Int, first: Int, second: Int }

pub Question is Json

pub type Choice = first | second

// The judgment that the anchor is more like the choice that was picked.
pub fn Question.answer(self, picked: Choice) -> Judgment {
  match picked {
    :first => Judgment.triplet(@anchor, @first, @second)
    :second => Judgment.triplet(@anchor, @second, @first)
  }
}

// A question with the lower position as its first choice, so that the order hints at no answer.
pub fn ordered(anchor: Int, a: Int, b: Int) -> Question {
  Question { anchor, first: min(a, b), second: max(a, b) }
}

// Whether the questions only name records that exist.
pub spec fn are_within(questions: [Question], record_count: Int) -> Bool {
  every question in questions {
    0 <= question.anchor < record_count
      and 0 <= question.first < record_count
      and 0 <= question.second < record_count
  }
}

pub fn check(questions: [Question], record_count: Size) fails Problem {
  claim succeeds == are_within(questions, record_count)

  for position, question in questions {
    invariant are_within(questions[..position], record_count)

    for record in [question.anchor, question.first, question.second] {
      if not (0 <= record < record_count) { fail :no_such_record_in_question(position, record) }
    }
  }
}
