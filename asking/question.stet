// A question for a judge, and the judgment that its answer makes.

import json { Json }

import ../core/judging { Judgment }
import ../core/problem { Problem }

// Asks whether the record at `anchor` is more like the one at `first` or the one at `second`.
pub data Question { anchor: Int, first: Int, second: Int }

pub Question is Json

pub type Choice = first | second

// The judgment that the anchor is more like the choice that was picked.
pub fn Question.answer(self, picked: Choice) -> Judgment {
  match picked {
    :first => Judgment.triplet(@anchor, @first, @second)
    :second => Judgment.triplet(@anchor, @second, @first)
  }
}

// A question with the lower position as its first choice, so that the order hints at no answer.
pub fn ordered(anchor: Int, a: Int, b: Int) -> Question {
  Question { anchor, first: min(a, b), second: max(a, b) }
}

pub fn check(questions: [Question], record_count: Size) fails Problem {
  for position, question in questions {
    for record in [question.anchor, question.first, question.second] {
      if not (0 <= record < record_count) { fail :no_such_record_in_question(position, record) }
    }
  }
}
