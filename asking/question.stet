// A question for a judge, and the judgment that its answer makes.

import json { Json }

import ../core/judging { Judgment }

// Asks whether the record at `anchor` is more like the one at `first` or the one at `second`.
pub data Question { anchor: Int, first: Int, second: Int }

pub Question is Json

pub type Choice = first | second

// The judgment that the anchor is more like the choice that was picked.
pub fn Question.answer(self, picked: Choice) -> Judgment {
  match picked {
    :first => Judgment.triplet(@anchor, @first, @second)
    :second => Judgment.triplet(@anchor, @second, @first)
  }
}
