import json
import similar { Judgment, Question }

fn question(anchor: Int, first: Int, second: Int) -> Question { Question { anchor, first, second } }

test "the choice that's picked is in the closer pair" {
  expect question(0, 1, 2).answer(:first) == Judgment { closer: (0, 1), farther: (0, 2) }
  expect question(0, 1, 2).answer(:second) == Judgment { closer: (0, 2), farther: (0, 1) }
}

test "a saved question loads unchanged" (saved: Question) {
  expect json.decode<Question>(json.encode(saved)) == saved
  expect json.encode(question(4, 2, 3)) == `{"anchor":4,"first":2,"second":3}`
}
