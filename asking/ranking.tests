// Each member goes by one feature. Record 1 is at 1 from the anchor for them all, so the other
// records' values say how each member votes.
fn committee() -> List<Distance> {
  List.filled_by(4, member => Distance.weighted(List.filled_by(4, i => F64(Int(i == member)))))
}

const records: List<List<F64>> = [
  [0.0, 0.0, 0.0, 0.0],
  [1.0, 1.0, 1.0, 1.0],
  [9.0, 9.0, 9.0, 9.0],      // All agree.
  [0.99, 1.01, 1.01, 0.99],  // It's a close call for all.
  [0.7, 1.4, 0.7, 1.4],      // They split one way.
  [0.5, 0.5, 2.0, 2.0],      // They split another way, more surely.
  [0.1, 0.1, 9.0, 9.0],      // They split that way again, more surely still.
]

fn against(second: Int) -> Question { Question { anchor: 0, first: 1, second } }

test "a new dispute comes before a repeated one, and a close call only before agreement" {
  var questions = [2, 3, 4, 5, 6].map(against)
  rank(edit questions, 5, committee(), records, [])
  expect questions == [6, 4, 5, 3, 2].map(against)
}

test "a question that's far closer than any that was answered comes last, however long the list" {
  var questions = [3, 2, 6].map(against) + List.filled(each(0, max_compared), against(3))
  rank(edit questions, 3, committee(), records, [Judgment.triplet(0, 1, 4)])
  expect questions[..3] == [6, 2, 3].map(against)
}

test "disputed questions are found at the end of a long list" {
  var questions = List.filled(max_compared, against(2)) + [4, 5, 6].map(against)
  rank(edit questions, 3, committee(), records, [])
  expect questions[..3] == [6, 4, 5].map(against)
}

test "a vote only depends on the ratio of the distances" {
  expect vote(0.0, 0.0) == 0.0
  expect vote(F64.max_value() / 2.0, F64.max_value()) == vote(1.0, 2.0)
  expect vote(5e-324, 0.0) == -vote(0.0, 1.0)
}
