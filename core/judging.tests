const line: List<List<F64>> = [[0.0], [1.0], [3.0], [-1.0]]

test "only a strictly closer pair satisfies a judgment" {
  outcomes = evaluate(Distance.plain(1), line, [
    Judgment.triplet(0, 1, 2),
    Judgment.triplet(0, 2, 1),
    Judgment.triplet(0, 1, 3),
    Judgment { closer: (3, 0), farther: (1, 2) },
  ])

  expect outcomes.map(outcome => outcome.is_satisfied()) == [true, false, false, true]
  expect outcomes[1] == Outcome { closer: 3.0, farther: 1.0 }
}

test "a judgment can't name a record that isn't there" {
  missing = each(-1, 4, Int.max_value())
  var named = [0, 1, 2, 3]
  named[each(0..4)] = missing
  bad = Judgment { closer: (named[0], named[1]), farther: (named[2], named[3]) }
  expect evaluate(Distance.plain(1), line, [Judgment.triplet(0, 1, 2), bad]) fails :no_such_record(
    1,
    missing,
  )
}

test "a bad record is refused, even if nothing names it" {
  expect evaluate(Distance.plain(1), [[0.0], [1.0, 2.0]], []) fails :bad_record(1, 1)
  expect evaluate(Distance.plain(1), [[F64.nan()]], []) fails :bad_record(0, 1)
}
