import ../bench/draw

// Each gap, with its last coefficient of any size made 1, if these are the differences.
fn gaps_of(rows: [List<F64>]) -> List<Text> {
  items = rows.chunks(2).map(two => Example { closer: two[0], farther: two[1] })
  find(items, rows[0].size).map(gap => {
    last = gap.last_where(x => x.abs() > 0.01 * vector.length(gap)) else panic("it isn't 0")
    gap.map(x => "{(10.0 * x / last).round() / 10.0 + 0.0}").join(" ")
  })
}

fn independent(width: Size) -> List<List<F64>> {
  draw.uniform_records(200, width, 0).map(row => row.map(x => x - 0.5))
}

test "unrelated features, constant ones and exact copies have no gap" {
  expect gaps_of(independent(6)).is_empty()
  expect gaps_of(independent(2).map(x => [x[0], 0.0, x[1], 1.8 * x[1], x[0] + x[1]])).is_empty()
  expect find([], each(0, 3)).is_empty()
}

test "two gaps aren't mixed with each other" {
  (first, second) = (each(1e-2, 1e-9), each(1e-2, 1e-9))
  rows: List<List<F64>> =
    independent(4).map(x => [x[0], x[0] + first * x[1], x[2], 2.0 * x[2] + second * x[3]])
  expect gaps_of(rows) == ["-1 1 0 0", "0 0 -2 1"]
}

test "a gap between two gaps is found" {
  rows: List<List<F64>> =
    independent(3).map(x => [x[0], x[0] + 1e-3 * x[1], x[0] + 1e-3 * x[1] + 1e-7 * x[2]])
  expect gaps_of(rows) == ["-1 1 0", "0 -1 1"]
}

test "a few wild values don't hide a gap" {
  var rows: List<List<F64>> = independent(3).map(x => [x[0], x[0] + 1e-6 * x[1], x[2]])
  for edit row in rows[..10] { row = [0.0, 1.0, 0.0] }
  expect gaps_of(rows) == ["-1 1 0"]
}

test "gaps aren't sought if the examples are fewer than a 25th of the width squared" {
  rows = independent(2).map(x => [x[0], x[0] + 1e-3 * x[1]] + List.filled(48, 0.0))
  expect gaps_of(rows).size == 1 and gaps_of(rows[..198]).is_empty()
}
