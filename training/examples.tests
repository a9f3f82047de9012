test "each judgment is an example, unless its farther pair is of equal records" {
  records: List<List<F64>> = [[0.0], [1.0], [2.0], [0.0]]
  judgments = [
    Judgment.triplet(0, 1, 2),
    Judgment.triplet(0, 2, 1),
    Judgment.triplet(0, 3, 1),
    Judgment.triplet(0, 1, 3),
  ]
  items = Examples.of(records, 1, List.filled_by(4000, i => judgments[i % 4])).items
  expect items.size == 3000
  expect items[2997..].map(each => (each.closer[0].abs(), each.farther[0].abs()))
    == [(0.5, 1.0), (1.0, 0.5), (0.0, 1.0)]
}

test "a judgment whose farther pair only differs by noise isn't an example" {
  records: List<List<F64>> = [[0.3], [0.1 + 0.2], [1.0]]
  expect Examples.of(records, 1, [Judgment.triplet(0, 2, 1)]).items.is_empty()
}

// The first feature's unit each time that training would run, if it has these differences.
fn units_tried(differences: [F64]) -> List<F64> {
  records: List<List<F64>> = ([0.0] + differences).map(x => [x, 7.0])
  judgments = List.filled_by(differences.size, i => Judgment.triplet(0, 0, i + 1))
  var examples = Examples.of(records, 2, judgments)
  var tried: List<F64> = [examples.units[0]]
  while examples.widen() { tried.push(examples.units[0]) }
  tried
}

test "wider units are only tried where they're much wider" {
  expect units_tried(List.filled_by(99, i => F64(i + 1))) == [50.0]
  expect units_tried(List.filled(99, 1.0) + [1e9]) == [1.0, 1e9]
  expect units_tried(List.filled(80, 1.0) + List.filled(20, 1e4)) == [1.0, 1e4]
  expect units_tried(List.filled(80, 1.0) + List.filled(19, 1e4) + [1e9]) == [1.0, 1e4, 1e9]
}
