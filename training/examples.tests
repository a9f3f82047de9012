test "each judgment is an example, unless its farther pair is of equal records" {
  records: List<List<F64>> = [[0.0], [1.0], [2.0], [0.0]]
  judgments = [
    Judgment.triplet(0, 1, 2),
    Judgment.triplet(0, 2, 1),
    Judgment.triplet(0, 3, 1),
    Judgment.triplet(0, 1, 3),
  ]
  items = Examples.of(records, 1, List.filled_by(4000, i => judgments[i % 4])).items
  expect items.size == 3000
  expect items[2997..].map(each => (each.closer[0].abs(), each.farther[0].abs()))
    == [(0.5, 1.0), (1.0, 0.5), (0.0, 1.0)]
}
