// One axis over three features, with a gap between the first two.
fn with_gap() -> Layout { Layout(3, 1, [[-4.0, 4.0, 0.0]]) }

test "a gap's coefficient moves its axis only while the gap is open" {
  (open, shut) = (with_gap(), with_gap().shutting(_ => true))
  point = [0.0, 0.0, 1.0, 0.5]
  expect open.open_count() == 1 and open.matrix(point) == [-2.0, 2.0, 1.0]
  expect shut.open_count() == 0 and shut.matrix(point) == [0.0, 0.0, 1.0]
  expect open.coordinates([0.0, 1.0, 0.0])[3] == 4.0 and shut.coordinates([0.0, 1.0, 0.0])[3] == 0.0
}

test "a coefficient that underflowed to -0 comes out as 0 beside a shut gap" {
  expect with_gap().shutting(_ => true).matrix([0.0, 1.0, -0.0, 0.0])[2].bits() == 0
}
