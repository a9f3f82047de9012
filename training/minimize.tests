fn rosenbrock(point: [F64]) -> Slope {
  (x, y) = (point[0], point[1])
  Slope {
    value: (1.0 - x).powi(2) + 100.0 * (y - x * x).powi(2),
    gradient: [-2.0 * (1.0 - x) - 400.0 * x * (y - x * x), 200.0 * (y - x * x)],
  }
}

test "it follows a narrow, curved valley to the bottom" {
  expect descend([-1.2, 1.0], 100, rosenbrock).all(x => (x - 1.0).abs() < 1e-6)
}

test "it stays at a minimum" { expect descend([1.0, 1.0], 100, rosenbrock) == [1.0, 1.0] }

test "it doesn't step to where the function is undefined" {
  found = descend([0.5], 100, point => {
    Slope { value: 10.0 * point[0] - point[0].ln(), gradient: [10.0 - 1.0 / point[0]] }
  })

  expect (found[0] - 0.1).abs() < 1e-3
}

test "it takes no more steps than it's allowed" {
  // On a straight slope, each step has a length of 1.
  max_steps = each(0, 1, 3, 150)
  expect descend([0.0], max_steps, point => Slope { value: -point[0], gradient: [-1.0] })
    == [F64(max_steps)]
}
