test "a judgment costs nothing once its farther pair is past the margin" {
  last = stages(0.5)[2]
  expect last.cost(1.0, 1.51 * 1.51) == Cost {}
  short = last.cost(1.0, 1.49 * 1.49)
  expect short.value > 0.0 and short.by_near > 0.0 and short.by_far < 0.0
}

test "collapsing both pairs costs as much as any other tie" {
  stage = stages(0.2)[each(0..3)]
  expect stage.cost(0.0, 0.0).value == stage.cost(1.0, 1.0).value
}
