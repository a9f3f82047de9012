import math

test "a judgment costs nothing once its farther pair is past the margin" {
  last = stages(0.5)[2]
  expect last.cost(1.0, 1.51 * 1.51) == Cost {}
  short = last.cost(1.0, 1.49 * 1.49)
  expect short.value > 0.0 and short.by_near > 0.0 and short.by_far < 0.0
}

test "collapsing both pairs costs as much as any other tie" {
  stage = stages(0.2)[each(0..3)]
  expect stage.cost(0.0, 0.0).value == stage.cost(1.0, 1.0).value
}

test "the yardstick is the last stage, but charges every unsatisfied judgment alike" {
  (last, capped) = (stages(0.5)[2], yardstick(stages(0.5)))
  expect capped.cost(1.0, 1.1) == last.cost(1.0, 1.1)
  expect capped.cost(1.0, each(0.0, 0.9, 1.0)) == Cost { value: 0.5 }
  expect capped.cost(1.0, 1.0 + 1e-9).value < 0.5
}

test "a tie is counted as missed, and the closest of calls isn't" {
  pairs = [(1.0, 0.5), (1.0, 1.0), (0.0, 0.0), (1.0, 1.0 + 1e-15), (0.0, 1e-300), (1.0, 9.0)]
  expect count_missed(each => math.sum(pairs.map(((near, far)) => each.cost(near, far).value)))
    == 3.0
}
