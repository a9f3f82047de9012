fn yardstick() -> Loss { loss.stages(0.5)[2] }

fn cost_of(near: F64, far: F64) -> F64 { Standing.of([Squares { near, far }], yardstick()).cost }

test "a satisfied example costs what the yardstick says, and every miss costs alike" {
  expect cost_of(1.0, 1.1) == yardstick().cost(1.0, 1.1).value
  expect cost_of(1.0, each(0.0, 0.9, 1.0)) == 0.5
  expect cost_of(1.0, 1.0 + 1e-9) < 0.5
}

test "a tie is counted as missed, and the closest of calls isn't" {
  pairs = [(1.0, 0.5), (1.0, 1.0), (0.0, 0.0), (1.0, 1.0 + 1e-15), (0.0, 1e-300), (1.0, 9.0)]
  expect Standing.of(pairs.map(((near, far)) => Squares { near, far }), yardstick()).missed == 3
}

fn missing(missed: Int, total: Size) -> Standing { Standing { missed, total, cost: 0.0 } }

test "misses are clearly fewer if they fall by over 1.4 times their square root" {
  expect missing(85, 500).misses_clearly_fewer(missing(100, 500))
  expect not missing(86, 500).misses_clearly_fewer(missing(100, 500))
}

test "there's no room to improve on one miss, or on one in a thousand" {
  expect missing(2, 1999).has_room()
  expect not missing(1, 10).has_room() and not missing(2, 2000).has_room()
}
