fn distinct(count: Size) -> List<Comparison> {
  List.filled_by(count, i => Comparison { closer: i + 1, farther: i + 2 })
}

fn held_back(count: Size, percent: Percent) -> Int {
  choose(distinct(count), percent, 0).count(is_held => is_held)
}

test "the share is rounded up, but something is left to learn from" {
  expect held_back(100, 25) == 25 and held_back(5, 25) == 2
  expect held_back(2, 1) == 1 and held_back(2, 99) == 1
  expect held_back(1, 25) == 0 and held_back(0, 25) == 0
}

test "a repeated or reversed judgment goes with the original" (seed: Int, percent: Percent) {
  once = distinct(10)
  reversed = once.map(each => Comparison { closer: each.farther, farther: each.closer })
  is_held = choose(once + once + reversed, percent, seed)
  expect is_held[..10] == is_held[10..20] and is_held[..10] == is_held[20..]
}

expect choose(distinct(40), 25, 1) != choose(distinct(40), 25, 2)
