// A model that misses a given number of 100 examples after each stage. Its point records the stages
// that led to it, as the position of each and then its most steps.
data Scripted { misses: [Int; 6] }

fn plan() -> Plan { Plan(0.2, 100) }

Scripted is Trainee {
  fn descend(self, from: [F64], stage: Loss, max_steps: Int) -> List<F64> {
    position = (plan().stages + close_stages).find(stage) else panic("it's one of the six")
    from + [F64(position), F64(max_steps)]
  }

  fn measure(self, point: [F64]) -> List<Squares> {
    missed = @misses[point[point.size - 2].to_int_clamped(0, 5)]
    List.filled_by(100, i => Squares { near: 1.0, far: if i < missed { 0.5 } else { 9.0 } })
  }
}

fn path_to_best(misses: [Int; 6]) -> Text {
  steps = plan().best_stage(Scripted { misses }, []).point.chunks(2)
  steps.map(step => "{step[0]}:{step[1]}").join(" ")
}

test "the best of the first stages is kept, and one miss leaves no room for more" {
  expect path_to_best([9, 1, 5, 0, 0, 0]) == "0:100 1:100"
}

test "after a few misses, training carries on with a short try, and stops when one doesn't gain" {
  expect path_to_best([30, 20, 25, 19, 0, 0]) == "0:100 1:100"
  expect path_to_best([30, 20, 25, 10, 9, 0]) == "0:100 1:100 2:100 3:25"
  expect path_to_best([30, 20, 25, 10, 4, 0]) == "0:100 1:100 2:100 3:25 4:100 5:100"
}

test "after many misses, training starts over, and has two tries to gain" {
  expect path_to_best([30, 21, 25, 40, 20, 0]) == "0:100 1:100"
  expect path_to_best([30, 21, 25, 40, 10, 9]) == "3:100 4:100"
  expect path_to_best([30, 21, 25, 1, 0, 0]) == "3:100"
}
