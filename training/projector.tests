import ../bench/draw
import ../bench/judge
import ../core/distance { Distance }
import ./examples { Examples }
import ./gradient

test "the gradient is right when there are gaps too" {
  truth = Distance.projected(5, [[1.0, -1.0, 0.0, 0.0, 0.0], [0.0, 0.0, 0.5, 0.5, 0.0]])
  records = draw.uniform_records(20, 5, 0)
  items = Examples.of(records, 5, judge.seeded_triplets(truth, records, 30, 0)).items
  gaps: List<List<F64>> = [[-2.0, 2.0, 0.0, 0.0, 0.0], [0.0, 3.0, -1.0, -2.0, 0.0]]
  projector = Projector { examples: items, layout: Layout(5, 2, gaps) }
  point = draw.uniform_records(1, 14, 1)[0]
  expect gradient.is_right(point, at => projector.slope(at, loss.stages(0.2)[0]))
}
