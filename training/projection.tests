import ../bench/draw
import ../bench/judge
import ./gradient

// No weights can express this, since it mixes the features.
fn truth() -> Distance {
  Distance.projected(5, [[1.0, -1.0, 0.0, 0.0, 0.0], [0.0, 0.0, 0.5, 0.5, 0.0]])
}

test "the gradient is right when there are gaps too" {
  records = draw.uniform_records(20, 5, 0)
  examples = Examples.of(records, 5, judge.seeded_triplets(truth(), records, 30, 0)).items
  stages = loss.stages(0.2)
  task = Task { examples, width: 5, axis_count: 2, stages, max_steps: 1, seed: 0 }
  layout = Layout(5, 2, [[-2.0, 2.0, 0.0, 0.0, 0.0], [0.0, 3.0, -1.0, -2.0, 0.0]])
  point = draw.uniform_records(1, 14, 1)[0]
  expect gradient.is_right(point, at => task.slope(layout, at, stages[0]))
}

test "it recovers a judge's projection, though one answer in twenty is reversed" {
  seed = each(0..3)
  max_axes = each(2, 4, 99)
  records = draw.uniform_records(60, 5, seed)
  var judgments = judge.seeded_triplets(truth(), records, 500, seed)
  for edit judgment in judgments[..25] { judgment = judge.reversed(judgment) }

  learned = fit(Examples.of(records, 5, judgments), loss.stages(0.2), 100, max_axes, seed).distance
  expect learned.model is :projection(axes) and axes.size == min(max_axes, 5)
  expect judge.agreement_on_new_records(learned, truth()) >= 0.94
}
