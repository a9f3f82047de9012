import ../bench/draw
import ../bench/judge

// No weights can express this, since it mixes the features.
fn truth() -> Distance {
  Distance.projected(5, [[1.0, -1.0, 0.0, 0.0, 0.0], [0.0, 0.0, 0.5, 0.5, 0.0]])
}

test "it recovers a judge's projection, though one answer in twenty is reversed" {
  seed = each(0..3)
  max_axes = each(2, 4, 99)
  records = draw.uniform_records(60, 5, seed)
  var judgments = judge.seeded_triplets(truth(), records, 500, seed)
  for edit judgment in judgments[..25] { judgment = judge.reversed(judgment) }

  learned = fit(Examples.of(records, 5, judgments), Plan(0.2, 100), max_axes, seed).distance
  expect learned.model is :projection(axes) and axes.size == min(max_axes, 5)
  expect judge.agreement_on_new_records(learned, truth()) >= 0.94
}
