import similar { Distance }

import ../training/simulated

test "the judge's feature is ranked first, though another has far larger numbers" {
  var records = simulated.records(40, 3, 0)
  for edit record in records { record[0] *= 1e6 }
  judgments = simulated.judgments(Distance.weighted([0.0, 0.0, 1.0]), records, 150, 0)
  top = similar.learn(records, judgments).features[0]
  expect top.feature == 2 and top.share > 0.95
}

test "two copies of an irrelevant feature don't look influential by canceling out" {
  seed = each(0..4)
  var records = simulated.records(50, 4, seed)
  for edit record in records { record[3] = record[2] * 1.8 + 32.0 }
  truth = Distance.projected(4, [[1.0, -1.0, 0.0, 0.0]])
  report = similar.learn(records, simulated.judgments(truth, records, 300, seed))
  expect report.features.all(each => (each.share < 0.01) == (each.feature >= 2))

  // In these new records, the two are no longer copies.
  expect simulated.agreement(report.distance, truth) >= 97
}

test "it finds a small difference between features that move together" {
  seed = each(0..4)
  records = simulated.records(50, 7, seed).map(row => row[1..].map(x => x + 100.0 * row[0]))
  truth = Distance.projected(6, [[1.0, -1.0, 0.0, 0.0, 0.0, 0.0]])
  report = similar.learn(records, simulated.judgments(truth, records, 300, seed))
  expect simulated.agreement(report.distance, truth) >= 95
}
