import similar { Distance }

import ../training/simulated

test "the judge's feature is ranked first, though another has far larger numbers" {
  var records = simulated.records(40, 3, 0)
  for edit record in records { record[0] *= 1e6 }
  judgments = simulated.judgments(Distance.weighted([0.0, 0.0, 1.0]), records, 150, 0)
  top = similar.learn(records, judgments).features[0]
  expect top.feature == 2 and top.share > 0.95
}
