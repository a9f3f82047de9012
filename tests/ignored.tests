// A feature that the judge ignores shouldn't matter to the learned distance.

import similar { Distance }

import ../training/simulated

test "a judge who goes only by color doesn't get a distance that goes by price" {
  var records = simulated.records(60, 2, 0)
  for edit record in records { record = [record[0].round(), 100.0 * record[1]] }
  judgments = simulated.judgments(Distance.weighted([1.0, 0.0]), records, 300, 0)
  learned = similar.learn(records, judgments).distance
  expect learned.between([0.0, 10.0], [0.0, 200.0]) < learned.between([0.0, 10.0], [1.0, 10.0])
}
