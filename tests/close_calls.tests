// A judge who never slips is learned, however close the calls are.

import random
import similar { Distance, Options }

import ../bench/draw
import ../bench/judge

test "a ranking of 99 records gives the judge's weights" {
  records: List<List<F64>> =
    List.filled_by(100, i => [F64(7 * i % 101), F64(i * i % 103), F64(100 * (37 * i % 107))])
  judgments = judge.ranking(Distance.weighted([2.0, 1.0, 0.0]), records, 0)
  report = similar.learn(records, judgments, Options { seed: each(0..10) })
  expect report.score.total == 97 and report.score.satisfied >= 93
  expect report.distance.kind() != :plain
  expect report.features[2].feature == 2 and report.features[2].share < 0.01
}

type Way = one_ranking | several_rankings | all_pairs | ranking_and_triplets

test "nearly all of a flawless judge's answers are satisfied, however they're collected" {
  truth = each(
    Distance.weighted([3.0, 2.0, 1.0, 0.0, 0.0]),
    Distance.projected(5, [[1.0, -1.0, 0.5, 0.0, 0.0]]),
    Distance.projected(5, [[1.0, -1.0, 0.0, 0.0, 0.0], [0.0, 0.5, 1.0, 0.0, 0.0]]),
  )
  seed = each(0..2)
  var rng = random.new(seed)
  records = draw.normal_records(300, 5, edit rng)
  judgments = match each(Way.all) {
    :one_ranking => judge.ranking(truth, records, 0)
    :several_rankings => [0, 1, 2].flat_map(anchor => judge.ranking(truth, records[..100], anchor))
    :all_pairs => judge.all_pairs_in_order(truth, records[..25])
    :ranking_and_triplets =>
      judge.ranking(truth, records[..200], 0) + judge.seeded_triplets(truth, records, 100, seed)
  }

  report = similar.learn(records, judgments, Options { margin: each(0.2, 1.0), seed })
  expect 100 * report.score.satisfied >= 95 * judgments.size
  expect report.features[..3].all(each => each.feature < 3)
}
