// The features' shares in a report.

import similar { Distance, Judgment }

import ../bench/draw
import ../bench/judge

test "the judge's feature is ranked first, though another has far larger numbers" {
  var records = draw.uniform_records(40, 3, 0)
  for edit record in records { record[0] *= 1e6 }
  judgments = judge.seeded_triplets(Distance.weighted([0.0, 0.0, 1.0]), records, 150, 0)
  top = similar.learn(records, judgments).features[0]
  expect top.feature == 2 and top.share > 0.95
}

test "the shares are the returned distance's, over all of the judged pairs" {
  truth = each(
    Distance.plain(4),
    Distance.weighted([1.0, 0.0, 3.0, 0.0]),
    Distance.projected(4, [[1.0, -1.0, 0.5, 0.0]]),
  )
  records = draw.uniform_records(50, 4, 0)
  judgments = judge.seeded_triplets(truth, records, 300, 0)
  report = similar.learn(records, judgments)
  expect report.distance.kind() == truth.kind()

  // A pair counts for its distance, but for no more than the 61st longest of the 600.
  pairs = judgments.flat_map(judgment => [judgment.closer, judgment.farther])
  lengths = pairs.map(((a, b)) => report.distance.between(records[a], records[b]))
  limit = lengths.sorted_by(length => length)[539]

  // A feature's effect on a pair is the distance that's left when only it differs.
  var parts = [0.0; 4], whole = 0.0
  for i, (a, b) in pairs {
    var squares = [0.0; 4], total = 0.0
    for feature in 0..4 {
      var moved = copy records[a]
      moved[feature] = records[b][feature]
      squares[feature] = report.distance.between(records[a], moved).powi(2)
      total += squares[feature]
    }

    whole += min(lengths[i], limit)
    for feature, square in squares { parts[feature] += min(lengths[i], limit) * square / total }
  }

  shares = parts.map(part => part / whole)
  expect report.features.map(each => Int(each.feature))
    == [0, 1, 2, 3].sorted_by(feature => -shares[feature])
  expect report.features.all(each => (each.share - shares[each.feature]).abs() < 1e-12)
}

test "a judge who goes by a yes-or-no feature has it ranked first" {
  var records = draw.uniform_records(60, 2, 0)
  for edit record in records { record = [record[0].round(), 100.0 * record[1]] }
  report =
    similar.learn(records, judge.seeded_triplets(Distance.weighted([1.0, 0.0]), records, 300, 0))
  expect report.score.satisfied == 300
  expect report.features[0].feature == 0
}

test "the smallest differences have shares that add up to 1" {
  tiny = each(5e-324, 1e-323)
  report = similar.learn([[0.0, 0.0], [tiny, tiny]], [Judgment { closer: (0, 0), farther: (0, 1) }])
  expect report.distance.kind() == :plain and "{report.score}" == "1 of 1"
  expect report.features.all(each => (each.share - 0.5).abs() < 1e-9)
}
