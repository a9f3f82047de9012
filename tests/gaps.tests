// The gap between features that move together is learned if the judge goes by it.

import random
import similar { Distance, Judgment, Options }

import ../bench/draw
import ../bench/judge

// There's one a day, with its start and end in minutes, and an unrelated feature.
const meetings: List<List<F64>> =
  List.filled_by(20, i => [F64(1440 * i), F64(1440 * i + 10 + 5 * (7 * i % 11)), F64(i * i % 13)])

fn by_duration() -> Distance { Distance.projected(3, [[-1.0, 1.0, 0.0]]) }

test "a judge who goes by a meeting's duration is found, from its start and end" {
  judgments = judge.every_answer(by_duration(), meetings)
  options = Options { seed: each(0..10), max_features: each(Int.max_value(), 2) }
  report = similar.learn(meetings, judgments, options)
  expect report.score.total == 3118 and report.score.satisfied >= 3100
  expect report.features[2].feature == 2 and report.features[2].share < 0.01
  expect report.distance.model is :projection(axes)
    and axes.all(axis => axis[2] == 0.0) == (options.max_features == 2)
}

test "a gap takes nearly all of the shares, though another feature matters too" {
  truth = Distance.projected(3, [[-1.0, 1.0, 0.0], [0.0, 0.0, 4.0]])
  report = similar.learn(meetings, judge.every_answer(truth, meetings))
  expect report.distance.kind() == :projection and "{report.score}" == "3382 of 3384"
  expect report.features[2].feature == 2 and 0.0 < report.features[2].share < 0.001
}

test "a gap is found from suggested questions" {
  report = similar.learn(meetings, judge.interview(by_duration(), meetings).judgments)
  expect report.distance.kind() == :projection and "{report.score}" == "138 of 138"
  every_answer = judge.every_answer(by_duration(), meetings)
  expect "{similar.score(report.distance, meetings, every_answer)}" == "3118 of 3118"
}

test "it finds a small difference between features that move together" {
  seed = each(0..4)
  records = draw.uniform_records(50, 7, seed).map(row => row[1..].map(x => x + 100.0 * row[0]))
  truth = Distance.projected(6, [[1.0, -1.0, 0.0, 0.0, 0.0, 0.0]])
  report = similar.learn(records, judge.seeded_triplets(truth, records, 300, seed))
  expect judge.agreement_on_new_records(report.distance, truth) >= 0.95
}

// How a measurement is hidden in the last feature, with `x` and `y` as the two before it.
table Disguise  | by_x: F64 | by_y: F64 {
  beside_one    | 1.0       | 0.0
  in_other_unit | -2.54     | 0.0
  in_a_total    | 1.0       | 1.0
}

type Blemish = clean | typo | marker

// The first feature is unrelated. The judge goes by what's left of the last, without the other two.
fn disguised(disguise: Disguise, spread: F64, seed: Int) -> (List<List<F64>>, Distance) {
  var rng = random.new(seed)
  var records = draw.normal_records(200, 4, edit rng)
  for edit record in records {
    for edit x in record[1..3] { x *= spread }
    record[3] += disguise.by_x * record[1] + disguise.by_y * record[2]
  }

  (records, Distance.projected(4, [[0.0, -disguise.by_x, -disguise.by_y, 1.0]]))
}

test "a judge is followed, however narrow the gap that the answers rest on" {
  (clean, truth) = disguised(each(Disguise.all), each(3.0, 1e3, 1e9), 0)
  var rng = random.new(1), records = copy clean[..100]
  match each(Blemish.all) {
    :clean => {}
    :typo => records[7][3] *= 100.0
    :marker => for edit record in records[..15] { record[0] = -9999.0 }
  }

  report = similar.learn(records, judge.random_triplets(truth, records, 300, edit rng))
  expect judge.agreement(report.distance, truth, clean[100..], edit rng) >= 0.95
}

test "a gap is found from a ranking too" {
  (records, truth) = disguised(each(Disguise.all), each(3.0, 1e3, 1e9), each(0..2))
  judgments = judge.ranking(truth, records, 0)
  expect 100 * similar.learn(records, judgments).score.satisfied >= 95 * judgments.size
}

type Position = Int where 0 <= it < 8
type Exponent = Int where -1080 <= it <= 85
type Narrowness = Int where 0 <= it <= 55

test "records with gaps are never refused, whatever their sizes up to 1e30" (
  values: [[(i8, i8); 2]; 8],
  scales: [(Exponent, Narrowness); 2],
  outlier: Exponent,
  drawn: List<[Position; 4]>,
  seed: Int,
) {
  var records = values.map(row => [0, 1].flat_map(i => {
    ((wide, gap), (exponent, narrowness)) = (row[i], scales[i])
    [F64(wide).ldexp(exponent), (F64(wide) + F64(gap).ldexp(-narrowness)).ldexp(exponent)]
  }))

  records[0][0] = F64(1).ldexp(outlier)
  judgments = drawn.map(at => Judgment { closer: (at[0], at[1]), farther: (at[2], at[3]) })
  report = similar.learn(records, judgments, Options { seed })
  expect report.score == similar.score(report.distance, records, judgments)
}
