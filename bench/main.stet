// Times `learn` on a simulated judge who goes by two mixes of features, and is wrong one time in
// ten.

import random
import similar { Distance, Judgment }

fn main() -> u8 {
  sizes = Env.args().map(arg => arg.to_int())
  if sizes is [some(judgment_count), some(feature_count)]
      and judgment_count >= 10
      and feature_count >= 1 {
    time_learning(judgment_count, feature_count)
    return 0
  }

  Log.line("give a number of judgments, from 10, and a number of features, from 1")
  2
}

fn time_learning(judgment_count: Size, feature_count: Size) {
  var rng = random.new(1), judgments = List<Judgment>()
  rows =
    List.filled_by(judgment_count / 5 + 2, _ => List.filled_by(feature_count, _ => rng.normal()))
  truth = Distance.projected(feature_count, copy rows[..2])
  records = rows[2..]
  for _ in 0..judgment_count {
    (anchor, a, b) = (rng.below(records.size), rng.below(records.size), rng.below(records.size))
    is_closer =
      truth.between(records[anchor], records[a]) < truth.between(records[anchor], records[b])
    (closer, farther) = if is_closer != rng.chance(0.1) { (a, b) } else { (b, a) }
    judgments.push(Judgment.triplet(anchor, closer, farther))
  }

  start = Clock.monotonic()
  report = similar.learn(records, judgments)
  Console.print("{report.distance.kind()} satisfies {report.score}, in {Clock.monotonic() - start}")
}
