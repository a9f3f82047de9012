// Times `learn` on a simulated judge who goes by two mixes of features, and is wrong one time in
// ten.

import random
import similar { Distance, Judgment }

import ./draw
import ./judge

fn main() -> u8 {
  sizes = Env.args().map(arg => arg.to_int())
  if sizes is [some(judgment_count), some(feature_count)]
      and judgment_count >= 10
      and feature_count >= 1 {
    time_learning(judgment_count, feature_count)
    return 0
  }

  Log.line("give a number of judgments, from 10, and a number of features, from 1")
  2
}

fn time_learning(judgment_count: Size, feature_count: Size) {
  var rng = random.new(1), judgments = List<Judgment>()
  truth = Distance.projected(feature_count, draw.normal_records(2, feature_count, edit rng))
  records = draw.normal_records(judgment_count / 5, feature_count, edit rng)
  for _ in 0..judgment_count {
    answer = judge.forced_answer(truth, records, draw.any_question(records.size, edit rng))
    judgments.push(judge.slipping(answer, 0.1, edit rng))
  }

  start = Clock.monotonic()
  report = similar.learn(records, judgments)
  Console.print("{report.distance.kind()} satisfies {report.score}, in {Clock.monotonic() - start}")
}
