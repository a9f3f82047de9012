import similar { Distance, Options, Report }

import ../training/simulated

// Learns from a judge whom both the weights and the projection can follow exactly.
fn learned(options: Options) -> Report {
  records = simulated.records(30, 6, 0)
  truth = Distance.weighted([3.0, 1.0, 0.0, 0.0, 0.0, 0.0])
  similar.learn(records, simulated.judgments(truth, records, 60, 0), options)
}

test "the largest Int works as no limit" {
  unlimited = learned(Options { max_axes: Int.max_value(), max_steps: Int.max_value() })
  expect unlimited.candidates == learned(Options { max_axes: 6, max_steps: 100_000 }).candidates
}
