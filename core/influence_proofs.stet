// Why a record that no judgment names has no say in the ranking, or in which features are kept.

part of influence

pub proof fn unnamed_records_are_ignored(
  metric: Distance,
  count: Int,
  first: [List<F64>],
  second: [List<F64>],
  judgments: [Judgment],
) {
  require count >= 0, every judgment in judgments { has_same_records(judgment, first, second) }

  claim if keep_top(metric, count, first, judgments) returns a {
    if keep_top(metric, count, second, judgments) returns b { identical(a, b) }
  }

  same_ranking(metric, first, second, judgments)
}

proof fn same_ranking(
  metric: Distance,
  first: [List<F64>],
  second: [List<F64>],
  judgments: [Judgment],
) {
  require every judgment in judgments { has_same_records(judgment, first, second) }

  claim if rank(metric, first, judgments) returns a {
    if rank(metric, second, judgments) returns b { identical(a, b) }
  }

  same_outcomes(metric, first, second, judgments)
  if rank(metric, first, judgments) returns _ {
    if rank(metric, second, judgments) returns _ {
      prove every n in 0..judgments.size + 1 {
        identical(
          rank.given(metric, first, judgments).loop(1).after(n).ranking,
          rank.given(metric, second, judgments).loop(1).after(n).ranking,
        )
          and identical(
            rank.given(metric, first, judgments).loop(1).after(n).total_weight,
            rank.given(metric, second, judgments).loop(1).after(n).total_weight,
          )
      }
    }
  }
}

proof fn same_outcomes(
  metric: Distance,
  first: [List<F64>],
  second: [List<F64>],
  judgments: [Judgment],
) {
  require every judgment in judgments { has_same_records(judgment, first, second) }

  claim if judging.evaluate(metric, first, judgments) returns a {
    if judging.evaluate(metric, second, judgments) returns b { identical(a, b) }
  }
}
