// Judgments, and what a distance makes of them.

import ./distance { Distance }
import ./problem { Problem }
import ./vector

// The positions of two records, in either order.
pub type Pair = (Int, Int)

// Says that the records of one pair are strictly closer together than those of another.
pub data Judgment { closer: Pair, farther: Pair }

// Says that `anchor` is more like `closer` than it's like `farther`.
pub fn Judgment.triplet(anchor: Int, closer: Int, farther: Int) -> Judgment {
  Judgment { closer: (anchor, closer), farther: (anchor, farther) }
}

// How far apart a distance puts each of a judgment's two pairs.
pub data Outcome { closer: F64, farther: F64 }

// A tie doesn't satisfy a judgment.
pub fn Outcome.is_satisfied(self) -> Bool { @closer < @farther }

// Whether each record is `feature_count` finite numbers, and the judgments only name those records.
pub spec fn is_well_formed(
  records: [List<F64>],
  feature_count: Int,
  judgments: [Judgment],
) -> Bool {
  (every record in records {
    record.size == feature_count and every x in record { x.is_finite() }
  })
    and every judgment in judgments {
      0 <= judgment.closer.0 < records.size
        and 0 <= judgment.closer.1 < records.size
        and 0 <= judgment.farther.0 < records.size
        and 0 <= judgment.farther.1 < records.size
    }
}

pub fn check(records: [List<F64>], feature_count: Size, judgments: [Judgment]) fails Problem {
  claim succeeds == is_well_formed(records, feature_count, judgments)

  if records.find_where(record => not vector.is_valid(record, feature_count)) is some(position) {
    fail :bad_record(position, feature_count)
  }

  for position, judgment in judgments {
    for record in [judgment.closer.0, judgment.closer.1, judgment.farther.0, judgment.farther.1] {
      if not (0 <= record < records.size) { fail :no_such_record(position, record) }
    }
  }
}

// Whether two lists have the same records at the four positions that a judgment names.
pub spec fn has_same_records(judgment: Judgment, first: [List<F64>], second: [List<F64>]) -> Bool {
  identical(first.get(judgment.closer.0), second.get(judgment.closer.0))
    and identical(first.get(judgment.closer.1), second.get(judgment.closer.1))
    and identical(first.get(judgment.farther.0), second.get(judgment.farther.0))
    and identical(first.get(judgment.farther.1), second.get(judgment.farther.1))
}

// What a caller would find by measuring the two pairs for themselves.
pub spec fn satisfies(metric: Distance, records: [List<F64>], judgment: Judgment) -> Bool {
  a = records.get(judgment.closer.0) else return false
  b = records.get(judgment.closer.1) else return false
  c = records.get(judgment.farther.0) else return false
  d = records.get(judgment.farther.1) else return false
  (metric.between(a, b) < metric.between(c, d)) catch _ { false }
}

// Whether an outcome has the two numbers that a caller would get by measuring.
pub spec fn is_outcome_of(
  metric: Distance,
  records: [List<F64>],
  judgment: Judgment,
  outcome: Outcome,
) -> Bool {
  a = records.get(judgment.closer.0) else return false
  b = records.get(judgment.closer.1) else return false
  c = records.get(judgment.farther.0) else return false
  d = records.get(judgment.farther.1) else return false
  (identical(outcome.closer, metric.between(a, b))
      and identical(outcome.farther, metric.between(c, d))) catch _ {
    false
  }
}

// Returns the outcome of each judgment, in order.
pub fn evaluate(metric: Distance, records: [List<F64>], judgments: [Judgment]) -> List<Outcome>
    fails Problem {
  claim if succeeds {
    result.size == judgments.size and every i, judgment in judgments {
      result[i].is_satisfied() == satisfies(metric, records, judgment)
        and is_outcome_of(metric, records, judgment, result[i])
    }
  }

  claim if is_well_formed(records, metric.feature_count, judgments) {
    succeeds or fails :out_of_range
  } else {
    fails
  }

  check(records, metric.feature_count, judgments)
  var outcomes = List<Outcome>()
  for judgment in judgments {
    closer = metric.between(records[judgment.closer.0], records[judgment.closer.1])
    farther = metric.between(records[judgment.farther.0], records[judgment.farther.1])
    outcomes.push(Outcome { closer, farther })
  }

  outcomes
}

// How many of some judgments a distance satisfies.
pub data Score { satisfied: Size, total: Size }

pub Score is Shown {
  fn text(self) -> Text { "{@satisfied} of {@total}" }
}

pub fn score(metric: Distance, records: [List<F64>], judgments: [Judgment]) -> Score fails Problem {
  claim if succeeds {
    result.total == judgments.size
      and result.satisfied == satisfied_count(metric, records, judgments)
  }

  outcomes = evaluate(metric, records, judgments)
  Score { satisfied: outcomes.count(outcome => outcome.is_satisfied()), total: outcomes.size }
}

pub spec fn satisfied_count(metric: Distance, records: [List<F64>], judgments: [Judgment]) -> Int {
  judgments.count(judgment => satisfies(metric, records, judgment))
}
