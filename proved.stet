// The laws that take more than one call to state. This file is only here for its proofs. Those of a
// distance hold for every Distance, whether it was learned, built by hand or loaded.

import ./core/distance { Distance }
import ./core/influence
import ./core/judging { Judgment, has_same_records }
import ./core/vector
import ./similar { Options, Report }
import ./training/candidates
import ./training/examples

// Either both directions are refused, or both give the same number.
pub fn is_symmetric(metric: Distance, a: [F64], b: [F64]) -> Bool {
  claim result

  proof {
    if a.size == b.size { vector.difference_is_symmetric(a, b) }
  }

  there: F64? = metric.between(a, b) catch _ { none }
  back: F64? = metric.between(b, a) catch _ { none }
  there == back
}

pub fn distance_to_itself(metric: Distance, record: [F64]) -> F64 {
  claim if record.size == metric.feature_count and record.all(x => x.is_finite()) {
    succeeds and result == 0.0
  }

  metric.between(record, record)
}

// Nothing is learned from the held-back judgments, or from the records that only they name. Change
// those in any way, and if the same positions are held back, the candidates are the same.
pub proof fn held_back_is_ignored(first: Input, second: Input, options: Options) {
  claim if similar.learn(first.records, first.judgments, options) returns a {
    if similar.learn(second.records, second.judgments, options) returns b {
      if a.held_back == b.held_back and differ_only_at(a.held_back, first, second) {
        every i, candidate in a.candidates {
          identical(candidate.distance, b.candidates[i].distance)
        }
      }
    }
  }

  if similar.learn(first.records, first.judgments, options) returns a {
    if similar.learn(second.records, second.judgments, options) returns b {
      if a.held_back == b.held_back and differ_only_at(a.held_back, first, second) {
        training = a.not_held_back(first.judgments)
        same_training(a, b, first, second)
        examples.unnamed_records_are_ignored(
          first.records,
          second.records,
          first.records[0].size,
          training,
        )

        // The features that a limit keeps only depend on the training pairs too.
        if candidates.train(
          first.records,
          first.records[0].size,
          training,
          options,
        ) returns trained {
          influence.unnamed_records_are_ignored(
            trained[1],
            options.max_features,
            first.records,
            second.records,
            training,
          )
          influence.unnamed_records_are_ignored(
            trained[2],
            options.max_features,
            first.records,
            second.records,
            training,
          )
        }
      }
    }
  }
}

// A limit that's at least the number of features gives exactly the report that no limit gives.
pub proof fn loose_limit_changes_nothing(input: Input, options: Options) {
  require input.records.size > 0, options.max_features >= input.records[0].size

  claim if similar.learn(input.records, input.judgments, options) returns limited {
    if similar.learn(input.records, input.judgments, without_limit(options)) returns unlimited {
      identical(limited, unlimited)
    }
  }
}

// Under any limit, a feature is either dropped or has exactly the coefficients that it has with
// none.
pub proof fn kept_features_are_unchanged(input: Input, options: Options) {
  claim if similar.learn(input.records, input.judgments, options) returns limited {
    if similar.learn(input.records, input.judgments, without_limit(options)) returns unlimited {
      every i, candidate in limited.candidates {
        every feature in 0..input.records[0].size {
          candidate.distance.model.ignores(feature)
            or candidate.distance.model.agrees_on(unlimited.candidates[i].distance.model, feature)
        }
      }
    }
  }
}

spec fn without_limit(options: Options) -> Options {
  Options { ..options, max_features: Int.max_value() }
}

pub data Input { records: List<List<F64>>, judgments: List<Judgment> }

// Whether two inputs have the same shape, and agree on each judgment that isn't at one of these
// positions, and on the records that it names.
spec fn differ_only_at(positions: [Int], first: Input, second: Input) -> Bool {
  first.records.size > 0
    and second.records.size > 0
    and first.records[0].size == second.records[0].size
    and first.judgments.size == second.judgments.size
    and every i, judgment in first.judgments {
      positions.has(i)
        or (judgment == second.judgments[i]
          and has_same_records(judgment, first.records, second.records))
    }
}

proof fn same_training(a: Report, b: Report, first: Input, second: Input) {
  require a.held_back == b.held_back, differ_only_at(a.held_back, first, second)

  claim a.not_held_back(first.judgments) == b.not_held_back(second.judgments)
  claim every judgment in a.not_held_back(first.judgments) {
    has_same_records(judgment, first.records, second.records)
  }
}
