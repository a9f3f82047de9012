// Learns a distance between numeric records from judgments that one pair is closer than another,
// and identifies the judgments that it can't reconcile.
//
//     judgments.push(similar.Judgment.triplet(0, 1, 2))  // Record 0 is more like 1 than like 2.
//     report = similar.learn(records, judgments)
//     apart = report.distance.between(records[0], new_record)
//
// Records, features and judgments are all named by their positions, counted from 0.

pub module

import ./asking/committee
import ./asking/pool
import ./asking/question
import ./asking/ranking
import ./core/contradictions { Contradictions }
import ./core/distance
import ./core/findings
import ./core/influence
import ./core/judging { is_outcome_of, is_well_formed, satisfied_count, satisfies }
import ./core/pairs
import ./core/problem
import ./training/candidates { train_within_limit }
import ./training/holdout
import ./training/loss
import ./training/noise { is_only_noise }
import ./training/options

pub type Choice = question.Choice
pub type Distance = distance.Distance
pub type Finding = findings.Finding
pub type Influence = influence.Influence
pub type Judgment = judging.Judgment
pub type Kind = distance.Kind
pub type Margin = loss.Margin
pub type Model = distance.Model
pub type Options = options.Options
pub type Outcome = judging.Outcome
pub type Pair = judging.Pair
pub type Percent = holdout.Percent
pub type Positive = options.Positive
pub type Problem = problem.Problem
pub type Question = question.Question
pub type Reason = findings.Reason
pub type Score = judging.Score

// A distance that was considered, and how it did on the two sets of judgments.
pub data Candidate { distance: Distance, training: Score, held_back: Score }

pub type Report {
  // The candidate that did best on the held-back judgments, exactly as it was tested.
  pub readonly distance: Distance,
  // How many of all the judgments it satisfies.
  pub readonly score: Score,
  // Plain distance, the learned weights and the learned projection, in that order.
  pub readonly candidates: [Candidate; 3],
  // The positions of the judgments that training didn't see.
  pub readonly held_back: List<Int>,
  // Every feature, most influential first.
  pub readonly features: List<Influence>,
  // The contradictory and the unexplained judgments, furthest from being satisfied first.
  pub readonly unreconciled: List<Finding>,
  contradictions: Contradictions,
}

// Returns a smallest set of judgments that contradict each other and include this one, which comes
// first. Each one's farther pair is the next one's closer pair. It's none if there's no such set.
pub fn Report.contradiction_with(self, judgment: Int) -> List<Int>? {
  if not (0 <= judgment < @score.total) { return none }
  @contradictions.smallest_with(judgment)
}

// Learns both weights and a projection, and tests them against plain distance on judgments that it
// held back. The same arguments always give the same report.
pub fn learn(records: [List<F64>], judgments: [Judgment], options: Options = Options {}) -> Report
    fails Problem {
  // Bad input is always refused, and the only failure for good input is `out_of_range`.
  claim if records.size > 0 and is_well_formed(records, records[0].size, judgments) {
    succeeds or fails :out_of_range
  } else {
    fails
  }

  // The count is exact for the distance that's returned.
  claim if succeeds {
    result.score.satisfied == satisfied_count(result.distance, records, judgments)
      and result.score.total == judgments.size
  }

  // Plain distance is kept unless a learned one does better on the held-back judgments.
  claim if succeeds and result.distance.model is not :plain {
    result.held_back_count(result.distance, records, judgments)
      > result.held_back_count(Distance.plain(records[0].size), records, judgments)
  }

  // The held-back positions are real and ascending, so no judgment is counted twice.
  claim if succeeds {
    (every i in result.held_back { 0 <= i < judgments.size })
      and result.held_back.strictly_sorted((a, b) => a < b)
  }

  // No repeat or reversal of a held-back judgment is left for training, however it's written.
  claim if succeeds {
    every i in result.held_back {
      every j, judgment in judgments {
        if pairs.is_same_question(records, judgments[i], judgment) { result.held_back.has(j) }
      }
    }
  }

  // The candidates are what training makes of exactly the judgments that weren't held back.
  claim if succeeds {
    trained = train_within_limit(records, records[0].size, result.not_held_back(judgments), options)
    every i, candidate in result.candidates { identical(candidate.distance, trained[i]) }
  }

  // Neither learned distance uses a feature that only has rounding noise in the training pairs.
  claim if succeeds {
    every feature in 0..records[0].size {
      if is_only_noise(records, result.not_held_back(judgments), feature) {
        result.candidates[1].distance.model.ignores(feature)
          and result.candidates[2].distance.model.ignores(feature)
      }
    }
  }

  // No learned distance uses more features than the limit.
  claim if succeeds {
    result.candidates[1].distance.used_count() <= options.max_features
      and result.candidates[2].distance.used_count() <= options.max_features
      and (result.distance.model is :plain or result.distance.used_count() <= options.max_features)
  }

  // Each candidate's training count is exact, and so are its two totals.
  claim if succeeds {
    every candidate in result.candidates {
      candidate.training.satisfied
          == satisfied_count(candidate.distance, records, result.not_held_back(judgments))
        and candidate.held_back.total == result.held_back.size
        and candidate.training.total == judgments.size - result.held_back.size
    }
  }

  // Each candidate's held-back count is exact, and none beats the one that was chosen.
  claim if succeeds {
    every other in result.candidates {
      other.held_back.satisfied == result.held_back_count(other.distance, records, judgments)
        and other.held_back.satisfied <= result.held_back_count(result.distance, records, judgments)
    }
  }

  // The candidates are plain distance, the weights and the projection, in that order.
  claim if succeeds {
    identical(result.candidates[0].distance, Distance.plain(records[0].size))
      and result.candidates[0].distance.model is :plain
      and result.candidates[1].distance.model is :weights(_)
      and result.candidates[2].distance.model is :projection(_)
  }

  // The distance is one of the candidates, and it did better than each simpler one.
  claim if succeeds {
    any i, winner in result.candidates {
      identical(winner.distance, result.distance) and every simpler in 0..i {
        result.candidates[simpler].held_back.satisfied < winner.held_back.satisfied
      }
    }
  }

  // Every judgment that the distance doesn't satisfy is listed.
  claim if succeeds {
    every i, judgment in judgments {
      satisfies(result.distance, records, judgment)
        or result.unreconciled.any(finding => finding.judgment == i)
    }
  }

  // No satisfied judgment is called unexplained.
  claim if succeeds {
    every finding in result.unreconciled {
      if finding.reason == :unexplained {
        not satisfies(result.distance, records, judgments[finding.judgment])
      }
    }
  }

  // Each finding is of a real judgment, and has the distances that `between` gives for its pairs.
  claim if succeeds {
    every finding in result.unreconciled {
      finding.judgment < judgments.size
        and is_outcome_of(result.distance, records, judgments[finding.judgment], finding.outcome)
    }
  }

  // No judgment is listed twice.
  claim if succeeds {
    result.unreconciled.all_distinct(finding => finding.judgment)
  }

  feature_count = records.first()?.size else fail :no_records
  judging.check(records, feature_count, judgments)

  numbering = pairs.number(records, judgments)
  is_held_back = holdout.choose(numbering.comparisons, options.held_back_percent, options.seed)
  (held_back, others) = holdout.split(is_held_back)
  training = holdout.picked(judgments, others)
  testing = holdout.picked(judgments, held_back)

  [plain, weighted, projected] = train_within_limit(records, feature_count, training, options)
  candidates = [
    assess(plain, records, training, testing),
    assess(weighted, records, training, testing),
    assess(projected, records, training, testing),
  ]
  chosen = best(candidates).distance
  contradictory = Contradictions.find(numbering)
  Report {
    distance: chosen,
    score: judging.score(chosen, records, judgments),
    candidates,
    held_back,
    features: influence.rank(chosen, records, judgments),
    unreconciled: findings.list(judging.evaluate(chosen, records, judgments), contradictory),
    contradictions: contradictory,
  }
}

// Counts the judgments that a distance satisfies, such as new ones for a distance that was saved.
pub fn score(metric: Distance, records: [List<F64>], judgments: [Judgment]) -> Score fails Problem {
  claim if is_well_formed(records, metric.feature_count, judgments) {
    succeeds or fails :out_of_range
  } else {
    fails
  }

  claim if succeeds {
    result.satisfied == satisfied_count(metric, records, judgments)
      and result.total == judgments.size
  }

  judging.score(metric, records, judgments)
}

// Returns `count` open questions, most useful first, or all of them if there are fewer. A question
// is open if its records differ by more than rounding noise, no chain of judgments settles it, and
// it isn't one to leave out. The same arguments always give the same list.
pub fn suggest(
  records: [List<F64>],
  judgments: [Judgment],
  count: Int,
  leave_out: [Question] = [],
  options: Options = Options {},
) -> List<Question> fails Problem {
  spec originals = pairs.first_copies(records)

  // Bad input is always refused, and the only failure for good input is `out_of_range`.
  claim if records.size > 0
      and is_well_formed(records, records[0].size, judgments)
      and question.are_within(leave_out, records.size)
      and count >= 0 {
    succeeds or fails :out_of_range
  } else {
    fails
  }

  // Every question that's given is open, and none is there twice.
  claim if succeeds {
    result.all_distinct(asked => asked) and every asked in result {
      pool.is_open(records, originals, judgments, leave_out, asked)
    }
  }

  // There are never more than were asked for, and fewer only if no other is open.
  claim if succeeds { result.size <= count }
  claim if succeeds and result.size < count {
    every asked: Question {
      if pool.is_open(records, originals, judgments, leave_out, asked) { result.has(asked) }
    }
  }

  feature_count = records.first()?.size else fail :no_records
  judging.check(records, feature_count, judgments)
  question.check(leave_out, records.size)
  if count < 0 { fail :negative_count(count) }
  if count == 0 { return [] }

  var questions = pool.gather(records, judgments, leave_out, pool.size_for(count), options.seed)
  if questions.size > 1 and not judgments.is_empty() {
    members = committee.train(records, feature_count, judgments, options)
    ranking.rank(edit questions, count, members, records, judgments)
  }

  questions.truncate(count)
  questions
}

fn assess(
  metric: Distance,
  records: [List<F64>],
  training: [Judgment],
  held_back: [Judgment],
) -> Candidate fails Problem {
  Candidate {
    distance: metric,
    training: score(metric, records, training),
    held_back: score(metric, records, held_back),
  }
}

// A tie goes to the earlier candidate, which is the simpler.
fn best(candidates: [Candidate; 3]) -> Candidate {
  var leader = candidates[0]
  for candidate in candidates {
    if candidate.held_back.satisfied > leader.held_back.satisfied { leader = candidate }
  }

  leader
}

spec fn Report.held_back_count(
  self,
  metric: Distance,
  records: [List<F64>],
  judgments: [Judgment],
) -> Int {
  satisfied_count(metric, records, @held_back.filter_map(i => judgments.get(i)))
}

internal spec fn Report.not_held_back(self, judgments: [Judgment]) -> [Judgment] {
  range_list(0, judgments.size).filter(i => not @held_back.has(i)).filter_map(i => judgments.get(i))
}
