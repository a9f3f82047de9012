// Ranks questions by how much the distances from committee.stet disagree about them. Each member
// gives a soft vote, so a close call, which a judge would be unsure of too, counts for little.
//
// The most disputed questions tend to be about the same dispute, and a batch of those is no better
// than a random one. So once a question is chosen, what its answer would tell is taken out of the
// other questions' votes, as an ensemble Kalman filter does with an observation.
//
// If the judge goes by a category, the members only differ in features that don't matter, and those
// decide just the ties. So a question that's far closer than any that was answered comes last.

import math

import ../core/distance { Distance }
import ../core/judging { Judgment }
import ../core/problem { Problem }
import ../core/vector
import ./question { Question }

// The contrast between two distances, (a - b) / (a + b), at which a member is fairly sure, and the
// variance of a judge's answer, on the scale of the votes. Both were tuned on simulated judges.
const sure_contrast = 0.125
const answer_variance = 0.25

// Comparing questions with each other takes quadratic time, so those past this many are only ranked
// by their own dispute.
const max_compared = 5000

// A member takes a question for a tie if its two distances differ by at most half as much as they
// do in nearly all of the judgments. The closest few are left out, since they may be guesses.
const closest_percent = 5
const max_sampled = 1000

// A question is likely to be a tie if over this share of the members take it for one.
const tie_percent = 25

// Each member's vote on a question, less the mean of them all.
data Ballot { votes: List<F64>, is_likely_tie: Bool }

// Puts the most useful questions first. The order is only worked out for the first `count`.
pub fn rank(
  edit questions: List<Question>,
  count: Int,
  committee: [Distance],
  records: [List<F64>],
  judgments: [Judgment],
) fails Problem {
  claim is_permutation(questions, old questions)
  claim if can_measure(committee, records) { succeeds or fails :out_of_range }

  limits = committee.map(member => tie_limit(member, records, judgments))
  if questions.size > max_compared {
    keyed = questions.map(each => (each, ballot(each, committee, limits, records).place()))
    questions = keyed.sorted_by(each => each.1).map(each => each.0)
  }

  var ballots =
    questions.first_items(max_compared).map(each => ballot(each, committee, limits, records))
  for next in 0..min(count, ballots.size) {
    best = next + (ballots[next..].find_min_by(each => each.place()) else panic("one is left"))
    questions.swap(next, best)
    ballots.swap(next, best)
    discount(edit ballots[next + 1..], ballots[next].votes)
  }
}

// Likely ties come last, and otherwise the most disputed question comes first.
fn Ballot.place(self) -> (Bool, F64) { (@is_likely_tie, -dispute(@votes)) }

pub spec fn can_measure(committee: [Distance], records: [List<F64>]) -> Bool {
  every member in committee { can_measure_with(member, records) }
}

spec fn can_measure_with(member: Distance, records: [List<F64>]) -> Bool {
  every record in records { vector.is_valid(record, member.feature_count) }
}

fn tie_limit(member: Distance, records: [List<F64>], judgments: [Judgment]) -> F64 fails Problem {
  claim if can_measure_with(member, records) { succeeds or fails :out_of_range }

  count = min(judgments.size, max_sampled)
  if count == 0 { return 0.0 }

  differences = List.filled_by(count, i => {
    Judgment { closer, farther } = judgments[i * judgments.size / count]
    near = member.between(records[closer.0], records[closer.1])
    (member.between(records[farther.0], records[farther.1]) - near).abs()
  })

  differences.sorted_by(x => x)[count * closest_percent / 100] / 2.0
}

fn ballot(asked: Question, committee: [Distance], tie_limits: [F64], records: [List<F64>]) -> Ballot
    fails Problem {
  claim if can_measure(committee, records) { succeeds or fails :out_of_range }

  var votes = List<F64>(), tie_count = 0
  for i, member in committee {
    first = member.between(records[asked.anchor], records[asked.first])
    second = member.between(records[asked.anchor], records[asked.second])
    votes.push(vote(first, second))
    if (first - second).abs() <= tie_limits[i] { tie_count += 1 }
  }

  mean = math.sum(votes) / F64(votes.size)
  Ballot {
    votes: votes.map(each => each - mean),
    is_likely_tie: 100 * tie_count > tie_percent * committee.size,
  }
}

// From -1 for a first choice that's surely closer, to 1 for a second.
fn vote(first: F64, second: F64) -> F64 {
  if first == second { return 0.0 }

  // The sum of the distances themselves could overflow.
  longer = max(first, second)
  (a, b) = (first / longer, second / longer)
  ((a - b) / (a + b) / sure_contrast).tanh()
}

// The variance of the votes.
fn dispute(votes: [F64]) -> F64 { math.dot(votes, votes) / F64(votes.size) }

// Shrinks the part of the others' votes that goes with the votes on a chosen question.
fn discount(edit others: [Ballot], chosen: [F64]) {
  total = dispute(chosen) + answer_variance
  scale = F64(chosen.size) * (total + (total * answer_variance).sqrt())
  for edit other in others {
    overlap = math.dot(other.votes, chosen) / scale
    vector.add_scaled(edit other.votes, -overlap, chosen)
  }
}
