// Ranks questions by how much a committee of distances disagrees about them. Each member gives a
// soft vote, so a close call, which a judge would be unsure of too, counts for little.
//
// The most disputed questions tend to be about the same dispute, and a batch of those is no better
// than a random one. So once a question is chosen, what its answer would tell is taken out of the
// other questions' votes, as an ensemble Kalman filter does with an observation.

import math

import ../core/distance { Distance }
import ../core/problem { Problem }
import ../core/vector
import ./question { Question }

// The contrast between two distances, (a - b) / (a + b), at which a member is fairly sure, and the
// variance of a judge's answer, on the scale of the votes. Both were tuned on simulated judges.
const sure_contrast = 0.125
const answer_variance = 0.25

// Comparing questions with each other takes quadratic time, so those past this many are only ranked
// by their own dispute.
const max_compared = 5000

// Puts the most useful questions first. The order is only worked out for the first `count`.
pub fn rank(edit questions: List<Question>, count: Int, committee: [Distance], records: [List<F64>])
    fails Problem {
  claim is_permutation(questions, old questions)
  claim if can_measure(committee, records) { succeeds or fails :out_of_range }

  if questions.size > max_compared {
    disputes = questions.map(each => (each, dispute(votes_on(each, committee, records))))
    questions = disputes.sorted_by(each => -each.1).map(each => each.0)
  }

  var votes = questions.first_items(max_compared).map(each => votes_on(each, committee, records))
  for next in 0..min(count, votes.size) {
    best = next + (votes[next..].find_max_by(each => dispute(each)) else panic("one is left"))
    questions.swap(next, best)
    votes.swap(next, best)
    discount(edit votes[next + 1..], votes[next])
  }
}

pub spec fn can_measure(committee: [Distance], records: [List<F64>]) -> Bool {
  every member in committee {
    every record in records { vector.is_valid(record, member.feature_count) }
  }
}

// Each member's vote, less the mean of them all.
fn votes_on(asked: Question, committee: [Distance], records: [List<F64>]) -> List<F64>
    fails Problem {
  claim if can_measure(committee, records) { succeeds or fails :out_of_range }

  votes = committee.map(
    member => vote(
      member.between(records[asked.anchor], records[asked.first]),
      member.between(records[asked.anchor], records[asked.second]),
    )
  )
  mean = math.sum(votes) / F64(votes.size)
  votes.map(each => each - mean)
}

// From -1 for a first choice that's surely closer, to 1 for a second.
fn vote(first: F64, second: F64) -> F64 {
  if first == second { return 0.0 }

  // The sum of the distances themselves could overflow.
  longer = max(first, second)
  (a, b) = (first / longer, second / longer)
  ((a - b) / (a + b) / sure_contrast).tanh()
}

// The variance of the votes.
fn dispute(votes: [F64]) -> F64 { math.dot(votes, votes) / F64(votes.size) }

// Shrinks the part of the others' votes that goes with the votes on a chosen question.
fn discount(edit others: [List<F64>], chosen: [F64]) {
  total = dispute(chosen) + answer_variance
  scale = F64(chosen.size) * (total + (total * answer_variance).sqrt())
  for edit votes in others {
    overlap = math.dot(votes, chosen) / scale
    for i, x in chosen { votes[i] -= overlap * x }
  }
}
