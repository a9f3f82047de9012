// Gathers open questions to choose from. There are usually far too many to list, so they're drawn
// at random for as long as that finds new ones. Only then are all the questions gone through.

import random { Rng }

import ../core/judging { Judgment }
import ../core/pairs
import ../training/noise { are_unlike }
import ./chains { Chains }
import ./question { Question }
import ./triples { Triples }

// Questions are checked in batches, since one pass over the judgments serves many.
const min_draws = 4000
const scan_batch = 250_000

// Drawing stops when it takes more tries than this to find a new question.
const max_tries = 50

// How many questions to gather, to choose `count` from. A huge count just means all of them.
pub fn size_for(count: Int) -> Int { count.saturating_mul(4).saturating_add(3000) }

// Returns `wanted` open questions in a random order, or all of them if there are fewer.
pub fn gather(
  records: [List<F64>],
  judgments: [Judgment],
  leave_out: [Question],
  wanted: Int,
  seed: Int,
) -> List<Question> {
  originals = pairs.first_copies(records)
  among = List.filled_by(records.size, i => Size(i)).filter(i => originals[i] == i)
  var pool = Pool {
    judged: Chains.of(originals, judgments),
    left_out: Set.of(
      leave_out.map(
        each => question.ordered(
          originals[each.anchor],
          originals[each.first],
          originals[each.second],
        )
      )
    ),
  }

  // Each round draws afresh, or the rounds would use up the useful questions of a single pool.
  var rng = random.stream(seed, judgments.size)
  pool.draw(records, among, wanted, edit rng)
  if pool.found.size < wanted { pool.scan(Triples.of(records, among), among, wanted) }

  var questions = pool.found.keys()
  rng.shuffle(edit questions)
  questions.truncate(wanted)
  questions
}

type Pool { judged: Chains, left_out: Set<Question>, found: Set<Question> = Set() }

// Keeps the questions that are neither settled nor left out.
fn Pool.offer(edit self, batch: [Question]) {
  @found.extend(@judged.unsettled(batch).filter(each => not @left_out.has(each)))
}

fn Pool.draw(edit self, records: [List<F64>], among: [Size], wanted: Int, edit rng: Rng) {
  while @found.size < wanted {
    before = @found.size
    draws = max(before, min_draws)
    @offer(random_questions(records, among, draws, edit rng))
    if (@found.size - before) * max_tries < draws { return }
  }
}

// A draw is dropped unless its three records are unlike each other.
fn random_questions(
  records: [List<F64>],
  among: [Size],
  draws: Size,
  edit rng: Rng,
) -> List<Question> {
  var drawn = List<Question>()
  for _ in 0..draws {
    a = among[rng.below(among.size)]
    b = among[rng.below(among.size)]
    c = among[rng.below(among.size)]
    if are_unlike(records[a], records[b])
        and are_unlike(records[a], records[c])
        and are_unlike(records[b], records[c]) {
      drawn.push(question.ordered(a, b, c))
    }
  }

  drawn
}

// Offers every question, unless enough are found first.
fn Pool.scan(edit self, unlike: Triples, among: [Size], wanted: Int) {
  var batch = List<Question>()
  for anchor in among {
    for first in unlike.partners_of(anchor) {
      seconds = unlike.completing(anchor, first).filter(second => first < second)
      batch.append(seconds.map(second => Question { anchor, first, second }))
      if batch.size >= scan_batch {
        @offer(batch)
        batch.clear()
        if @found.size >= wanted { return }
      }
    }
  }

  @offer(batch)
}
