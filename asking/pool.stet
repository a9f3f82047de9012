// Gathers open questions to choose from. There are usually far too many to list, so they're drawn
// at random for as long as that finds new ones. Only then are all the questions gone through.

import random { Rng }

import ../core/judging { Judgment }
import ../core/pairs
import ../training/noise { are_unlike, are_unlike_at }
import ./chains { Chains, is_settled }
import ./question { Question }
import ./triples { Triples }

// Questions are checked in batches, since one pass over the judgments serves many.
const min_draws = 4000
const scan_batch = 250_000

// Drawing stops when it takes more tries than this to find a new question.
const max_tries = 50

// Whether a question is open, and written with first copies and the lower choice first. `originals`
// has the position of each record's first copy.
pub spec fn is_open(
  records: [List<F64>],
  originals: [Int],
  judgments: [Judgment],
  leave_out: [Question],
  asked: Question,
) -> Bool {
  originals.get(asked.anchor) == asked.anchor
    and originals.get(asked.first) == asked.first
    and originals.get(asked.second) == asked.second
    and is_askable(records, asked)
    and not is_settled(originals, judgments, asked)
    and not any other in leave_out { is_same(originals, other, asked) }
}

spec fn is_askable(records: [List<F64>], asked: Question) -> Bool {
  asked.first < asked.second
    and are_unlike_at(records, asked.anchor, asked.first)
    and are_unlike_at(records, asked.anchor, asked.second)
    and are_unlike_at(records, asked.first, asked.second)
}

// Whether `other` becomes `asked` if it names first copies, with its choices in either order.
spec fn is_same(originals: [Int], other: Question, asked: Question) -> Bool {
  (a, b) = (originals.get(other.first), originals.get(other.second))
  originals.get(other.anchor) == asked.anchor
    and ((a == asked.first and b == asked.second) or (a == asked.second and b == asked.first))
}

// Ranking can only find the useful questions among those that were gathered, and its time grows
// with their number. So even a small round gets thousands to choose from, and a large one gets a
// few for each question. Up to a round of 500, they all fit in ranking.stet's `max_compared`.
const min_choices = 3000
const choices_per_question = 4

// How many questions to gather, to choose `count` from. A huge count just means all of them.
pub fn size_for(count: Int) -> Int {
  count.saturating_mul(choices_per_question).saturating_add(min_choices)
}

// Returns `wanted` open questions in a random order, or all of them if there are fewer.
pub fn gather(
  records: [List<F64>],
  judgments: [Judgment],
  leave_out: [Question],
  wanted: Int,
  seed: Int,
) -> List<Question> {
  spec firsts = pairs.first_copies(records)

  claim every asked in result { is_open(records, firsts, judgments, leave_out, asked) }
  claim result.all_distinct(asked => asked)
  claim every asked: Question {
    if result.size < wanted and is_open(records, firsts, judgments, leave_out, asked) {
      result.has(asked)
    }
  }

  originals = pairs.first_copies(records)
  among = unrepeated(originals)
  sieve = Sieve {
    judged: Chains.of(originals, judgments),
    left_out: rewritten(originals, leave_out),
  }

  prove every asked: Question {
    is_open(records, originals, judgments, leave_out, asked)
      == (is_candidate(records, among, asked) and sieve.accepts(asked))
  }

  // Each round draws afresh, or the rounds would use up the useful questions of a single pool.
  var rng = random.stream(seed, judgments.size)
  var found = sieve.draw(records, among, wanted, edit rng)
  if found.size < wanted { sieve.scan(records, among, wanted, edit found) }

  var questions = found.keys()
  rng.shuffle(edit questions)
  questions.truncate(wanted)
  questions
}

// The positions of the first copies.
fn unrepeated(originals: [Int]) -> List<Size> {
  claim every i: Int { is_among(result, i) == (originals.get(i) == i) }

  var positions = List<Size>()
  for at, original in originals {
    if original == at { positions.push(at) }
  }

  positions
}

// The questions as they'd be given, with first copies and the lower choice first.
fn rewritten(originals: [Int], questions: [Question]) -> Set<Question> {
  claim every asked: Question {
    if asked.first < asked.second {
      result.has(asked) == any other in questions { is_same(originals, other, asked) }
    }
  }

  var set = Set<Question>()
  for each in questions {
    set.add(question.ordered(originals[each.anchor], originals[each.first], originals[each.second]))
  }

  set
}

spec fn is_among(among: [Size], record: Int) -> Bool {
  any each in among { each == record }
}

spec fn is_candidate(records: [List<F64>], among: [Size], asked: Question) -> Bool {
  is_among(among, asked.anchor)
    and is_among(among, asked.first)
    and is_among(among, asked.second)
    and is_askable(records, asked)
}

// Sifts out the questions that are settled or left out.
type Sieve { judged: Chains, left_out: Set<Question> }

spec fn Sieve.accepts(self, asked: Question) -> Bool {
  not @judged.settles(asked) and not @left_out.has(asked)
}

fn Sieve.sift(self, batch: [Question], edit found: Set<Question>) {
  claim every asked: Question {
    found.has(asked) == ((old found).has(asked) or (batch.has(asked) and @accepts(asked)))
  }

  found.extend(@judged.unsettled(batch).filter(each => not @left_out.has(each)))
}

fn Sieve.draw(
  self,
  records: [List<F64>],
  among: [Size],
  wanted: Int,
  edit rng: Rng,
) -> Set<Question> {
  claim @are_open(records, among, result)

  var found = Set<Question>()
  while found.size < wanted {
    invariant @are_open(records, among, found)

    before = found.size
    draws = max(before, min_draws)
    @sift(random_questions(records, among, draws, edit rng), edit found)
    if (found.size - before) * max_tries < draws { break }
  }

  found
}

spec fn Sieve.are_open(self, records: [List<F64>], among: [Size], found: Set<Question>) -> Bool {
  every asked in found { is_candidate(records, among, asked) and @accepts(asked) }
}

// A draw is dropped unless its three records are unlike each other.
fn random_questions(
  records: [List<F64>],
  among: [Size],
  draws: Size,
  edit rng: Rng,
) -> List<Question> {
  claim every asked in result { is_candidate(records, among, asked) }

  var drawn = List<Question>()
  for _ in 0..draws {
    anchor = among[rng.below(among.size)]
    a = among[rng.below(among.size)]
    b = among[rng.below(among.size)]
    (first, second) = (min(a, b), max(a, b))
    if first != second
        and are_unlike(records[anchor], records[first])
        and are_unlike(records[anchor], records[second])
        and are_unlike(records[first], records[second]) {
      drawn.push(Question { anchor, first, second })
    }
  }

  drawn
}

// Sifts every question, unless enough are found first.
fn Sieve.scan(self, records: [List<F64>], among: [Size], wanted: Int, edit found: Set<Question>) {
  proved require @are_open(records, among, found)

  claim @are_open(records, among, found)
  claim every asked: Question {
    if found.size < wanted and is_candidate(records, among, asked) and @accepts(asked) {
      found.has(asked)
    }
  }

  unlike = Triples.of(records, among)
  var batch = List<Question>()
  for i, anchor in among {
    invariant @are_open(records, among, found)
    invariant every asked in batch { is_candidate(records, among, asked) }
    invariant every asked: Question {
      if is_among(among[..i], asked.anchor)
          and is_candidate(records, among, asked)
          and @accepts(asked) {
        found.has(asked) or batch.has(asked)
      }
    }

    firsts = unlike.partners_of(anchor)
    prove every asked: Question {
      if asked.anchor == anchor and is_candidate(records, among, asked) {
        is_among(firsts, asked.first)
      }
    }

    for j, first in firsts {
      invariant @are_open(records, among, found)
      invariant every asked in batch { is_candidate(records, among, asked) }
      invariant every asked: Question {
        if (is_among(among[..i], asked.anchor)
              or (asked.anchor == anchor and is_among(firsts[..j], asked.first)))
            and is_candidate(records, among, asked)
            and @accepts(asked) {
          found.has(asked) or batch.has(asked)
        }
      }

      more = completed(unlike, anchor, first)
      prove firsts.has(first) and unlike.has_unlike(anchor, first) and among.has(first)
      prove every asked in more { is_candidate(records, among, asked) }
      prove every asked: Question {
        if asked.anchor == anchor and asked.first == first and is_candidate(records, among, asked) {
          more.has(asked)
        }
      }

      batch.append(more)
      if batch.size >= scan_batch {
        @sift(batch, edit found)
        batch.clear()
        if found.size >= wanted { return }
      }
    }
  }

  @sift(batch, edit found)
}

// The questions with this anchor and first choice, and a second that's unlike both.
fn completed(unlike: Triples, anchor: Size, first: Size) -> List<Question> {
  claim every asked in result {
    asked.anchor == anchor and asked.first == first and first < asked.second and any second: Size {
      second == asked.second
        and unlike.has_unlike(anchor, second)
        and unlike.has_unlike(first, second)
    }
  }

  claim every second: Size {
    if first < second and unlike.has_unlike(anchor, second) and unlike.has_unlike(first, second) {
      result.has(Question { anchor, first, second })
    }
  }

  seconds = unlike.completing(anchor, first).filter(second => first < second)
  seconds.map(second => Question { anchor, first, second })
}
