// Compares `suggest` with a slow model of which questions are open.

import random
import similar { Distance, Judgment, Pair, Question }

import ../bench/draw
import ../bench/judge
import ./tangled { Position, Steps }

fn first_copy(records: [List<F64>], record: Int) -> Int {
  records.find_where(other => other == records[record]) else panic("it equals itself")
}

fn name(records: [List<F64>], pair: Pair) -> Pair {
  (a, b) = (first_copy(records, pair.0), first_copy(records, pair.1))
  (min(a, b), max(a, b))
}

fn compared(records: [List<F64>], question: Question) -> (Pair, Pair) {
  Question { anchor, first, second } = question
  (name(records, (anchor, first)), name(records, (anchor, second)))
}

fn are_alike(a: [F64], b: [F64]) -> Bool {
  for i, x in a {
    if (x - b[i]).abs() > 1e-14 * max(x.abs(), b[i].abs()) { return false }
  }

  true
}

// The two ends of every chain.
fn chain_ends(records: [List<F64>], judgments: [Judgment]) -> Set<(Pair, Pair)> {
  links = judgments
    .filter(each => records[each.farther.0] != records[each.farther.1])
    .map(each => (name(records, each.closer), name(records, each.farther)))
  var ends = Set.of(links), to_extend = copy links
  while to_extend.pop() is some((start, end)) {
    for (closer, farther) in links {
      if closer == end and ends.add((start, farther)) { to_extend.push((start, farther)) }
    }
  }

  ends
}

fn open_questions(
  records: [List<F64>],
  judgments: [Judgment],
  left_out: [Question],
) -> Set<Question> {
  var closed = chain_ends(records, judgments), open = Set<Question>()
  closed.extend(left_out.map(each => compared(records, each)))
  firsts = List.filled_by(records.size, i => Int(i)).filter(i => first_copy(records, i) == i)
  for anchor in firsts {
    for first in firsts {
      for second in firsts.filter(i => i > first) {
        question = Question { anchor, first, second }
        (p, q) = compared(records, question)
        if [p, q, (first, second)].any(((a, b)) => are_alike(records[a], records[b])) { continue }
        if not closed.has((p, q)) and not closed.has((q, p)) { open.add(question) }
      }
    }
  }

  open
}

fn agrees(records: [List<F64>], judgments: [Judgment], count: Int, left_out: [Question]) -> Bool {
  open = open_questions(records, judgments, left_out)
  given = similar.suggest(records, judgments, count, left_out)
  given.size == min(count, open.size)
    and Set.of(given).size == given.size
    and given.all(each => open.has(each))
}

test "it agrees on tangled judgments" (steps: Steps, count: u8, skipped: List<[Position; 3]>) {
  left_out = skipped.map(each => Question { anchor: each[0], first: each[1], second: each[2] })
  expect agrees(tangled.records(), tangled.judgments(steps), count, left_out)
  expect agrees(tangled.records(), tangled.judgments(steps), 1000, left_out)
}

// Neighboring rungs count as equal, and all others don't.
type Rung = Int where 0 <= it < 5

test "it agrees on records that are nearly equal" (steps: Steps, rungs: [(Rung, Rung); 8]) {
  records: List<List<F64>> = rungs.map(((x, y)) => [x, y].map(rung => 1.0 + 7e-15 * F64(rung)))
  expect agrees(records, tangled.judgments(steps), 1000, [])
}

test "it agrees on thousands of questions, from mostly open to mostly settled" {
  records = draw.uniform_records(20, 3, 0)
  (judged_count, slip_rate) = (each(100, 400, 1000), each(0.0, 0.05))
  var rng = random.new(0)
  judgments = judge.seeded_triplets(Distance.plain(3), records, judged_count, 0)
    .map(each => judge.slipping(each, slip_rate, edit rng))
  expect agrees(records, judgments, 10_000, [])
}
