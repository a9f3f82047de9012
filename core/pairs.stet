// Numbers the pairs that judgments compare, so that a pair is recognized however it was written.

import ./judging { Judgment, Pair }

// The number of every pair of equal records, which all distances put at zero.
pub const zero_pair = 0

// A judgment, as the numbers of its two pairs.
pub data Comparison { closer: Size, farther: Size }

// Pairs are numbered in `0..pair_count`, and there's a comparison for each judgment.
pub data Numbering { pair_count: Size, comparisons: List<Comparison> }

// Whether two pairs are of records with the same values, in either order.
pub spec fn is_same_pair(records: [List<F64>], p: Pair, q: Pair) -> Bool {
  (is_same_record(records, p.0, q.0) and is_same_record(records, p.1, q.1))
    or (is_same_record(records, p.0, q.1) and is_same_record(records, p.1, q.0))
}

spec fn is_same_record(records: [List<F64>], a: Int, b: Int) -> Bool {
  0 <= a < records.size and 0 <= b < records.size and records[a] == records[b]
}

// Whether two judgments compare the same two pairs, whatever their answers.
pub spec fn is_same_question(records: [List<F64>], a: Judgment, b: Judgment) -> Bool {
  (is_same_pair(records, a.closer, b.closer) and is_same_pair(records, a.farther, b.farther))
    or (is_same_pair(records, a.closer, b.farther) and is_same_pair(records, a.farther, b.closer))
}

// Two pairs get the same number if their records have the same values, in either order.
pub fn number(records: [List<F64>], judgments: [Judgment]) -> Numbering {
  claim result.comparisons.size == judgments.size
  claim every i, a in result.comparisons {
    every j, b in result.comparisons {
      if is_same_question(records, judgments[i], judgments[j]) {
        a == b or (a.closer == b.farther and a.farther == b.closer)
      }
    }
  }

  originals = first_copies(records)
  var numbers = Map<Pair, Size>(), comparisons = List<Comparison>()
  for at, judgment in judgments {
    invariant comparisons.size == at
    invariant every i, comparison in comparisons {
      is_numbered(numbers, originals, judgments[i].closer, comparison.closer)
        and is_numbered(numbers, originals, judgments[i].farther, comparison.farther)
    }

    closer = number_pair(edit numbers, originals, judgment.closer)
    farther = number_pair(edit numbers, originals, judgment.farther)
    comparisons.push(Comparison { closer, farther })
  }

  Numbering { pair_count: numbers.size + 1, comparisons }
}

fn number_pair(edit numbers: Map<Pair, Size>, originals: [Int], pair: Pair) -> Size {
  (a, b) = (originals[pair.0], originals[pair.1])
  if a == b { return zero_pair }
  next = numbers.size + 1
  numbers.get_or_insert((min(a, b), max(a, b)), next)
}

spec fn is_numbered(numbers: Map<Pair, Size>, originals: [Int], pair: Pair, given: Int) -> Bool {
  a = originals.get(pair.0) else return false
  b = originals.get(pair.1) else return false
  if a == b {
    given == zero_pair
  } else {
    numbers.get((min(a, b), max(a, b))) is some(found) and found == given
  }
}

// For each record, the position of the first one that's equal to it.
pub fn first_copies(records: [List<F64>]) -> List<Int> {
  claim result.size == records.size
  claim every i, a in records {
    every j, b in records {
      if a == b { result[i] == result[j] }
    }
  }

  claim every i, record in records {
    if record.all(x => x.is_finite()) { 0 <= result[i] <= i and records[result[i]] == record }
  } by {
    same_key_is_equal(record, records[result[i]])
  }

  var seen = Map<List<u64>, Int>(), originals = List<Int>()
  for position, record in records {
    invariant originals.size == position
    invariant every i, original in originals { seen.get(key_of(records[i])) == original }
    invariant every key, first in seen { 0 <= first < position and key_of(records[first]) == key }
    invariant every i, original in originals { original <= i }

    originals.push(seen.get_or_insert(key_of(record), position))
  }

  originals
}

fn key_of(record: [F64]) -> List<u64> {
  record.map(x => if x == 0.0 { u64(0) } else { x.bits() })  // -0 has other bits than 0.
}

proof fn same_key_is_equal(a: [F64], b: [F64]) {
  claim if a.all(x => x.is_finite()) and key_of(a) == key_of(b) { a == b }
}
