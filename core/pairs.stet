// Numbers the pairs that judgments compare, so that a pair is recognized however it was written.

import ./judging { Judgment, Pair }

// The number of every pair of equal records, which all distances put at zero.
pub const zero_pair = 0

// A judgment, as the numbers of its two pairs.
pub data Comparison { closer: Size, farther: Size }

// Pairs are numbered in `0..pair_count`, and there's a comparison for each judgment.
pub data Numbering { pair_count: Size, comparisons: List<Comparison> }

// Two pairs get the same number if their records have the same values, in either order.
pub fn number(records: [List<F64>], judgments: [Judgment]) -> Numbering {
  claim result.comparisons.size == judgments.size

  originals = first_copies(records)
  var numbers = Map<Pair, Size>(), comparisons = List<Comparison>()
  for judgment in judgments {
    closer = number_pair(edit numbers, originals, judgment.closer)
    farther = number_pair(edit numbers, originals, judgment.farther)
    comparisons.push(Comparison { closer, farther })
  }

  Numbering { pair_count: numbers.size + 1, comparisons }
}

fn number_pair(edit numbers: Map<Pair, Size>, originals: [Int], pair: Pair) -> Size {
  (a, b) = (originals[pair.0], originals[pair.1])
  if a == b { return zero_pair }
  next = numbers.size + 1
  numbers.get_or_insert((min(a, b), max(a, b)), next)
}

// For each record, the position of the first one that's equal to it.
fn first_copies(records: [List<F64>]) -> List<Int> {
  var seen = Map<List<u64>, Int>(), originals = List<Int>()
  for position, record in records {
    key = record.map(x => if x == 0.0 { u64(0) } else { x.bits() })  // -0 has other bits than 0.
    originals.push(seen.get_or_insert(key, position))
  }

  originals
}
