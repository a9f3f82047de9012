import ./judging { Judgment, Pair }

// The last record is a copy of the first.
const records: List<List<F64>> = [[0.0], [1.0], [2.0], [3.0], [-0.0]]

fn smallest(judgments: [Judgment]) -> List<List<Int>> {
  found = Contradictions.find(pairs.number(records, judgments))
  List.filled_by(judgments.size, i => found.smallest_with(i) else List<Int>())
}

test "opposite judgments contradict each other, however their pairs are written" {
  opposite = Judgment { closer: each((0, 2), (2, 0), (2, 4)), farther: each((0, 1), (1, 4)) }
  expect smallest([Judgment.triplet(0, 1, 2), opposite]) == [[0, 1], [1, 0]]
}

test "a longer cycle is found, and a judgment that only leads out of it isn't blamed" {
  judgments = [
    Judgment.triplet(0, 1, 2),
    Judgment.triplet(0, 1, 3),
    Judgment.triplet(1, 2, 0),
    Judgment.triplet(2, 0, 1),
  ]
  expect smallest(judgments) == [[0, 3, 2], [], [2, 0, 3], [3, 2, 0]]
}

test "a judgment can be impossible by itself" {
  expect smallest([Judgment.triplet(1, 0, each(0, 4))]) == [[0]]
  expect smallest([Judgment.triplet(0, 1, each(0, 4)), Judgment.triplet(0, 0, 1)]) == [[0], []]
}

// The slow model tries every way to give the three pairs of records 0 to 2 a distance.
fn can_all_hold(judgments: [Judgment]) -> Bool {
  for code in 0..64 {
    lengths = [code % 4, code / 4 % 4, code / 16]
    if judgments.all(j => length_of(j.closer, lengths) < length_of(j.farther, lengths)) {
      return true
    }
  }

  false
}

fn length_of(pair: Pair, lengths: [Int]) -> Int {
  if pair.0 == pair.1 { 0 } else { lengths[pair.0 + pair.1 - 1] }
}

// Whether these can't all hold, but could if any one were left out.
fn is_contradiction(judgments: [Judgment], members: [Int]) -> Bool {
  not can_all_hold(members.map(i => judgments[i])) and members.all(omitted => {
    can_all_hold(members.filter(i => i != omitted).map(i => judgments[i]))
  })
}

fn subsets(size: Int) -> List<List<Int>> {
  var all: List<List<Int>> = [[]]
  for item in 0..size { all.append(all.map(subset => subset + [item])) }
  all
}

type Corner = Int where 0 <= it <= 2
type Few = List<(Corner, Corner, Corner, Corner)> where it.size <= 6

test "it agrees with a search of every subset and every distance" (drawn: Few) {
  judgments = drawn.map(((a, b, c, d)) => Judgment { closer: (a, b), farther: (c, d) })
  real = subsets(judgments.size).filter(members => is_contradiction(judgments, members))
  for judgment, found in smallest(judgments) {
    best = real.filter(members => members.has(judgment)).map(members => members.size).min()
    expect found.size == (best else 0)
    expect found.is_empty() or (found[0] == judgment and real.has(found.sorted()))
  }
}
