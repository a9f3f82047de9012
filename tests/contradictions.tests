// Checks what `learn` calls contradictory against slow models, which use no graph library and none
// of the package's code.

import similar { Judgment, Options, Report }

import ../bench/draw
import ./tangled { Steps, name }

// Looks for distances that satisfy all of these, by pushing each farther pair past its closer one.
// If there are any, as many rounds as there are judgments will find them.
fn can_all_hold(judgments: [Judgment]) -> Bool {
  var lengths = [0; 49]
  for _ in judgments {
    for judgment in judgments {
      (closer, farther) = (name(judgment.closer), name(judgment.farther))
      if farther != 0 {
        lengths[farther] = max(lengths[farther], lengths[closer] + 1)
      }
    }
  }

  judgments.all(judgment => lengths[name(judgment.closer)] < lengths[name(judgment.farther)])
}

// The size of the smallest contradiction that includes a judgment, or 0 if there's none.
fn smallest_size(judgments: [Judgment], judgment: Judgment) -> Int {
  if name(judgment.farther) == 0 { return 1 }

  // These are the pairs that `size` judgments can put beyond this one's closer pair.
  var beyond = Set.of([name(judgment.farther)])
  for size in 1..=judgments.size {
    if beyond.has(name(judgment.closer)) { return size }
    next = judgments.filter(each => beyond.has(name(each.closer))).map(each => name(each.farther))
    beyond.extend(next.filter(pair => pair != 0))
  }

  0
}

fn contradictory(report: Report) -> List<Int> {
  report.unreconciled
    .filter(finding => finding.reason == :contradictory)
    .map(finding => Int(finding.judgment))
    .sorted()
}

test "a judgment is called contradictory just when it's part of a real contradiction" (
  steps: Steps,
) {
  judgments = tangled.judgments(steps)
  report = similar.learn(tangled.records(), judgments, Options { max_steps: 1 })
  blamed = contradictory(report)
  var innocent = List<Judgment>()
  for i, judgment in judgments {
    cycle = report.contradiction_with(i) else List<Int>()
    expect cycle.size == smallest_size(judgments, judgment)
    expect blamed.has(i) == not cycle.is_empty()
    if cycle.is_empty() {
      innocent.push(judgment)
      continue
    }

    members = cycle.map(at => judgments[at])
    expect cycle[0] == i and not can_all_hold(members)
    for at, member in members {
      expect can_all_hold(members[..at] + members[at + 1..])
      expect members.size == 1
        or name(member.farther) == name(members[(at + 1) % members.size].closer)
    }
  }

  expect can_all_hold(innocent)
}

// Says that record 0 is more like each of `size` records than it's like the next, all the way
// round.
fn ring(size: Size) -> List<Judgment> {
  List.filled_by(size, i => Judgment.triplet(0, 1 + i, 1 + (i + 1) % size))
}

test "a ring of any length is a contradiction, until one judgment is taken out" {
  size = each(2, 3, 4, 5, 6, 7, 30, 3000)
  records = draw.uniform_records(size + 1, 2, 0)
  report = similar.learn(records, ring(size), Options { max_steps: 1 })
  everyone = List.filled_by(size, i => Int(i))
  expect contradictory(report) == everyone
  expect report.contradiction_with(1) is some(cycle) and cycle == everyone[1..] + [0]
  expect contradictory(similar.learn(records, ring(size)[1..], Options { max_steps: 1 })).is_empty()
}

test "a shortcut across a ring makes a smaller contradiction" {
  report = similar.learn(draw.uniform_records(9, 2, 0), ring(8) + [Judgment.triplet(0, 5, 1)])
  expect report.contradiction_with(0) is some(short) and short == [0, 1, 2, 3, 8]
  expect report.contradiction_with(4) is some(long) and long == [4, 5, 6, 7, 0, 1, 2, 3]
}

test "records that differ at all aren't taken for copies" {
  // As copies, records 1 and 2 would make both judgments impossible.
  near = each([1.0 + F64.epsilon(), 0.0], [-1.0, 0.0], [1.0, 1e-300], [0.0, 1.0])
  judgments = [Judgment.triplet(0, 1, 2), Judgment.triplet(1, 1, 2)]
  expect contradictory(similar.learn([[5.0, 5.0], [1.0, 0.0], near], judgments)).is_empty()
}
