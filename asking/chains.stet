// Finds the questions that no chain of judgments settles. Each judgment is an edge from its closer
// pair to its farther one, so a chain is a path.

part chains_proofs

import ../core/judging { Judgment, Pair }
import ./question { Question }
import ./reach { Limit, Link, Reach, has_path, has_path_within }

// Whether a chain leads from either of a question's pairs to the other. `originals` has the
// position of each record's first copy, and the question has to name first copies.
pub spec fn is_settled(originals: [Int], judgments: [Judgment], asked: Question) -> Bool {
  opaque

  (p, q) = (sorted(asked.anchor, asked.first), sorted(asked.anchor, asked.second))
  has_chain(originals, judgments, p, q) or has_chain(originals, judgments, q, p)
}

spec fn has_chain(originals: [Int], judgments: [Judgment], from: Pair, to: Pair) -> Bool {
  any limit: Limit {
    has_chain_within(originals, judgments, from, to, limit.steps)
  }
}

spec fn has_chain_within(
  originals: [Int],
  judgments: [Judgment],
  from: Pair,
  to: Pair,
  steps: Int,
) -> Bool {
  decreases steps

  if from == to { return true }
  steps > 0 and any judgment in judgments {
    is_link(originals, judgment)
      and named(originals, judgment.closer) == from
      and has_chain_within(originals, judgments, named(originals, judgment.farther), to, steps - 1)
  }
}

spec fn is_link(originals: [Int], judgment: Judgment) -> Bool {
  named(originals, judgment.farther).0 != named(originals, judgment.farther).1
}

spec fn named(originals: [Int], pair: Pair) -> Pair {
  (a, b) = (originals.get(pair.0) else pair.0, originals.get(pair.1) else pair.1)
  (min(a, b), max(a, b))
}

// Each pair that's in some chain has a node.
pub type Chains { nodes: Map<Pair, Int>, order: Reach }

// `originals` has the position of each record's first copy.
pub fn Chains.of(originals: [Int], judgments: [Judgment]) -> Chains {
  claim every asked: Question {
    if asked.first != asked.second {
      result.settles(asked) == is_settled(originals, judgments, asked)
    }
  } by {
    settles_the_same(result, originals, judgments, asked)
  }

  var nodes = Map<Pair, Int>(), edges = List<Link>()
  for at, judgment in judgments {
    invariant are_distinct(nodes)
    invariant has_each_link(nodes, edges, originals, judgments[..at])
    invariant has_only_links(nodes, edges, originals, judgments)

    closer = sorted(originals[judgment.closer.0], originals[judgment.closer.1])
    farther = sorted(originals[judgment.farther.0], originals[judgment.farther.1])
    if farther.0 == farther.1 { continue }

    from = node(edit nodes, closer)
    to = node(edit nodes, farther)
    prove stands_for(nodes, (from, to), originals, judgment)
    edges.push((from, to))
  }

  Chains { order: Reach.of(nodes.size, edges), nodes }
}

pub spec fn Chains.settles(self, asked: Question) -> Bool {
  a = @nodes.get(sorted(asked.anchor, asked.first)) else return false
  b = @nodes.get(sorted(asked.anchor, asked.second)) else return false
  has_path(@order.edges, a, b) or has_path(@order.edges, b, a)
}

// The questions have to name first copies. Their order isn't kept.
pub fn Chains.unsettled(self, questions: [Question]) -> List<Question> {
  claim every asked in result { questions.has(asked) and not @settles(asked) }
  claim every asked in questions { @settles(asked) or result.has(asked) }

  var unsettled = List<Question>(), doubtful = List<Question>(), queries = List<Link>()
  for at, asked in questions {
    invariant queries.size == 2 * doubtful.size
    invariant every each in questions[..at] { unsettled.has(each) or doubtful.has(each) }
    invariant every i, each in doubtful {
      questions.has(each)
        and @settles(each)
          == (has_path(@order.edges, queries[2 * i].0, queries[2 * i].1)
            or has_path(@order.edges, queries[2 * i + 1].0, queries[2 * i + 1].1))
    }

    if @nodes.get(sorted(asked.anchor, asked.first)) is some(a)
        and @nodes.get(sorted(asked.anchor, asked.second)) is some(b) {
      doubtful.push(asked)
      queries.push((a, b))
      queries.push((b, a))
    } else {
      unsettled.push(asked)
    }
  }

  leads = @order.leads(queries)
  for i, asked in doubtful {
    invariant every each in questions {
      @settles(each) or unsettled.has(each) or any k in i..doubtful.size { doubtful[k] == each }
    }

    if not leads[2 * i] and not leads[2 * i + 1] { unsettled.push(asked) }
  }

  unsettled
}

fn sorted(a: Int, b: Int) -> Pair { (min(a, b), max(a, b)) }

fn node(edit nodes: Map<Pair, Int>, pair: Pair) -> Int {
  claim nodes.get(pair) == result
  claim every other, number in old nodes { nodes.get(other) == number }
  claim if are_distinct(old nodes) { are_distinct(nodes) }

  next = nodes.size
  nodes.get_or_insert(pair, next)
}
