// Finds the questions that no chain of judgments settles. Each judgment is an edge from its closer
// pair to its farther one, so a chain is a path.

import ../core/judging { Judgment, Pair }
import ./question { Question }
import ./reach { Link, Reach }

// Each pair that's in some chain has a node.
pub type Chains { nodes: Map<Pair, Int>, order: Reach }

// `originals` has the position of each record's first copy.
pub fn Chains.of(originals: [Int], judgments: [Judgment]) -> Chains {
  var nodes = Map<Pair, Int>(), edges = List<Link>()
  for judgment in judgments {
    closer = sorted(originals[judgment.closer.0], originals[judgment.closer.1])
    farther = sorted(originals[judgment.farther.0], originals[judgment.farther.1])
    if farther.0 == farther.1 { continue }

    from = node(edit nodes, closer)
    to = node(edit nodes, farther)
    edges.push((from, to))
  }

  Chains { order: Reach.of(nodes.size, edges), nodes }
}

// The questions have to name first copies. Their order isn't kept.
pub fn Chains.unsettled(self, questions: [Question]) -> List<Question> {
  var unsettled = List<Question>(), doubtful = List<Question>(), queries = List<Link>()
  for asked in questions {
    if @nodes.get(sorted(asked.anchor, asked.first)) is some(a)
        and @nodes.get(sorted(asked.anchor, asked.second)) is some(b) {
      doubtful.push(asked)
      queries.push((a, b))
      queries.push((b, a))
    } else {
      unsettled.push(asked)
    }
  }

  leads = @order.leads(queries)
  for i, asked in doubtful {
    if not leads[2 * i] and not leads[2 * i + 1] { unsettled.push(asked) }
  }

  unsettled
}

fn sorted(a: Int, b: Int) -> Pair { (min(a, b), max(a, b)) }

fn node(edit nodes: Map<Pair, Int>, pair: Pair) -> Int {
  next = nodes.size
  nodes.get_or_insert(pair, next)
}
