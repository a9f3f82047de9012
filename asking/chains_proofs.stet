// Why the paths between nodes are exactly the chains between their pairs.

part of chains

spec fn are_distinct(nodes: Map<Pair, Int>) -> Bool {
  every p, a in nodes {
    a < nodes.size and every q, b in nodes { a != b or p == q }
  }
}

spec fn is_node_of(nodes: Map<Pair, Int>, pair: Pair, number: Int) -> Bool {
  any p, a in nodes { p == pair and a == number }
}

spec fn stands_for(
  nodes: Map<Pair, Int>,
  edge: Link,
  originals: [Int],
  judgment: Judgment,
) -> Bool {
  is_link(originals, judgment)
    and is_node_of(nodes, named(originals, judgment.closer), edge.0)
    and is_node_of(nodes, named(originals, judgment.farther), edge.1)
}

spec fn has_each_link(
  nodes: Map<Pair, Int>,
  edges: [Link],
  originals: [Int],
  judgments: [Judgment],
) -> Bool {
  every judgment in judgments {
    if is_link(originals, judgment) {
      any edge in edges { stands_for(nodes, edge, originals, judgment) }
    }
  }
}

spec fn has_only_links(
  nodes: Map<Pair, Int>,
  edges: [Link],
  originals: [Int],
  judgments: [Judgment],
) -> Bool {
  every edge in edges {
    any judgment in judgments { stands_for(nodes, edge, originals, judgment) }
  }
}

spec fn Chains.is_of(self, originals: [Int], judgments: [Judgment]) -> Bool {
  are_distinct(@nodes)
    and has_each_link(@nodes, @order.edges, originals, judgments)
    and has_only_links(@nodes, @order.edges, originals, judgments)
}

proof fn settles_the_same(built: Chains, originals: [Int], judgments: [Judgment], asked: Question) {
  require built.is_of(originals, judgments), asked.first != asked.second

  claim built.settles(asked) == is_settled(originals, judgments, asked)

  (p, q) = (sorted(asked.anchor, asked.first), sorted(asked.anchor, asked.second))
  if built.nodes.get(p) is some(a) and built.nodes.get(q) is some(b) {
    paths_are_chains(built, originals, judgments, p, a, q, b)
    paths_are_chains(built, originals, judgments, q, b, p, a)
  } else {
    prove every limit: Limit {
      not has_chain_within(originals, judgments, p, q, limit.steps)
    } by {
      ends_have_nodes(built, originals, judgments, p, q, limit.steps)
    }

    prove every limit: Limit {
      not has_chain_within(originals, judgments, q, p, limit.steps)
    } by {
      ends_have_nodes(built, originals, judgments, q, p, limit.steps)
    }
  }
}

proof fn paths_are_chains(
  built: Chains,
  originals: [Int],
  judgments: [Judgment],
  p: Pair,
  a: Int,
  q: Pair,
  b: Int,
) {
  require built.is_of(originals, judgments),
    is_node_of(built.nodes, p, a),
    is_node_of(built.nodes, q, b)

  claim has_path(built.order.edges, a, b) == has_chain(originals, judgments, p, q)

  prove every limit: Limit {
    has_path_within(built.order.edges, a, b, limit.steps)
      == has_chain_within(originals, judgments, p, q, limit.steps)
  } by {
    paths_are_chains_within(built, originals, judgments, q, b, limit.steps)
  }
}

proof fn paths_are_chains_within(
  built: Chains,
  originals: [Int],
  judgments: [Judgment],
  q: Pair,
  b: Int,
  steps: Int,
) {
  require built.is_of(originals, judgments), is_node_of(built.nodes, q, b)
  decreases steps

  claim every p, a in built.nodes {
    has_path_within(built.order.edges, a, b, steps)
      == has_chain_within(originals, judgments, p, q, steps)
  }

  if steps > 0 {
    paths_are_chains_within(built, originals, judgments, q, b, steps - 1)
  }
}

proof fn ends_have_nodes(
  built: Chains,
  originals: [Int],
  judgments: [Judgment],
  p: Pair,
  q: Pair,
  steps: Int,
) {
  require built.is_of(originals, judgments)
  decreases steps

  claim if p != q and has_chain_within(originals, judgments, p, q, steps) {
    has_node(built.nodes, p) and has_node(built.nodes, q)
  }

  if steps > 0 {
    prove every judgment in judgments {
      if is_link(originals, judgment)
          and has_chain_within(
            originals,
            judgments,
            named(originals, judgment.farther),
            q,
            steps - 1,
          ) {
        has_node(built.nodes, q)
      }
    } by {
      ends_have_nodes(built, originals, judgments, named(originals, judgment.farther), q, steps - 1)
    }
  }
}

spec fn has_node(nodes: Map<Pair, Int>, pair: Pair) -> Bool {
  any p, _ in nodes { p == pair }
}
