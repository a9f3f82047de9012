// Finds the judgments that no distance could satisfy together.
//
// Each judgment is an edge from its closer pair to its farther one. A cycle would make a pair
// closer than itself, and an edge into the zero pair would need a negative distance. Nothing else
// is impossible: without those, the pairs can be sorted and given distances between 1 and 2.

import graph

import ./pairs { Comparison, Numbering, zero_pair }

pub type Contradictions {
  comparisons: List<Comparison>,
  order: graph.Graph,
  component_of_pair: List<u32>,
  // The first judgment to make each comparison that's on a cycle.
  judgment_of: Map<Comparison, Int>,
}

pub fn Contradictions.find(take numbering: Numbering) -> Contradictions {
  Numbering { pair_count, comparisons } = take numbering

  // An edge into the zero pair is wrong by itself, and would put innocent ones on a cycle.
  edges: List<(Int, Int)> = comparisons
    .filter(each => each.farther != zero_pair)
    .map(each => (Int(each.closer), Int(each.farther)))
  order = graph.Graph.from_edges(pair_count, edges) else panic("over 2^30 pairs or judgments")
  component_of_pair = order.strongly_connected_components().labels

  var judgment_of = Map<Comparison, Int>()
  for judgment, comparison in reverse comparisons {
    if component_of_pair[comparison.closer] == component_of_pair[comparison.farther] {
      judgment_of[comparison] = judgment
    }
  }

  Contradictions { comparisons, order, component_of_pair, judgment_of }
}

// Whether a judgment is part of some contradiction.
pub fn Contradictions.has(self, judgment: Size) -> Bool {
  Comparison { closer, farther } = @comparisons[judgment]
  farther == zero_pair or @component_of_pair[closer] == @component_of_pair[farther]
}

// Returns a smallest contradiction that a judgment is part of. It begins with that judgment, and
// each one's farther pair is the next one's closer pair.
pub fn Contradictions.smallest_with(self, judgment: Size) -> List<Int>? {
  if not @has(judgment) { return none }

  var cycle: List<Int> = [judgment]
  Comparison { closer, farther } = @comparisons[judgment]
  if farther == zero_pair or farther == closer { return cycle }

  path =
    @order.shortest_path(farther, pair => pair == closer) else panic("a component is connected")
  for step in 1..path.size {
    comparison = Comparison { closer: path[step - 1], farther: path[step] }
    cycle.push(@judgment_of.get(comparison) else panic("each edge of a cycle is a judgment"))
  }

  cycle
}
