// Why the sweeps give a node a target's bit exactly if it has a path to that target.

part of reach

// Whether the queries at these positions have the right answers.
spec fn are_answered(edges: [Link], queries: [Link], positions: [Int], answers: [Bool]) -> Bool {
  every i in positions {
    0 <= i < queries.size
      and i < answers.size
      and answers[i] == has_path(edges, queries[i].0, queries[i].1)
  }
}

// Whether each bit that's set stands for a real path.
spec fn are_found(edges: [Link], targets: [Int], bits: [u64]) -> Bool {
  every node, word in bits {
    every bit, target in targets {
      if has_bit(word, bit) { has_path(edges, node, target) }
    }
  }
}

// Whether no edge has a bit left to pass back.
spec fn is_closed(edges: [Link], bits: [u64]) -> Bool {
  every edge in edges {
    0 <= edge.0 < bits.size and 0 <= edge.1 < bits.size and every bit in 0..64 {
      if has_bit(bits[edge.1], bit) { has_bit(bits[edge.0], bit) }
    }
  }
}

spec fn has_kept(before: [u64], after: [u64]) -> Bool {
  before.size == after.size and every node, word in before {
    every bit in 0..64 {
      if has_bit(word, bit) { has_bit(after[node], bit) }
    }
  }
}

pub proof fn path_within(edges: [Link], from: Int, to: Int, limit: Limit) {
  claim if has_path_within(edges, from, to, limit.steps) { has_path(edges, from, to) }
}

proof fn path_to_itself(edges: [Link], node: Int) { claim has_path(edges, node, node) }

proof fn path_by_edge(edges: [Link], at: Int) {
  require 0 <= at < edges.size

  claim every to: Int {
    if has_path(edges, edges[at].1, to) { has_path(edges, edges[at].0, to) }
  }

  prove every to: Int {
    every limit: Limit {
      if has_path_within(edges, edges[at].1, to, limit.steps) { has_path(edges, edges[at].0, to) }
    }
  } by {
    path_within(edges, edges[at].0, to, Limit { steps: max(limit.steps, 0) + 1 })
  }
}

proof fn closed_has_all(edges: [Link], bits: [u64], from: Int, to: Int, bit: Int) {
  require is_closed(edges, bits), 0 <= from < bits.size, 0 <= to < bits.size, has_bit(bits[to], bit)

  claim if has_path(edges, from, to) { has_bit(bits[from], bit) }

  prove every limit: Limit {
    if has_path_within(edges, from, to, limit.steps) { has_bit(bits[from], bit) }
  } by {
    closed_has_all_within(edges, bits, to, bit, limit.steps)
  }
}

proof fn closed_has_all_within(edges: [Link], bits: [u64], to: Int, bit: Int, steps: Int) {
  require is_closed(edges, bits), 0 <= to < bits.size, has_bit(bits[to], bit)
  decreases steps

  claim every from, word in bits {
    if has_path_within(edges, from, to, steps) { has_bit(word, bit) }
  }

  if steps > 0 { closed_has_all_within(edges, bits, to, bit, steps - 1) }
}
