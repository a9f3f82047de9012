// Answers many queries at once about whether one node of a graph leads to another. A search for
// each would be too slow, and a table of all the answers too large. So one pass over the edges
// finds what leads to each of 64 nodes, with a bit for each.

part reach_proofs

import graph

// The node that an edge or a query goes from, and the one that it goes to.
pub type Link = (Int, Int)

// Whether there's a path of zero or more edges.
pub spec fn has_path(edges: [Link], from: Int, to: Int) -> Bool {
  opaque

  any limit: Limit { has_path_within(edges, from, to, limit.steps) }
}

pub spec data Limit { steps: Int }

pub spec fn has_path_within(edges: [Link], from: Int, to: Int, steps: Int) -> Bool {
  decreases steps

  if from == to { return true }
  steps > 0 and any edge in edges {
    edge.0 == from and has_path_within(edges, edge.1, to, steps - 1)
  }
}

// The edges may repeat. Their order only affects the speed.
pub type Reach { node_count: Size, pub readonly edges: List<Link> }

pub fn Reach.of(node_count: Size, edges: [Link]) -> Reach {
  claim every edge in edges { result.edges.has(edge) }
  claim every edge in result.edges { edges.has(edge) }

  Reach { node_count, edges: in_sweep_order(node_count, edges) }
}

// For each query, whether there's a path of zero or more edges.
pub fn Reach.leads(self, queries: [Link]) -> List<Bool> {
  claim result.size == queries.size
  claim every i, query in queries { result[i] == has_path(@edges, query.0, query.1) }

  (targets, askers) = by_target(queries)
  var answers = List.filled(queries.size, false), done = 0
  while done < targets.size {
    chunk = targets[done..].first_items(64)
    bits = @gather(chunk)
    for bit in 0..chunk.size {
      for at, i in askers[done + bit] {
        invariant every k in 0..done + bit { are_answered(@edges, queries, askers[k], answers) }
        invariant are_answered(@edges, queries, askers[done + bit][..at], answers)

        answers[i] = (bits[queries[i].0] >> bit) & 1 == 1
      }
    }

    done += chunk.size
  }

  answers
}

// Returns the nodes that the queries go to, and for each, the positions of those queries.
fn by_target(queries: [Link]) -> (List<Int>, List<List<Int>>) {
  claim result.0.size == result.1.size
  claim every i in 0..queries.size {
    any askers in result.1 { askers.has(i) }
  }

  claim every k, askers in result.1 {
    every i in askers { 0 <= i < queries.size and queries[i].1 == result.0[k] }
  }

  positions = List.filled_by(queries.size, i => Int(i))
  groups = positions.group_by(i => queries[i].1)
  (groups.keys(), groups.values())
}

// For each node, a bit for each of the targets that it leads to.
fn Reach.gather(self, targets: [Int]) -> List<u64> {
  require targets.size <= 64

  claim are_found(@edges, targets, result)
  claim every node, word in result {
    every bit, target in targets {
      if has_path(@edges, node, target) { has_bit(word, bit) }
    }
  }

  var bits = List.filled(@node_count, u64(0))
  for bit, target in targets {
    proof path_to_itself(@edges, target)
    bits[target] |= u64(1) << bit
  }

  while @sweep(edit bits) {
    invariant are_found(@edges, targets, bits)
    invariant every k, target in targets { 0 <= target < bits.size and has_bit(bits[target], k) }
  }

  prove every node, word in bits {
    every bit, target in targets {
      if has_path(@edges, node, target) { has_bit(word, bit) }
    }
  } by {
    closed_has_all(@edges, bits, node, target, bit)
  }

  bits
}

// Passes bits back along each edge in turn, and returns whether any node gained one.
fn Reach.sweep(self, edit bits: [u64]) -> Bool {
  claim result or is_closed(@edges, bits)
  claim has_kept(old bits, bits)
  claim every targets: List<Int> {
    if are_found(@edges, targets, old bits) { are_found(@edges, targets, bits) }
  }

  var has_gained = false
  for at, (from, to) in @edges {
    merged = bits[from] | bits[to]
    proof path_by_edge(@edges, at)
    has_gained |= merged != bits[from]
    bits[from] = merged
  }

  has_gained
}

// Orders the edges so that one sweep is enough. A component comes after those that it leads to. Its
// root gathers its bits, back along the depth-first search, and then spreads them to the others.
fn in_sweep_order(node_count: Size, edges: [Link]) -> List<Link> {
  claim every edge in edges { result.has(edge) }
  claim every edge in result { edges.has(edge) }

  forward = graph.Graph.from_edges(node_count, edges) else panic("over 2^30 nodes or edges")
  components = forward.strongly_connected_components()
  labels = components.labels
  roots = List.filled_by(node_count, node => Int(components.root_of(node)))
  var is_marked = List.filled(node_count, false)

  // allow(slow-guard): the roots are checked only once.
  outward = forward.reversed().mark_reached(edit is_marked, roots, (a, b) => labels[a] == labels[b])

  gathers_at = positions_in(components.order)
  spreads_at = positions_in(outward)
  gathering = edges.sorted_by(edge => gathers_at[edge.0])
  spreading =
    edges.filter(edge => labels[edge.0] == labels[edge.1]).sorted_by(edge => spreads_at[edge.1])
  (gathering + spreading).sorted_by(edge => labels[edge.0])
}

// Where each node is in a list of them all.
fn positions_in(nodes: [u32]) -> List<Int> {
  var positions = List.filled(nodes.size, 0)
  for position, node in nodes { positions[node] = position }
  positions
}
