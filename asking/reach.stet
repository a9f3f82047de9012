// Answers many queries at once about whether one node of a graph leads to another. A search for
// each would be too slow, and a table of all the answers too large. So one pass over the edges
// finds what leads to each of 64 nodes, with a bit for each.

import graph

// The node that an edge or a query goes from, and the one that it goes to.
pub type Link = (Int, Int)

// The edges may repeat. Their order only affects the speed.
pub type Reach { node_count: Size, edges: List<Link> }

pub fn Reach.of(node_count: Size, edges: [Link]) -> Reach {
  Reach { node_count, edges: in_sweep_order(node_count, edges) }
}

// For each query, whether there's a path of zero or more edges.
pub fn Reach.leads(self, queries: [Link]) -> List<Bool> {
  asking_about = List.filled_by(queries.size, i => Int(i)).group_by(i => queries[i].1)
  targets = asking_about.keys()
  var answers = List.filled(queries.size, false)
  for chunk in targets.chunks(64) {
    bits = @gather(chunk)
    for bit, target in chunk {
      for i in asking_about.get(target) else panic("each target is a key") {
        answers[i] = (bits[queries[i].0] >> bit) & 1 == 1
      }
    }
  }

  answers
}

// For each node, a bit for each of the targets that it leads to.
fn Reach.gather(self, targets: [Int]) -> List<u64> {
  require targets.size <= 64

  var bits = List.filled(@node_count, u64(0))
  for bit, target in targets { bits[target] |= u64(1) << bit }
  while @sweep(edit bits) {}
  bits
}

// Passes bits back along each edge in turn, and returns whether any node gained one.
fn Reach.sweep(self, edit bits: [u64]) -> Bool {
  var gained = u64(0)
  for (from, to) in @edges {
    gained |= bits[to] & ~bits[from]
    bits[from] |= bits[to]
  }

  gained != 0
}

// Orders the edges so that one sweep is enough. A component comes after those that it leads to. Its
// root gathers its bits, back along the depth-first search, and then spreads them to the others.
fn in_sweep_order(node_count: Size, edges: [Link]) -> List<Link> {
  forward = graph.Graph.from_edges(node_count, edges) else panic("over 2^30 nodes or edges")
  components = forward.strongly_connected_components()
  labels = components.labels
  roots = List.filled_by(node_count, node => Int(components.root_of(node)))
  var is_marked = List.filled(node_count, false)

  // allow(slow-guard): the roots are checked only once.
  outward = forward.reversed().mark_reached(edit is_marked, roots, (a, b) => labels[a] == labels[b])

  gathers_at = positions_in(components.order)
  spreads_at = positions_in(outward)
  gathering = edges.sorted_by(edge => gathers_at[edge.0])
  spreading =
    edges.filter(edge => labels[edge.0] == labels[edge.1]).sorted_by(edge => spreads_at[edge.1])
  (gathering + spreading).sorted_by(edge => labels[edge.0])
}

// Where each node is in a list of them all.
fn positions_in(nodes: [u32]) -> List<Int> {
  var positions = List.filled(nodes.size, 0)
  for position, node in nodes { positions[node] = position }
  positions
}
