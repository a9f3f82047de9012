import random

const node_count = 150

// A few edges give short paths, and more give cycles inside cycles.
fn random_edges(seed: Int, count: Size) -> List<Link> {
  var rng = random.new(seed)
  List.filled_by(count, _ => (rng.below(node_count), rng.below(node_count)))
}

test "it agrees with a search from each node" {
  edges = random_edges(each(0..4), each(0, 100, 200, 400))
  searched = graph.Graph.from_edges(node_count, edges) else panic("the nodes exist")
  queries = List.filled_by(node_count * node_count, i => (i / node_count, i % node_count))
  expected = List.filled_by(node_count, from => searched.reached([from])).flat_map(row => row)
  expect Reach.of(node_count, edges).leads(queries) == expected
}

test "one sweep is enough" (seed: Int, count: u8) {
  reach = Reach.of(node_count, random_edges(seed, 2 * Int(count)))
  var bits = List.filled_by(node_count, node => if node < 64 { u64(1) << node } else { u64(0) })
  _ = reach.sweep(edit bits)
  expect not reach.sweep(edit bits)
}
