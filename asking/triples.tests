// Neighboring rungs count as equal, and all others don't.
type Rung = Int where 0 <= it < 5
type Rungs = List<(Rung, Rung)> where it.size <= 10

test "it finds the triples that trying them all does" (rungs: Rungs) {
  records: List<List<F64>> = rungs.map(((x, y)) => [x, y].map(rung => 1.0 + 7e-15 * F64(rung)))
  all = List.filled_by(records.size, i => Size(i))
  triples = Triples.of(records, all)
  for a in all {
    var partners = List<Size>()
    for b in all {
      thirds = all.filter(c => are_apart(rungs[a], rungs[c]) and are_apart(rungs[b], rungs[c]))
      expect triples.completing(a, b) == thirds
      expect noise.are_unlike(records[a], records[b]) == are_apart(rungs[a], rungs[b])
      if are_apart(rungs[a], rungs[b]) and not thirds.is_empty() { partners.push(b) }
    }

    expect triples.partners_of(a) == partners
  }
}

fn are_apart(a: (Rung, Rung), b: (Rung, Rung)) -> Bool {
  (a.0 - b.0).abs() > 1 or (a.1 - b.1).abs() > 1
}
