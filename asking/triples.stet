// Finds the triples of records that are all unlike each other, without trying every triple. That
// matters when thousands of records differ only by rounding noise. They can't just be merged, since
// two records that are both like a third may be unlike each other.

import bitset { BitSet }

import ../training/noise { are_unlike_at, counts_as_equal, differ_within }

// Records are in the same group if they're unlike the same records.
pub type Triples {
  group_of: Map<Int, Size>,
  // For each group, the records that it's unlike.
  unlike: List<BitSet>,
  // For each group, the records that are in some triple with each of its members.
  partners: List<BitSet>,
}

// Only the records at `among` are considered.
pub fn Triples.of(records: [List<F64>], among: [Size]) -> Triples {
  claim result.is_of(records, among)

  (group_of, unlike) = grouped(records, among)
  partners = unlike.map(own => overlapping(own, group_of, unlike))
  Triples { group_of, unlike, partners }
}

// The members of a set that are unlike another of its members.
fn overlapping(set: BitSet, group_of: Map<Int, Size>, unlike: [BitSet]) -> BitSet {
  claim every b: Int {
    if result.has(b) { set.has(b) }
  }

  claim every b: Size {
    every c: Size {
      if set.has(b) and set.has(c) and is_in_set(group_of, unlike, b, c) { result.has(b) }
    }
  }

  members = set.list()
  var kept = BitSet.new()
  for at, member in members {
    invariant every b in members[..at] {
      every c: Size {
        if set.has(c) and is_in_set(group_of, unlike, b, c) { kept.has(b) }
      }
    }

    if set.has_any(unlike[group(group_of, member)]) { kept.add(member) }
  }

  kept
}

pub spec fn Triples.is_of(self, records: [List<F64>], among: [Size]) -> Bool {
  every a in among {
    (every b: Size {
      @has_unlike(a, b) == (among.has(b) and are_unlike_at(records, a, b))
    })
      and (every b: Size {
        if @has_partner(a, b) { @has_unlike(a, b) }
      })
      and every b in among {
        every c in among {
          if @has_unlike(a, b) and @has_unlike(a, c) and @has_unlike(b, c) { @has_partner(a, b) }
        }
      }
  }
}

pub spec fn Triples.has_unlike(self, a: Int, b: Int) -> Bool { is_in_set(@group_of, @unlike, a, b) }

pub spec fn Triples.has_partner(self, a: Int, b: Int) -> Bool {
  is_in_set(@group_of, @partners, a, b)
}

// Whether `b` is in the set for `a`'s group.
spec fn is_in_set(group_of: Map<Int, Size>, sets: [BitSet], a: Int, b: Int) -> Bool {
  group_of.get(a) is some(number) and number < sets.size and sets[number].has(b)
}

// The records that are in some triple with this one.
pub fn Triples.partners_of(self, a: Int) -> List<Size> {
  claim every b: Size { result.has(b) == @has_partner(a, b) }

  @partners[group(@group_of, a)].list()
}

// The records that are unlike both of these.
pub fn Triples.completing(self, a: Int, b: Int) -> List<Size> {
  claim every c: Size { result.has(c) == (@has_unlike(a, c) and @has_unlike(b, c)) }

  var both = copy @unlike[group(@group_of, a)]
  both.retain_all(@unlike[group(@group_of, b)])
  both.list()
}

fn group(group_of: Map<Int, Size>, record: Int) -> Size {
  group_of.get(record) else panic("each record that's considered has a group")
}

fn grouped(records: [List<F64>], among: [Size]) -> (Map<Int, Size>, List<BitSet>) {
  claim every a in among {
    result.0.get(a) is some(number)
      and number < result.1.size
      and is_unlike_set(records, among, a, result.1[number])
  }

  var by_value = Map<(Int, u64), BitSet>(), numbers = Map<List<u64>, Size>()
  var group_of = Map<Int, Size>(), groups = List<BitSet>()
  for record in among {
    unlike = unlike_record(records, among, record, edit by_value)

    // Sets with the same key are equal, but the prover doesn't know that.
    if numbers.get(unlike.key()) is some(number)
        and groups[number].has_all(unlike)
        and unlike.has_all(groups[number]) {
      group_of[record] = number
    } else {
      group_of[record] = groups.size
      numbers[copy unlike.key()] = groups.size
      groups.push(unlike)
    }
  }

  (group_of, groups)
}

// Only a few hundred floats are within rounding noise of any one, so records that are alike share
// most of their values. `by_value` keeps the answer for each feature's value.
fn unlike_record(
  records: [List<F64>],
  among: [Size],
  record: Size,
  edit by_value: Map<(Int, u64), BitSet>,
) -> BitSet {
  proved require is_cache(records, among, by_value)

  claim is_cache(records, among, by_value) and is_unlike_set(records, among, record, result)

  var unlike = BitSet.new()
  for feature, x in records[record] {
    invariant is_cache(records, among, by_value)
    invariant every b: Size {
      unlike.has(b)
        == (among.has(b)
          and b < records.size
          and differ_within(records[record], records[b], feature))
    }

    key: (Int, u64) = (feature, x.bits())
    found = by_value.get_or_insert_by(key, () => unlike_value(records, among, feature, x))
    prove is_value_set(records, among, feature, x, found)
    unlike.add_all(found)
  }

  unlike
}

fn unlike_value(records: [List<F64>], among: [Size], feature: Size, x: F64) -> BitSet {
  claim is_value_set(records, among, feature, x, result)

  var unlike = BitSet.new()
  for at, other in among {
    invariant is_value_set(records, among[..at], feature, x, unlike)

    if not counts_as_equal(x, records[other][feature]) { unlike.add(other) }
  }

  unlike
}

spec fn is_unlike_set(records: [List<F64>], among: [Size], a: Int, set: BitSet) -> Bool {
  every b: Size {
    set.has(b) == (among.has(b) and are_unlike_at(records, a, b))
  }
}

spec fn is_value_set(
  records: [List<F64>],
  among: [Size],
  feature: Int,
  x: F64,
  set: BitSet,
) -> Bool {
  every b: Size {
    set.has(b)
      == (among.has(b) and records.get(b)?.get(feature) is some(y) and not counts_as_equal(x, y))
  }
}

spec fn is_cache(records: [List<F64>], among: [Size], by_value: Map<(Int, u64), BitSet>) -> Bool {
  every key, set in by_value {
    is_value_set(records, among, key.0, F64.from_bits(key.1), set)
  }
}
