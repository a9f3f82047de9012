// Finds the triples of records that are all unlike each other, without trying every triple. That
// matters when thousands of records differ only by rounding noise. They can't just be merged, since
// two records that are both like a third may be unlike each other.

import bitset { BitSet }

import ../training/noise { counts_as_equal }

// Records are in the same group if they're unlike the same records.
pub type Triples {
  group_of: Map<Int, Size>,
  // For each group, the records that it's unlike.
  unlike: List<BitSet>,
  // For each group, the records that are in some triple with each of its members.
  partners: List<BitSet>,
}

// Only the records at `among` are considered.
pub fn Triples.of(records: [List<F64>], among: [Size]) -> Triples {
  (group_of, unlike) = grouped(records, among)
  partners = unlike.map(
    own => BitSet.of(own.list().filter(other => own.has_any(unlike[group(group_of, other)])))
  )
  Triples { group_of, unlike, partners }
}

// The records that are in some triple with this one.
pub fn Triples.partners_of(self, a: Int) -> List<Size> { @partners[group(@group_of, a)].list() }

// The records that are unlike both of these.
pub fn Triples.completing(self, a: Int, b: Int) -> List<Size> {
  var both = copy @unlike[group(@group_of, a)]
  both.retain_all(@unlike[group(@group_of, b)])
  both.list()
}

fn group(group_of: Map<Int, Size>, record: Int) -> Size {
  group_of.get(record) else panic("each record that's considered has a group")
}

fn grouped(records: [List<F64>], among: [Size]) -> (Map<Int, Size>, List<BitSet>) {
  var by_value = Map<(Int, u64), BitSet>(), numbers = Map<List<u64>, Size>()
  var group_of = Map<Int, Size>(), groups = List<BitSet>()
  for record in among {
    unlike = unlike_record(records, among, record, edit by_value)
    if numbers.get(unlike.key()) is some(number) {
      group_of[record] = number
    } else {
      group_of[record] = groups.size
      numbers[copy unlike.key()] = groups.size
      groups.push(unlike)
    }
  }

  (group_of, groups)
}

// Only a few hundred floats are within rounding noise of any one, so records that are alike share
// most of their values. `by_value` keeps the answer for each feature's value.
fn unlike_record(
  records: [List<F64>],
  among: [Size],
  record: Size,
  edit by_value: Map<(Int, u64), BitSet>,
) -> BitSet {
  var unlike = BitSet.new()
  for feature, x in records[record] {
    unlike.add_all(
      by_value.get_or_insert_by(
        (feature, x.bits()),
        () => BitSet.of(among.filter(other => not counts_as_equal(x, records[other][feature]))),
      )
    )
  }

  unlike
}
