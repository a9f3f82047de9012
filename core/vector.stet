// The arithmetic behind a distance.

import math

import ./problem { Problem }

// Whether these are `size` finite numbers.
pub fn is_valid(values: [F64], size: Int) -> Bool {
  values.size == size and values.all(x => x.is_finite())
}

pub fn check(values: [F64], size: Int) fails Problem {
  claim succeeds == is_valid(values, size)

  if values.size != size { fail :wrong_size(size, values.size) }
  if values.find_where(x => not x.is_finite()) is some(feature) { fail :not_finite(feature) }
}

// Returns a - b or b - a, and makes the same choice whichever way around they're passed. So all
// that's computed from it is symmetric to the last bit, however it rounds.
pub fn difference(a: [F64], b: [F64]) -> List<F64> {
  require a.size == b.size

  if comes_first(a, b) { subtract(a, b) } else { subtract(b, a) }
}

pub proof fn difference_is_symmetric(a: [F64], b: [F64]) {
  require a.size == b.size

  claim identical(difference(a, b), difference(b, a))
}

pub fn subtract(a: [F64], b: [F64]) -> List<F64> {
  require a.size == b.size

  List.filled_by(a.size, i => a[i] - b[i])
}

// Any total order would do. Comparing bits tells 0 from -0, which `<` doesn't.
fn comes_first(a: [F64], b: [F64]) -> Bool {
  require a.size == b.size

  for i, x in a {
    if x.bits() != b[i].bits() { return x.bits() < b[i].bits() }
  }

  true
}

// Adds the products in order, in a loop that the proofs about a distance can follow. Use it for all
// that `between` and `transform` compute. Training and ranking use `math.dot`, which is faster but
// adds in another order, so exchanging one for the other changes the last bits of the answers.
pub fn dot(a: [F64], b: [F64]) -> F64 {
  require a.size == b.size

  claim if a.all(x => x.is_finite()) and b.all(x => x == 0.0) { result == 0.0 }

  var sum = 0.0
  for i, x in a { sum += x * b[i] }
  sum
}

// Adds `scale` times `addend` to a row, in place.
pub fn add_scaled(edit row: [F64], scale: F64, addend: [F64]) {
  require row.size == addend.size

  for i, x in addend { row[i] += scale * x }
}

// What's left of some values, once their parts along orthonormal directions are taken out.
pub fn without(values: [F64], directions: [List<F64>]) -> List<F64> {
  var rest = copy values
  for direction in directions {
    overlap = math.dot(rest, direction)
    add_scaled(edit rest, -overlap, direction)
  }

  rest
}

// A power of two, so that scaling by it rounds nothing and keeps ties.
const rescale = F64(1).ldexp(600)

// The Euclidean length, even of values whose squares would overflow or vanish.
pub fn length(values: [F64]) -> F64 {
  claim not (result < 0.0)
  claim if values.all(x => x == 0.0) { result == 0.0 }

  direct = dot(values, values).sqrt()
  if 1e-140 <= direct <= 1e140 { return direct }

  scale = if direct < 1.0 { rescale } else { 1.0 / rescale }
  scaled = values.map(x => x * scale)
  dot(scaled, scaled).sqrt() / scale
}
