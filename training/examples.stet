// Turns judgments into the numbers that training reads, with each feature's unit taken out.

import ../core/judging { Judgment, has_same_records }
import ../core/problem { Problem }
import ../core/vector
import ./noise { is_only_noise, real_difference }

// The differences within a judgment's two pairs, without their rounding noise.
pub data Example { closer: List<F64>, farther: List<F64> }

pub type Examples {
  // The difference in each feature that counts as 1, or 0 if it never differs.
  units: List<F64>,
  // The units that are left to try, with the next one last.
  wider_units: List<List<F64>>,
  pub readonly items: List<Example>,
}

// Training makes up for a unit that's off by up to this factor, so that isn't worth another try.
const reach = 30.0

// Differences and coefficients are divided by a unit, so this leaves them room up to about 1e58.
const min_unit = 1e-250

pub fn Examples.of(records: [List<F64>], feature_count: Size, judgments: [Judgment]) -> Examples
    fails Problem {
  var items = judgments.map(judgment => Example {
    closer: real_difference(records[judgment.closer.0], records[judgment.closer.1]),
    farther: real_difference(records[judgment.farther.0], records[judgment.farther.1]),
  })

  // Nothing can push apart records whose values all count as equal.
  items.retain(example => example.farther.any(x => x != 0.0))
  prove every feature in 0..feature_count {
    if is_only_noise(records, judgments, feature) { is_always_zero(items, feature) }
  }

  Examples.standardized(items, feature_count)
}

fn Examples.standardized(take items: List<Example>, feature_count: Size) -> Examples fails Problem {
  claim if succeeds {
    result.feature_count() == feature_count and every feature in 0..feature_count {
      if is_always_zero(old items, feature) { result.never_differs(feature) }
    }
  }

  spreads = List.filled_by(feature_count, feature => Spread.of(items, feature))

  // The median comes first, since it isn't thrown by an outlier.
  units = spreads.map(spread => spread.median)
  for edit example in items { example.standardize(units) }
  Examples {
    units,
    wider_units: [spreads.map(spread => spread.largest), spreads.map(spread => spread.large)],
    items,
  }
}

spec fn is_always_zero(items: [Example], feature: Int) -> Bool {
  every item in items {
    item.closer.get(feature) == 0.0 and item.farther.get(feature) == 0.0
  }
}

// Whether a feature has no unit, now or after any widening.
pub spec fn Examples.never_differs(self, feature: Int) -> Bool {
  @units.get(feature) == 0.0 and every wider in @wider_units { wider.get(feature) == 0.0 }
}

// Changes to wider units, or returns false if there are none worth trying. A feature that's now and
// then huge, as when -9999 stands for "unknown", swamps those examples and leaves them no slope. In
// wider units it starts out small instead.
pub fn Examples.widen(edit self) -> Bool fails Problem {
  claim @feature_count() == (old self).feature_count()
  claim succeeds or fails :out_of_range
  claim every feature in 0..@feature_count() {
    if (old self).never_differs(feature) { @never_differs(feature) }
  }

  while @wider_units.pop() is some(wider) {
    invariant every feature in 0..@feature_count() {
      if (old self).never_differs(feature) { @never_differs(feature) }
    }

    factors = per_unit(wider, @units)
    if factors.all(factor => factor <= reach) { continue }

    for edit example in @items { example.standardize(factors) }
    for feature, edit unit in @units { unit = wider[feature] }
    return true
  }

  false
}

pub proof fn unnamed_records_are_ignored(
  first: [List<F64>],
  second: [List<F64>],
  feature_count: Size,
  judgments: [Judgment],
) {
  require every judgment in judgments { has_same_records(judgment, first, second) }

  claim if Examples.of(first, feature_count, judgments) returns a {
    if Examples.of(second, feature_count, judgments) returns b { identical(a, b) }
  }
}

// The sizes of a feature's differences. One in twenty is past `large`.
data Spread { median: F64 = 0.0, large: F64 = 0.0, largest: F64 = 0.0 }

// Leaving out zeros suits a feature that seldom differs.
fn Spread.of(examples: [Example], feature: Int) -> Spread {
  claim if is_always_zero(examples, feature) { result == Spread {} }

  var sizes = List<F64>()
  for example in examples {
    for x in [example.closer[feature], example.farther[feature]] {
      if x != 0.0 { sizes.push(max(x.abs(), min_unit)) }
    }
  }

  if sizes.is_empty() { return Spread {} }
  sizes.sort_by(x => x)
  last = sizes.size - 1
  Spread { median: sizes[last / 2], large: sizes[last - last / 20], largest: sizes[last] }
}

fn Example.standardize(edit self, units: [F64]) fails Problem {
  closer = per_unit(@closer, units)
  farther = per_unit(@farther, units)

  // The loss only looks at the ratio of the two pairs, so they're scaled together to a size whose
  // square can't overflow.
  size = max(vector.length(closer), vector.length(farther))
  if not size.is_finite() { fail :out_of_range }

  // Differences that vanish beside their units make a tie, which the loss allows for.
  @closer = if size == 0.0 { closer } else { closer.map(x => x / size) }
  @farther = if size == 0.0 { farther } else { farther.map(x => x / size) }
}

fn per_unit(values: [F64], units: [F64]) -> List<F64> fails Problem {
  scaled = List.filled_by(units.size, i => if units[i] == 0.0 { 0.0 } else { values[i] / units[i] })
  if scaled.any(x => not x.is_finite()) { fail :out_of_range }
  scaled
}

pub fn Examples.feature_count(self) -> Size { @units.size }

// Converts coefficients that were fitted to the examples into ones for the caller's records. A
// feature that never differed gets 0, since nothing says that it matters.
pub fn Examples.in_original_units(self, coefficients: [F64]) -> List<F64> fails Problem {
  claim if succeeds { vector.is_valid(result, @feature_count()) } else { fails :out_of_range }
  claim if succeeds {
    every feature, x in result {
      if @never_differs(feature) { x == 0.0 }
    }
  }

  per_unit(coefficients, @units)
}
