// A distance between records: the length of their difference, after a linear map.

import json { Json }

import ./problem { Problem }
import ./vector

// - `plain` is Euclidean distance.
// - `weights` multiplies each feature by its weight first.
// - `projection` has a row of coefficients for each axis, and measures along those axes.
pub type Model = plain | weights(List<F64>) | projection(List<List<F64>>)

pub type Kind = plain | weights | projection

pub type Distance { pub readonly feature_count: Size, pub readonly model: Model }
  where model.fits(feature_count), "must have a finite coefficient for each feature"

pub Distance is Json

fn Model.fits(self, feature_count: Int) -> Bool {
  match self {
    :plain => true
    :weights(weights) => vector.is_valid(weights, feature_count)
    :projection(axes) => axes.all(axis => vector.is_valid(axis, feature_count))
  }
}

// Whether a feature's weight is zero, or its coefficient on every axis.
pub spec fn Model.ignores(self, feature: Int) -> Bool {
  match self {
    :plain => false
    :weights(weights) => weights.get(feature) == 0.0
    :projection(axes) => every axis in axes { axis.get(feature) == 0.0 }
  }
}

// How many features aren't ignored.
pub spec fn Distance.used_count(self) -> Int {
  range_list(0, @feature_count).count(feature => not @model.ignores(feature))
}

// Whether two models are of one kind, and a feature's coefficients in them match to the last bit.
pub spec fn Model.agrees_on(self, other: Model, feature: Int) -> Bool {
  match self {
    :plain => other is :plain
    :weights(weights) =>
      other is :weights(others) and identical(weights.get(feature), others.get(feature))
    :projection(axes) => other is :projection(others)
      and axes.size == others.size
      and every i, axis in axes { identical(axis.get(feature), others[i].get(feature)) }
  }
}

pub fn Distance.plain(feature_count: Size) -> Distance { Distance { feature_count, model: :plain } }

pub fn Distance.weighted(take weights: List<F64>) -> Distance fails Problem {
  vector.check(weights, weights.size)
  Distance { feature_count: weights.size, model: :weights(weights) }
}

pub fn Distance.projected(feature_count: Size, take axes: List<List<F64>>) -> Distance
    fails Problem {
  for axis in axes { vector.check(axis, feature_count) }
  Distance { feature_count, model: :projection(axes) }
}

pub fn Distance.kind(self) -> Kind {
  match @model {
    :plain => :plain
    :weights(_) => :weights
    :projection(_) => :projection
  }
}

// The same distance, with zero for each coefficient of a feature that isn't kept. Plain distance
// has no coefficients, so it stays as it is.
pub fn Distance.keeping(self, is_kept: [Bool]) -> Distance {
  require is_kept.size == @feature_count

  claim result.feature_count == @feature_count and result.kind() == @kind()
  claim every feature in 0..@feature_count {
    if is_kept[feature] or @model is :plain {
      result.model.agrees_on(@model, feature)
    } else {
      result.model.ignores(feature)
    }
  }

  claim if @model is not :plain { result.used_count() <= is_kept.count(each => each) }

  model: Model = match @model {
    :plain => :plain
    :weights(weights) => :weights(masked(weights, is_kept))
    :projection(axes) => :projection(axes.map(axis => masked(axis, is_kept)))
  }

  Distance { feature_count: @feature_count, model }
}

fn masked(coefficients: [F64], is_kept: [Bool]) -> List<F64> {
  List.filled_by(coefficients.size, i => if is_kept[i] { coefficients[i] } else { 0.0 })
}

// The distance between two records. It fails if either isn't `feature_count` finite numbers, or if
// the arithmetic overflows.
pub fn Distance.between(self, a: [F64], b: [F64]) -> F64 fails Problem {
  claim if succeeds { result >= 0.0 and result.is_finite() }
  claim if vector.is_valid(a, @feature_count) and vector.is_valid(b, @feature_count) {
    succeeds or fails :out_of_range
  } else {
    fails
  }

  vector.check(a, @feature_count)
  vector.check(b, @feature_count)

  // Subtracting first keeps the precision of features with a large offset, such as timestamps.
  length = vector.length(@apply(vector.difference(a, b)))
  if not length.is_finite() { fail :out_of_range }
  length
}

// Maps a record to a point, for a plot or a nearest-neighbor index. The Euclidean distance between
// two such points is this distance, apart from rounding.
pub fn Distance.transform(self, record: [F64]) -> List<F64> fails Problem {
  vector.check(record, @feature_count)
  point = @apply(record)
  if point.any(x => not x.is_finite()) { fail :out_of_range }
  point
}

fn Distance.apply(self, values: [F64]) -> List<F64> {
  require values.size == @feature_count

  claim if values.all(x => x == 0.0) { result.all(x => x == 0.0) }

  match @model {
    :plain => copy values
    :weights(weights) => List.filled_by(values.size, i => weights[i] * values[i])
    :projection(axes) => axes.map(axis => vector.dot(axis, values))
  }
}
