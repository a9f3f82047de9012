// Chooses the point that a projection's training starts from.

import random

import ../core/vector { add_scaled }
import ./examples { Example }
import ./layout { Layout }

// Each axis starts as a random mix of the examples. Training can't change a direction in which no
// example differs, so random coefficients would leave noise there for good. The axes are made
// orthonormal, or correlated features would point them all the same way.
pub fn at_random(examples: [Example], layout: Layout, seed: Int) -> List<F64> {
  var rng = random.new(seed), axes = List<List<F64>>()
  for _ in 0..layout.axis_count {
    var mix = List.filled(layout.width, 0.0)
    for example in examples {
      add_scaled(edit mix, rng.float() - 0.5, example.closer)
      add_scaled(edit mix, rng.float() - 0.5, example.farther)
    }

    // If only rounding error remains, the examples have no more directions.
    whole = layout.coordinates(mix)
    rest = vector.without(whole, axes)
    (length, least) = (vector.length(rest), 1e-9 * vector.length(whole))
    axes.push(rest.map(x => if length > least { x / length } else { 0.0 }))
  }

  axes.flat_map(axis => axis)
}
