// What a judgment costs when its farther pair isn't farther by the margin.
//
// The loss depends on the contrast, (far - near) / (far + near), of the two squared distances. That
// runs from -1 to 1 and ignores scale, so a model can't meet the margin just by growing, and a
// judgment about an outlier counts no more than any other.

// With a margin of 0.1, training wants the farther pair to be at least 10% farther apart.
pub type Margin = F64 where it > 0.0 and it.is_finite()

// The cost is 0 from the `target` contrast up. It levels off toward 1 once the shortfall is past
// `softness`, so a judgment that's plainly wrong hardly pulls on the model.
pub data Loss { target: F64, softness: F64 }

const min_softness = 0.2

// A cost, and its derivatives by the two squared distances.
pub data Cost { value: F64 = 0.0, by_near: F64 = 0.0, by_far: F64 = 0.0 }

// The losses to minimize in turn. The first pushes on every judgment, which finds the right region
// and shrinks the features that don't matter. The rest narrow down to the caller's margin. The
// softness was tuned on simulated judges, with up to a fifth of their answers reversed.
pub fn stages(margin: Margin) -> List<Loss> {
  final = 1.0 - 2.0 / ((1.0 + margin).powi(2) + 1.0)
  [1.0, final.sqrt(), final].map(target => Loss {
    target,
    softness: max(1.6 * target, min_softness),
  })
}

// The losses for judgments that no distance can push past the margin, such as those of neighbors in
// a ranking. The longer the ranking, the smaller the target that it takes.
pub const close_stages: List<Loss> =
  [1e-2, 5e-4, 1e-5].map(target => Loss { target, softness: min_softness })

pub fn Loss.cost(self, near: F64, far: F64) -> Cost {
  total = near + far

  // If both pairs have collapsed, it's a tie, with no slope to follow.
  is_collapsed = total < 1e-200
  shortfall = @target - if is_collapsed { 0.0 } else { (far - near) / total }
  if shortfall <= 0.0 { return Cost {} }

  denominator = shortfall * shortfall + @softness * @softness
  value = shortfall * shortfall / denominator
  if is_collapsed { return Cost { value } }

  by_shortfall = 2.0 * shortfall * (1.0 - value) / denominator
  pull = 2.0 * by_shortfall / total
  Cost { value, by_near: pull * (far / total), by_far: -pull * (near / total) }
}
