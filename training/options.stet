// What a caller can choose about training.

import ./holdout { Percent }
import ./loss { Margin }

pub type Positive = Int where it >= 1

pub data Options {
  // How much farther apart training tries to put each farther pair: 0.2 is 20% farther. It
  // settles for less if that satisfies clearly more judgments.
  margin: Margin = 0.2,
  // The share of the distinct comparisons that's held back from training.
  held_back_percent: Percent = 25,
  // The projection has this many axes, or one for each feature if that's fewer.
  max_axes: Positive = 4,
  // The most steps to take in each of training's stages.
  max_steps: Positive = 100,
  // Decides which judgments are held back, and where the projection starts.
  seed: Int = 0,
  // Each learned distance keeps this many of its most influential features, and drops the rest.
  max_features: Positive = Int.max_value(),
}
