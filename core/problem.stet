// The reasons that the package refuses a call. Every number is a position, counted from 0.

pub type Problem = wrong_size(expected: Int, found: Int) | not_finite(feature: Int) | out_of_range

pub Problem is Shown {
  fn text(self) -> Text {
    match self {
      :wrong_size(expected, found) => "expected {expected} features, but found {found}"
      :not_finite(feature) => "feature {feature} isn't a finite number"
      :out_of_range => "the answer is too large for a 64-bit float, so rescale the features"
    }
  }
}
