// Finds the gaps: mixes of features that nearly cancel out, such as an end time less a start time.
// A gap is far narrower than its features, so no choice of their units lets training see it.

import math

import ../core/vector { add_scaled }
import ./examples { Example }

// A feature makes a gap if the earlier ones account for all but this share of its size.
const narrow = 0.2

// What's left of a mix is only rounding error if it's this small beside its features.
const exact = 1e-12

// A feature that's this small beside the others isn't in any gap, which keeps coefficients in
// range.
const faint = 1e-6

// This many examples are enough to go by, unless there are more features.
const sample_size = 250

// A coefficient for each feature, and the value that they give each row of a sample.
data Mix { coefficients: List<F64>, values: List<F64> }

// Returns each gap's coefficients, which are scaled to make it as wide as a typical feature.
pub fn find(examples: [Example], width: Size) -> List<List<F64>> {
  // The work grows with the cube of the width, and would then take longer than training does.
  if 25 * examples.size < width * width { return [] }

  count = min(examples.size, max(sample_size, width))
  var rows = List
    .filled_by(count, i => examples[i * examples.size / count])
    .flat_map(example => [example.closer, example.farther])
    .filter(row => row.any(x => x != 0.0))

  // A few wild values would hide a gap, so the oddest tenth of the rows is dropped, twice.
  for _ in 0..2 {
    parts = Analysis.of(rows, width).parts
    usual_first = List
      .filled_by(rows.size, i => Int(i))
      .sorted_by(i => math.sum_of(parts, part => part.values[i].powi(2)))
    rows = usual_first[..rows.size - rows.size / 10].map(i => rows[i])
  }

  Analysis.of(rows, width).gaps
}

// The independent parts of some rows, each with values of length 1, and the gaps among them.
data Analysis { parts: List<Mix>, gaps: List<List<F64>> }

fn Analysis.of(rows: [List<F64>], width: Size) -> Analysis {
  features = List.filled_by(width, feature => Mix {
    coefficients: List.filled_by(width, i => F64(Int(i == feature))),
    values: rows.map(row => row[feature]),
  })

  sizes = features.map(feature => feature.size())
  typical = vector.length(sizes) / F64(width).sqrt()
  visible = features.filter(feature => feature.size() > faint * typical)
  var sifted = sift(visible.map(feature => feature.normalized()), sizes)
  var analysis = Analysis { parts: sifted.parts, gaps: [] }

  // The gaps are sifted in their turn, since two of them may have a narrower one between them.
  while not sifted.remainders.is_empty() {
    sifted = sift(sifted.remainders, sizes)
    analysis.parts.extend(sifted.parts)
    analysis.gaps.append(sifted.wide.map(gap => gap.coefficients.map(x => x * typical)))
  }

  analysis
}

// `wide` has the mixes that the earlier ones don't account for, and `parts` has what's new in each.
// `remainders` has what's left of the other mixes.
data Sifted { wide: List<Mix> = [], parts: List<Mix> = [], remainders: List<Mix> = [] }

// This is Gram-Schmidt, but no remainder is taken out of a later mix. Chance would otherwise put
// some of one gap into another, and the one couldn't be used without the other's features.
fn sift(mixes: [Mix], feature_sizes: [F64]) -> Sifted {
  var sifted = Sifted {}
  for mix in mixes {
    var rest = copy mix
    for part in sifted.parts {
      overlap = math.dot(rest.values, part.values)
      add_scaled(edit rest.values, -overlap, part.values)
      add_scaled(edit rest.coefficients, -overlap, part.coefficients)
    }

    uncanceled = math.sum_of_pairs(rest.coefficients, feature_sizes, (x, size) => x.abs() * size)
    if rest.size() <= exact * uncanceled { continue }

    if rest.size() <= narrow {
      sifted.remainders.push(rest.normalized())
    } else {
      sifted.wide.push(mix)
      sifted.parts.push(rest.normalized())
    }
  }

  sifted
}

fn Mix.size(self) -> F64 { vector.length(@values) }

fn Mix.normalized(self) -> Mix {
  size = @size()
  Mix { coefficients: @coefficients.map(x => x / size), values: @values.map(x => x / size) }
}
