// Lists the judgments that a distance can't reconcile.

import ./contradictions { Contradictions }
import ./judging { Outcome }

// - `contradictory`: no distance could satisfy it, either alone or along with certain others. Every
//   member of a contradiction is listed, including those that this distance sides with.
// - `unexplained`: it contradicts nothing, but this distance doesn't satisfy it.
pub type Reason = contradictory | unexplained

pub data Finding { judgment: Size, reason: Reason, outcome: Outcome }

// The judgments that are furthest from being satisfied come first, as the likeliest mistakes.
pub fn list(outcomes: [Outcome], contradictory: Contradictions) -> List<Finding> {
  claim every i, outcome in outcomes {
    outcome.is_satisfied() or result.any(finding => finding.judgment == i)
  }

  claim every finding in result {
    finding.judgment < outcomes.size
      and identical(finding.outcome, outcomes[finding.judgment])
      and (finding.reason == :contradictory or not outcomes[finding.judgment].is_satisfied())
  }

  claim result.all_distinct(finding => finding.judgment)

  var found = List<Finding>()
  for judgment, outcome in outcomes {
    if contradictory.has(judgment) {
      found.push(Finding { judgment, reason: :contradictory, outcome })
    } else if not outcome.is_satisfied() {
      found.push(Finding { judgment, reason: :unexplained, outcome })
    }
  }

  found.sorted_by(finding => ratio(finding.outcome))
}

// This is above 1 for a satisfied judgment. A tie gives 1, even between two zeros.
fn ratio(outcome: Outcome) -> F64 {
  if outcome.farther == outcome.closer { 1.0 } else { outcome.farther / outcome.closer }
}
