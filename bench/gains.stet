// Checks that suggested questions lead to a better distance than as many random triplets do, by the
// mean error over some studies of each judge.

import math
import parallel

import ./study { Judge, Source }

pub fn check(study_count: Size) -> Bool {
  var has_failed = false
  for judge in [
    Judge { goes_by: :weights, flaw: :reversing },
    Judge { goes_by: :weights, flaw: :unsure },
    Judge { goes_by: :projection, flaw: :reversing },
    Judge { goes_by: :projection, flaw: :unsure },
    Judge { goes_by: :plain, flaw: :reversing },
  ] {
    (suggested, at_random) =
      (mean_error(judge, :suggested, study_count), mean_error(judge, :at_random, study_count))
    has_passed = if judge.goes_by == :plain {
      suggested < 2.0
    } else {
      suggested <= 0.85 * at_random
    }

    if not has_passed { has_failed = true }
    errors = "{suggested.to_fixed(2)}% wrong, against {at_random.to_fixed(2)}% at random"
    Console.print(
      "{if has_passed { "ok" } else { "FAILED" }}: {judge.goes_by}, {judge.flaw}: {errors}"
    )
  }

  not has_failed
}

fn mean_error(judge: Judge, source: Source, study_count: Size) -> F64 {
  seeds = List.filled_by(study_count, seed => Int(seed))
  math.sum(parallel.map(seeds, seed => study.error(judge, source, seed))) / F64(study_count)
}
