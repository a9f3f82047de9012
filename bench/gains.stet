// Checks that suggested questions lead to a better distance than as many random triplets do, by the
// mean error over some studies of each judge.

import math
import parallel

import ./study { Profile, Source }

// The owner's limits on each error are for the mean of this many studies.
pub const full_count = 200

pub fn check(study_count: Size) -> Bool {
  var has_failed = false
  for (judge, random_limit, suggested_limit) in [
    (Profile { goes_by: :weights, flaw: :reversing }, 1.1 * 4.9, 1.1 * 2.1),
    (Profile { goes_by: :weights, flaw: :unsure }, 1.1 * 6.1, 1.1 * 2.8),
    (Profile { goes_by: :projection, flaw: :reversing }, 1.1 * 23.1, 1.1 * 16.6),
    (Profile { goes_by: :projection, flaw: :unsure }, 1.1 * 17.5, 1.1 * 9.8),
    (Profile { goes_by: :plain, flaw: :reversing }, 2.0, 2.0),
  ] {
    (suggested, at_random) =
      (mean_error(judge, :suggested, study_count), mean_error(judge, :at_random, study_count))
    has_gained = if judge.goes_by == :plain {
      suggested < 2.0
    } else {
      suggested <= 0.85 * at_random
    }

    is_within_limits = at_random <= random_limit and suggested <= suggested_limit
    has_passed = has_gained and (is_within_limits or study_count < full_count)
    if not has_passed { has_failed = true }
    errors = "{suggested.to_fixed(2)}% wrong, against {at_random.to_fixed(2)}% at random"
    Console.print(
      "{if has_passed { "ok" } else { "FAILED" }}: {judge.goes_by}, {judge.flaw}: {errors}"
    )
  }

  not has_failed
}

fn mean_error(judge: Profile, source: Source, study_count: Size) -> F64 {
  seeds = List.filled_by(study_count, seed => Int(seed))
  math.sum(parallel.map(seeds, seed => study.error(judge, source, seed))) / F64(study_count)
}
