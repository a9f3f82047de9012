// Checks that suggested questions lead to a better distance than as many random triplets do, by the
// mean error over some studies of each judge.

import math
import parallel

import ./study { Profile, Source }
import ./verdict

// The mean of fewer studies than this varies too much to be held to the limits in `goals`.
pub const full_count = 200

// The percentage of new triplets that's wrong, for each source of questions.
data Errors { at_random: F64, suggested: F64 }

// These limits are the owner's, who allowed a tenth more than each error as it stood when they were
// set. They don't move when README.md's table is measured again.
const goals: List<(Profile, Errors)> = [
  (Profile { goes_by: :weights, flaw: :reversing }, Errors { at_random: 5.39, suggested: 2.31 }),
  (Profile { goes_by: :weights, flaw: :unsure }, Errors { at_random: 6.71, suggested: 3.08 }),
  (
    Profile { goes_by: :projection, flaw: :reversing },
    Errors { at_random: 25.41, suggested: 18.26 },
  ),
  (Profile { goes_by: :projection, flaw: :unsure }, Errors { at_random: 19.25, suggested: 10.78 }),
]

// Suggested questions have to give at least 15% less error than random ones.
const max_error_ratio = 0.85

// A judge who goes by plain distance leaves nothing to gain, so both errors just have to be small.
const plain_judge = Profile { goes_by: :plain, flaw: :reversing }
const plain_limit = 2.0

pub fn check(study_count: Size) -> List<Bool> {
  var results = List<Bool>()
  for (profile, limit) in goals {
    errors = measure(profile, study_count)
    results.push(
      verdict.check(
        errors.suggested <= max_error_ratio * errors.at_random,
        describe(profile, errors),
      )
    )

    limits = "the limits of {limit.suggested}% and {limit.at_random}%"
    if study_count < full_count {
      verdict.skip("{limits}, which take {full_count} studies")
    } else {
      is_within = errors.suggested <= limit.suggested and errors.at_random <= limit.at_random
      results.push(verdict.check(is_within, "within {limits}"))
    }
  }

  plain = measure(plain_judge, study_count)
  is_small = plain.suggested < plain_limit and plain.at_random < plain_limit
  results + [verdict.check(is_small, describe(plain_judge, plain))]
}

fn measure(profile: Profile, study_count: Size) -> Errors {
  Errors {
    at_random: mean_error(profile, :at_random, study_count),
    suggested: mean_error(profile, :suggested, study_count),
  }
}

fn mean_error(profile: Profile, source: Source, study_count: Size) -> F64 {
  seeds = List.filled_by(study_count, seed => Int(seed))
  math.sum(parallel.map(seeds, seed => study.error(profile, source, seed))) / F64(study_count)
}

fn describe(profile: Profile, errors: Errors) -> Text {
  (suggested, at_random) = (errors.suggested.to_fixed(2), errors.at_random.to_fixed(2))
  "{profile.goes_by}, {profile.flaw}: {suggested}% wrong, against {at_random}% at random"
}
