# Reviews

## 2027-01-08, at c232f33

One bug was found. Everything below was seen through callers that aren't committed, with the default
options unless it says otherwise.

### Bug: two ignored features that nearly repeat each other are ranked first, and a limit keeps them

**Input.** Ten records. The last two features are a height in centimeters, and the same height in
inches, to one decimal place.

    [0, 0, 150, 59.1]   [1, 7, 165, 65.0]   [4, 3, 180, 70.9]   [9, 10, 154, 60.6]  [3, 6, 169, 66.5]
    [12, 2, 184, 72.4]  [10, 9, 158, 62.2]  [10, 5, 173, 68.1]  [12, 1, 188, 74.0]  [3, 8, 162, 63.8]

The judge goes only by feature 0 less feature 1, and never slips. There's a triplet for each anchor
and each two other records, in order of anchor, lower choice and higher choice, left out if it's a
tie. That makes 341 judgments. Call `learn` with no limit, and with `max_features: 2`.

**The right answer.** Features 0 and 1 come first, and the heights have little share. The limit keeps
0 and 1, and the projection still satisfies all 341. SPEC.md promises the influential features, and
README.md says that those a judge ignores get little weight. It's also what the program gives when
the inches aren't rounded (`cm / 2.54`): shares of 0.593, 0.406, 0.000 and 0.000, and 341 of 341
under the limit.

**What it did.**

- With no limit, the projection wins with 341 of 341, so nothing warns the user. But the heights
  have shares of **0.489 and 0.488**, and features 0 and 1 have 0.019 and 0.004. That same projection
  still satisfies all 341 with the heights' coefficients set to 0.
- The distance is off for new records too. It puts [0, 0, 170, 66.9] at 0.312 from
  [0, 0, 170, 67.0], and at 0.348 from [1, 0, 170, 66.9]. So a tenth of an inch counts nearly as much
  as a whole step in what the judge goes by. With unrounded inches, those are 0.0008 and 0.465.
- With the limit, the projection keeps only the two heights, and falls to 200 of 341. The weights
  win with **253 of 341**, and the user is told to measure features 0 and 2, and to drop feature 1.

**How often.** With no limit, a height comes first for nine of the seeds from 0 to 9. I also ran 100
studies of 60 random records of this kind, with random triplets. A height came first in 53 of them
with 100 judgments, in 19 with 500, and in 2 with 2,000. With unrounded inches, or an unrelated fourth
feature, it never did. In a few studies with five and eight features, it never came first, but
heights in whole centimeters and whole inches took up to 32% of the shares.

### For the owner to decide

These follow the rules as they're written, but could hurt a user.

1. **Noise that the rule misses can take over, with no warning.** Give README.md's first example a
   third feature of 0, 0, N, N, N, where N is 0.1 + 0.2 - 0.3. The weights win with 5 of 5, that feature
   has a share of 1.000, and changing it by 0.01 makes a distance of 2.4e15, where records 0 and 4 are
   13.5 apart. A limit of 1 keeps only that feature. README.md names noise around zero, but a value
   that has been through a 32-bit float does the same: 0.3 against 0.30000001192092896 gives 1.1e7.
2. **A limit can spend two places on one measurement.** With features x, 1.8x + 32, y and 100z, and a
   judge who weighs x by 2 and y by 1, a limit of 2 kept both copies of x and dropped y in 69 of 100
   studies (60 standard normal records, 400 judgments). The ticket does ask for the largest shares.
3. **A limit can return a distance that needs every feature.** With a judge whose weights are 2, 1, 1
   and 1, and a limit of 1, plain distance won 71 of 100 such studies. README.md warns of this in bold.
4. **Small differences on a huge offset are lost.** With each sweetness of the first example written
   as 1e15 + s, plain distance is kept with 0 of 5. README.md says so, and the score shows it.

### What else was tried

- Known judges, by weights and by a projection, with and without a limit, on 13 kinds of data, such
  as heavy tails, yes-or-no, one-hot, sparse, ratings, tight clusters, timestamps and -9999 markers.
  The distance agreed with the judge on 91% to 100% of fresh triplets on average, and 81% at worst.
- 30,000 small random inputs, full of ties, copies, -0, noise and extreme numbers, with random
  options. None panicked or was refused. The contradictory judgments, and the size of each smallest
  contradiction, matched a slow search. The shares added up to 1, or were all 0, except where
  differences were 5e-324: [0, 0] and [5e-324, 5e-324] give two shares of 1. No real data is that small.
- No features, one record, equal records, an overflow, and extreme margins and seeds.
- Saving and loading 100,000 random weights, and loading damaged distances, which were refused.
- Times, with up to 300,000 records, 300,000 judgments, 10,000 features, 100 axes or 100,000
  questions, one at a time. The slowest `learn` took 3 seconds, and the slowest `suggest` 12.
