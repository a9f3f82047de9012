# Reviews

## 2027-01-08, at c232f33

One bug was found. Everything below was seen through callers that aren't committed, with the default
options unless it says otherwise.

### Bug: two ignored features that nearly repeat each other are ranked first, and a limit keeps them

**Input.** Ten records. The last two features are a height in centimeters, and the same height in
inches, to one decimal place.

    [0, 0, 150, 59.1]   [1, 7, 165, 65.0]   [4, 3, 180, 70.9]   [9, 10, 154, 60.6]  [3, 6, 169, 66.5]
    [12, 2, 184, 72.4]  [10, 9, 158, 62.2]  [10, 5, 173, 68.1]  [12, 1, 188, 74.0]  [3, 8, 162, 63.8]

The judge goes only by feature 0 less feature 1, and never slips. There's a triplet for each anchor
and each two other records, in order of anchor, lower choice and higher choice, left out if it's a
tie. That makes 341 judgments. Call `learn` with no limit, and with `max_features: 2`.

**The right answer.** Features 0 and 1 come first, and the heights have little share. The limit keeps
0 and 1, and the projection still satisfies all 341. SPEC.md promises the influential features, and
README.md says that those a judge ignores get little weight. It's also what the program gives when
the inches aren't rounded (`cm / 2.54`): shares of 0.593, 0.406, 0.000 and 0.000, and 341 of 341
under the limit.

**What it did.**

- With no limit, the projection wins with 341 of 341, so nothing warns the user. But the heights
  have shares of **0.489 and 0.488**, and features 0 and 1 have 0.019 and 0.004. That same projection
  still satisfies all 341 with the heights' coefficients set to 0.
- The distance is off for new records too. It puts [0, 0, 170, 66.9] at 0.312 from
  [0, 0, 170, 67.0], and at 0.348 from [1, 0, 170, 66.9]. So a tenth of an inch counts nearly as much
  as a whole step in what the judge goes by. With unrounded inches, those are 0.0008 and 0.465.
- With the limit, the projection keeps only the two heights, and falls to 200 of 341. The weights
  win with **253 of 341**, and the user is told to measure features 0 and 2, and to drop feature 1.

**How often.** With no limit, a height comes first for nine of the seeds from 0 to 9. I also ran 100
studies of 60 random records of this kind, with random triplets. A height came first in 53 of them
with 100 judgments, in 19 with 500, and in 2 with 2,000. With unrounded inches, or an unrelated fourth
feature, it never did. In a few studies with five and eight features, it never came first, but
heights in whole centimeters and whole inches took up to 32% of the shares.

### For the owner to decide

These follow the rules as they're written, but could hurt a user.

1. **Noise that the rule misses can take over, with no warning.** Give README.md's first example a
   third feature of 0, 0, N, N, N, where N is 0.1 + 0.2 - 0.3. The weights win with 5 of 5, that feature
   has a share of 1.000, and changing it by 0.01 makes a distance of 2.4e15, where records 0 and 4 are
   13.5 apart. A limit of 1 keeps only that feature. README.md names noise around zero, but a value
   that has been through a 32-bit float does the same: 0.3 against 0.30000001192092896 gives 1.1e7.
2. **A limit can spend two places on one measurement.** With features x, 1.8x + 32, y and 100z, and a
   judge who weighs x by 2 and y by 1, a limit of 2 kept both copies of x and dropped y in 69 of 100
   studies (60 standard normal records, 400 judgments). The ticket does ask for the largest shares.
3. **A limit can return a distance that needs every feature.** With a judge whose weights are 2, 1, 1
   and 1, and a limit of 1, plain distance won 71 of 100 such studies. README.md warns of this in bold.
4. **Small differences on a huge offset are lost.** With each sweetness of the first example written
   as 1e15 + s, plain distance is kept with 0 of 5. README.md says so, and the score shows it.

### What else was tried

- Known judges, by weights and by a projection, with and without a limit, on 13 kinds of data, such
  as heavy tails, yes-or-no, one-hot, sparse, ratings, tight clusters, timestamps and -9999 markers.
  The distance agreed with the judge on 91% to 100% of fresh triplets on average, and 81% at worst.
- 30,000 small random inputs, full of ties, copies, -0, noise and extreme numbers, with random
  options. None panicked or was refused. The contradictory judgments, and the size of each smallest
  contradiction, matched a slow search. The shares added up to 1, or were all 0, except where
  differences were 5e-324: [0, 0] and [5e-324, 5e-324] give two shares of 1. No real data is that small.
- No features, one record, equal records, an overflow, and extreme margins and seeds.
- Saving and loading 100,000 random weights, and loading damaged distances, which were refused.
- Times, with up to 300,000 records, 300,000 judgments, 10,000 features, 100 axes or 100,000
  questions, one at a time. The slowest `learn` took 3 seconds, and the slowest `suggest` 12.

## 2027-01-08, second review, at 0290e01

Two more bugs were found, and the one above is still open. The last review varied the records, so
this one varied how the judgments are collected. It used a caller that isn't committed, with the
default options unless it says otherwise. In both bugs the report's counts are right.

### Bug 1: nothing is learned from a flawless ranking, and the ignored feature comes first

**Input.** For i from 0 to 99, record i is [7i mod 101, i² mod 103, 100 × (37i mod 107)]. The judge
goes by the weights 2, 1 and 0, and ranks the other 99 records by how like record 0 they are, with
the lower position first in a tie. Each two neighbors in the ranking make a triplet, unless they
tie. That makes 97 judgments. Call `learn`.

**The right answer.** Weights near 2, 1 and 0, which satisfy all 97, with feature 2 last. SPEC.md
promises the influential features, and README.md says that training recovers a judge and that
ignored features get little weight. These judgments are enough: with `margin: 0.01`, the program
gives 97 of 97, and shares of 0.768, 0.232 and 0.000.

**What it did.** It kept plain distance, with **57 of 97**. Feature 2 has a share of **0.999**, and 40
correct judgments are listed as unexplained. The distance agrees with the judge on 51% of all the
triplets of these records, which is chance. The weights satisfy only 43 of their 72 training
judgments, as plain distance does. Seeds from 0 to 9 give 61 at best, and `max_steps: 100_000` doesn't
help. The low score shows that something is wrong, but it looks like a careless judge, and README.md
doesn't say to lower the margin for close calls.

**How often.** A longer ranking does worse. Each row is 100 studies of five standard normal features,
with one ranking by a judge whose weights are 3, 2, 1, 0 and 0.

| Records | Satisfied | Plain distance kept | Satisfied with `margin: 0.01` |
|-:|-:|-:|-:|
| 30 | 67% | 53 | 96% |
| 50 | 59% | 67 | 98% |
| 100 | 52% | 81 | 98% |

Putting all 45 pairs of ten records in order does the same (60%). A ranking from every anchor is fine
for 20 records (94%), but not for 100 (67%).

### Bug 2: if the judge goes by a category, `suggest` asks almost only what the judge can't answer

**Input.** For i from 0 to 18, record i is [i mod 2, 7i mod 101, 10 × (i² mod 103), i mod 7]. The judge
goes only by feature 0. Run five rounds of 30 suggested questions, as in README.md. A question whose
choices are both of one kind is a tie, so it gets no judgment and goes in `leave_out`. Then `learn`.

**The right answer.** Questions at least as useful as random ones, of which the judge can answer 53%,
and then weights on feature 0. README.md says that the most useful come first, and that they lead to
a better distance than random ones.

**What it did.** The first round, which is random, had 17 that the judge could answer. **All 120 of the
later questions were ties**, though over 1,500 that have an answer were open. `learn` then kept plain
distance, with 7 of 17, and put feature 0 last. It agrees with the judge on 45% of the triplets that
have an answer.

**How often.** Each row is 200 such studies of 80 random records, with one yes-or-no feature that the
judge goes by and three that are ignored. Making the judge guess doesn't cure it.

| On a tie, the judge | Questions | Ties | Plain distance kept | Mean error on untied triplets |
|-|-|-:|-:|-:|
| skips | random | 50% | 0 | 0.0% |
| skips | suggested | 90% | 10 | 2.5% |
| guesses | random | 50% | 0 | 0.2% |
| guesses | suggested | 79% | 6 | 1.5% |

So the distance is usually still good, but the judge's time is wasted. With a rating from 0 to 4 in
place of the yes or no, 70% to 81% of the suggested questions were ties, against 27% of random ones.

### For the owner to decide

README.md or NOTES.md allows these, but they could hurt a user.

1. **A judge who goes by duration is missed, given start and end times and one ignored feature.** For
   i from 0 to 19, record i is [1440i, 1440i + 10 + 5 × (7i mod 11), i² mod 13], which is a meeting a
   day, in minutes. The judge goes by end less start, and answers every untied triplet. The projection
   wins with 1,631 of 3,118, and the ignored feature comes first, with 0.666. Without that feature, or
   with durations in place of end times, it's 3,118 of 3,118. No seed from 0 to 9 helps, nor did other
   margins or more steps. For 80 random events of up to an hour and 500 judgments, the score was under
   70% in 4 of 100 studies if they spanned a day, 52 for a week and 96 for a month. README.md only says
   that training finds a local optimum. This is the one that's nearest to a bug.
2. **One question that's put to many judges can choose the winner.** Take 400 clean triplets of 60
   records, and add 30 more correct answers to their closest call. Plain distance then won 7 of 200
   studies, and agreed with the judge on 66% to 77% of fresh triplets. Without the repeats it never
   won, and the worst was 94%. NOTES.md says that each repeat counts in the scores.
3. **`suggest` is slow to find that nothing is open.** With a full ranking from every anchor, it took
   6 seconds for 400 records and 63 for 700 (488,600 judgments). That's 14 times as long as `learn`,
   where README.md measured up to five on other data.

### What else was tried

- README.md's three examples, from another project after `stet add`. They print what it says.
- The same 60 studies with other units, an offset of 1e9, the features or judgments reordered, pairs
  written backward, copies of records, doubled judgments and constant features. The mean agreement
  with the judge stayed between 97.5% and 97.7%.
- Judges with a minor second axis, up to four axes, a category that outranks all else, or 2 features
  out of 500, and margins from 1e-9 to 100. The mean agreement was 93% or more. With `max_axes: 1`, a
  judge with one axis over 20 features was now and then missed.
- Up to 20 rounds of suggestions on continuous features, with wild values, -9999 markers, rare
  features or 60 features. They did about as well as random questions, or better.
- 3,000 small inputs to `suggest`, with noise, copies, cycles, questions to leave out and extreme
  options. Each matched a slow model of what's open.
- `contradiction_with` on every finding. It added no time for 60,000 findings in pairs, and 38 seconds
  for 29,000 tangled ones, as README.md warns.
