# similar

People can say which of two things is more like a third far more easily than they can say how much each feature matters. This Stet package takes such judgments, as in "A is more like B than C", and learns a distance between numeric records that agrees with them. You get a distance to use on new records, the features that matter most, and the judgments that it can't reconcile. It can also suggest which questions to ask next.

## Getting started

These commands make a program and add the package to it. If you already have a program, run just the last, in its folder.

```sh
stet new taste tool empty
cd taste
stet add PATH/TO/THIS/FOLDER local/similar
```

Put this in src/main.stet, and run it with `stet run`. It prints what the comments say.

```stet
import local/similar { Judgment }

fn main() {
  // Each record has a price and a sweetness. Plain distance would go by price.
  records: List<List<F64>> = [[90.0, 1.0], [10.0, 2.0], [80.0, 5.0], [20.0, 8.0], [95.0, 9.0]]
  judgments = [
    Judgment.triplet(0, 1, 4),  // Record 0 is more like record 1 than record 4.
    Judgment.triplet(0, 1, 2),
    Judgment.triplet(1, 0, 3),
    Judgment.triplet(4, 3, 2),
    Judgment { closer: (3, 4), farther: (0, 2) },  // Any two pairs can be compared.
  ]

  report = similar.learn(records, judgments)
  Console.print("{report.distance.kind()}: {report.score}")  // weights: 5 of 5
  Console.print("feature {report.features[0].feature} matters most")  // feature 1 matters most
  for finding in report.unreconciled { Console.print("{finding.judgment} is {finding.reason}") }

  // The distance works on new records too.
  Console.print("{report.distance.between(records[0], [15.0, 1.5]).to_fixed(2)}")  // 0.89
}
```

A *record* is a list of numbers, with one for each *feature*. A *judgment* says that one pair of records is closer than another, and it's a *triplet* if the two pairs share a record, their *anchor*. The *judge* is whoever gave it. Records, features and judgments are named by their positions, from 0.

Features needn't be scaled first. A marker such as -9999 is taken as a number, so fill in the unknown values of a feature that may matter.

demo/main.stet is a fuller example, with a contradiction and a saved distance. Run it from this folder with `stet run demo/main.stet`.

## How it learns

A distance *satisfies* a judgment if it puts the closer pair strictly closer. `similar.learn` chooses among three *candidates*:

- *Plain distance* is Euclidean distance, on the numbers as you gave them. Nothing is learned for it.
- *The weights* multiply each feature by a learned weight first.
- *The projection* measures along a few learned axes, each of which has a coefficient for every feature. So it can follow a judge who goes by a mix of features.

First it sets aside about a quarter of the judgments, which are said to be *held back*. Then it adjusts the weights and the projection to suit the others, which is called *training*. Training tries to put each farther pair a little farther apart than it has to be, 20% by default, and that extra is the *margin*.

Last, it tests all three on the held-back judgments, which training never saw, and returns the one that satisfies the most. So you keep plain distance unless a learned one does better. The winner isn't trained again afterward.

## Reading the report

| Name | What it gives |
|-|-|
| `distance` | This is the winner, exactly as it was tested. |
| `score` | It says how many of all the judgments the winner satisfies. |
| `candidates` | These are plain distance, the weights and the projection, each with its `training` and `held_back` scores. |
| `held_back` | It lists the judgments that training didn't see. |
| `features` | It lists each feature and its `share` of the distance over the judged pairs, largest first. The shares add up to 1, but for rounding, unless they're all 0. |
| `unreconciled` | It lists the problem judgments, furthest from being satisfied first. One is `contradictory` if no distance at all could satisfy it, alone or along with certain others. Every side of a contradiction is listed, and `outcome.is_satisfied()` says which side the distance took. Any other unsatisfied judgment is `unexplained`. |
| `contradiction_with(judgment)` | It returns a smallest contradiction that includes that judgment, if there is one. Each call is a search, so on large, tangled data, ask only about the findings that you show. Asking about 29,000 tangled ones took 38 seconds. |

One more held-back judgment is enough to win. With few judgments that can be luck, so look at `candidates`. Many repeats of one narrowly decided judgment can choose the winner too, since each counts in the scores.

## Using the distance

`distance.between(a, b)` says how far apart two records are. `distance.transform(record)` gives coordinates for a plot or a nearest-neighbor index. Two such points are as far apart as `between` says, except for rounding, which grows with their distance from the origin. The coefficients are in `distance.model`, and a learned distance's overall scale means nothing.

Save a distance with `json.encode`, and load it with `json.decode<similar.Distance>`. `similar.score(distance, records, judgments)` tries it on new judgments.

## When a call fails

A call fails with a `Problem` if there are no records to learn from, a record has the wrong size or a number that isn't finite, a judgment names a missing record, or the arithmetic leaves a float's range. After checking the records and judgments, `suggest` also refuses a question to leave out that names a missing record, and then a negative count.

## Options

Pass them last, as in `similar.learn(records, judgments, similar.Options { max_axes: 2 })`. Each has a ranged type, so check a number from outside first, as with `similar.Percent.of(n)`. One that's out of range panics.

| Option | Default | What it does |
|-|-|-|
| `margin` | 0.2 | Training pushes until the farther pair is this much farther apart: 0.2 is 20%. It settles for less if that satisfies clearly more judgments. |
| `held_back_percent` | 25 | This percentage of the distinct comparisons is held back. It can be from 1 to 99. |
| `max_axes` | 4 | The projection has this many axes, or one for each feature if that's fewer. |
| `max_steps` | 100 | Each stage of training takes at most this many steps. There are three stages, and more for [close calls and gaps](#close-calls-and-related-features). |
| `seed` | 0 | It decides what's held back, and where the projection starts. The same input always gives the same report. |
| `max_features` | no limit | A learned distance may use at most this many features. It can be from 1 up. |

## Choosing what to ask

If a person has to give each judgment, work in rounds. `similar.suggest(records, judgments, count)` returns `count` *open* questions, which are those that the judgments so far don't settle. The most useful come first, and you get all of them if there are fewer. You can start with no judgments, and the first round is then random.

```stet
import local/similar { Choice, Distance, Judgment, Question }

// `ask` finds out whether `question.anchor` is more like `question.first` or `question.second`, and
// returns `:first` or `:second`.
fn interview(records: [List<F64>], ask: fn(Question) -> Choice) -> Distance {
  var judgments = List<Judgment>()
  for _ in 0..5 {
    questions = similar.suggest(records, judgments, 30)
    for question in questions { judgments.push(question.answer(ask(question))) }
  }

  similar.learn(records, judgments).distance
}
```

To leave some questions out, such as those still out with a judge, or to give the options that you learn with, write `similar.suggest(records, judgments, 30, leave_out, options)`. You can make a question yourself, as in `Question { anchor: 0, first: 1, second: 2 }`, save it with `json.encode`, and load it with `json.decode<similar.Question>`.

Two questions are the same if they compare the same two pairs, and exactly equal records count as one. Each that you're given names the first copy of each record, and has the lower position as its first choice. A question is open unless:

- Two of its three records are equal, or differ only by [rounding noise](#rounding-noise).
- A chain of one or more judgments leads from either of its pairs to the other, each one's farther pair being the next one's closer pair. Any judgment can be in a chain, unless its farther pair is of exactly equal records.
- It's the same as one to leave out.

**If the judge can't choose, record no judgment, and put that question in `leave_out` from then on.** A guess would be learned from. A question that's a far closer call than those already answered is taken for a likely *tie*, in which neither choice is closer, and only given when no others are left among those considered. In 200 simulated studies from test/ties.stet, of a judge who goes by one feature of four, these were the shares of ties after the first round:

| The feature is | Random triplets | Suggested |
|-|-:|-:|
| 0 or 1 | 50% | under 0.1% |
| a whole number from 0 to 4 | 27% | under 0.1% |

Ties are harder to foresee if the judge goes by several such features. With two of three levels each, 18% of the suggested questions were ties.

`suggest` takes the same options as `learn`, but it holds nothing back, ignores `max_features`, and trains for at most 30 steps a stage. Its `seed` decides which questions are considered, and the same input always gives the same list.

It trains distances on several samples of your judgments, and picks the questions that they disagree on most, while avoiding several about the same disagreement. In simulated studies of 80 records with ten features, five rounds of 30 questions gave a distance that was wrong on this share of new triplets. Each figure is the mean of 200 studies, from slow/useful.stet.

| The judge goes by | and | Random triplets | Suggested |
|-|-|-:|-:|
| three weights | reverses one answer in ten | 4.8% | 2.2% |
| three weights | is unsure about close calls | 6.3% | 2.9% |
| a projection on two axes | reverses one answer in ten | 23.2% | 16.5% |
| a projection on two axes | is unsure about close calls | 17.8% | 10.0% |
| plain distance | reverses one answer in ten | 0.09% | 0.03% |

**Chosen questions are harder than random ones, so the scores on them understate how good the distance is.** That goes for the held-back scores too. For a fair figure, collect some random triplets as well, keep them out of learning, and use `similar.score`.

## Measuring fewer features

A learned distance usually leaves small coefficients on the features that hardly matter. To be rid of those, set `max_features`. The weights and the projection then each keep their own features with the largest shares over the pairs that training saw, up to that many, and a tie goes to the lower position. Every other feature gets a weight of exactly zero, or a coefficient of exactly zero on every axis. The kept coefficients are the same as with no limit. The limit is applied before the candidates are tested, so it can change which one wins, and the report's scores and shares are of the distances that are left.

You still need a feature if it has a coefficient that isn't zero. This works for a loaded distance too:

```stet
import local/similar { Distance, Judgment }

fn needed_features(distance: Distance) -> List<Int> {
  List.filled_by(distance.feature_count, i => Int(i)).filter(feature => match distance.model {
    :plain => true
    :weights(weights) => weights[feature] != 0.0
    :projection(axes) => axes.any(axis => axis[feature] != 0.0)
  })
}

fn show_needed(records: [List<F64>], judgments: [Judgment]) {
  report = similar.learn(records, judgments, similar.Options { max_features: 1 })
  Console.print("{needed_features(report.distance)}")  // [1], for the first example
}
```

Records keep their full size, so put 0 for each of the others. A dropped feature is still in the report's `features`, with a share of 0. But don't go by the shares, since a feature that's in use also has a share of 0 if it moves none of the judged pairs.

A limit can spend two places on one measurement that's given twice, such as a temperature in two units, and drop a feature that matters. So give each measurement once.

**If plain distance wins, you still need every feature.** It has no coefficients, so the limit leaves it as it is, and a tight limit makes it likelier to win. The learned distances are still in `candidates`, with their scores.

## Close calls and related features

A judgment is a *close call* if its two pairs are almost equally far apart, as the neighbors in a ranking are. Training first pushes for the margin, and then settles for a smaller one if that satisfies clearly more of them.

A judge can also go by a *gap*, which is a mix of features that nearly cancel out, such as an end time less a start time. The projection only uses a gap if that satisfies clearly more judgments, so two ignored features that nearly repeat each other get little share. Each figure here is the mean of 200 simulated studies, from test/recovery.stet.

| The judge goes by | and gives | Result |
|-|-|-|
| three weights, of five features | a ranking, among 100 records | 98.9% satisfied |
| the same | a ranking, among 2,000 records | 99.9% satisfied |
| the same | the 45 pairs of ten records, in order | 98.4% satisfied |
| the duration of events that span a month | 500 triplets | right on 99.5% of new triplets |
| the same | 500 triplets, with one in ten reversed | right on 99.0% of new triplets |
| two features, and not a height in centimeters or in rounded inches | 100 or 500 triplets | a height was never first |

These limits remain:

- Training finds a local optimum, so a better distance may exist. With a short ranking, plain distance can still win by luck. With a long one and many features, a projection can leave a few in a hundred unsatisfied.
- With `max_axes: 1`, training can miss a judge even if one axis would do. For such a judge of 20 features, it did in 28 of 200 studies with 1,000 triplets, and in over half with 300. The default of 4 missed none, where a miss is being right on under 70% of new triplets.
- A gap can be missed if wild values break it in over a fifth of the pairs, or it's under about 1e-12 of its features. Gaps are only sought if the training judgments number at least a 25th of the feature count squared, which is 100 for 50 features, and 10,000 for 500. If you know of a gap, give it as a feature.
- A share goes by what a feature would do alone, so the features of a gap that's in use take nearly all of the shares, even if another matters as much.
- If the judge goes by one of two near-copies, they split its share until enough judgments tell them apart.

## Rounding noise

In training, the two values that a pair has for a feature count as equal when they differ by no more than 1e-14 times the larger of their absolute values, as 0.3 and 0.1 + 0.2 do. A feature that differs only in this way within the training pairs, such as a total of proportions, gets a weight of exactly zero, and a coefficient of exactly zero on every axis. A judgment whose farther pair differs only in this way has no vote in training, but still counts in the scores.

The numbers alone can't always tell noise from a real difference, so the rule has three limits:

- Real differences that are so small beside their values, such as 1e15 against 1e15 + 1, are lost, unless you first subtract the offset.
- Noise around zero, such as 0 against 1e-16, still counts as a difference.
- Noise from a 32-bit float, such as 0.3 against 0.30000001192092896, counts as a real difference.

**Noise that counts as a difference can take over, with no warning.** If the first example gets a third feature that's 0.3 for two records and 0.30000001192092896 for the others, the weights still satisfy 5 of 5, but that feature has over 99% of the shares. A small change in it then makes a huge distance, and a limit of one feature keeps only that one. So round such values first.

The rule is only for training and for choosing questions. `between`, `transform`, plain distance, saved distances, the scores and the shares use the numbers exactly as given. So under `max_features`, noise in a feature that also has real differences can settle a close call over which is kept. Records have to be exactly equal to count as one, in contradictions and in what's held back.

## How long it takes

With 50 features, `learn` took about 6 seconds for 100,000 judgments, and from 30 to 60 seconds and 850 MB for a million, on a busy machine. Gaps or very close calls can make it two or three times as slow. If some of a feature's differences are over 30 times its median one, training is repeated, at most twice, with that feature starting out small. A limit on the features adds about a tenth to the time.

A round of 30 suggested questions about 80 records takes a few hundredths of a second. With 10,000 records of 50 features and 100,000 judgments, 100 questions took about a third longer than learning did, and up to five times as long when hardly any were open. Listing all 3.9 million questions of 200 records with ten features took 19 seconds and 430 MB.

**`suggest` can be slow to find that nothing is open,** since it then has to go through every question. With a full ranking from every anchor, it took 6 seconds for 400 records, and 50 seconds for 700, which is 14 times as long as learning from those 488,600 judgments.

## What's proved

The compiler proves the statements below for every input. They hold for floats as they really round, and for every call that doesn't panic. None of them says that the distance is a good one, which is only tested.

These are about distances and bad input:

- Every distance gives the same answer in both directions, and never a negative, infinite or NaN one. Every well-formed record is at zero from itself.
- `learn`, `suggest`, `score` and `between` always refuse bad input. Good input can only fail with `out_of_range`. That ordinary numbers don't fail that way is only tested: `learn` and `suggest` accept generated records of numbers up to 1e30, however small some are.

These are about the report:

- The report's `score`, each candidate's two scores, and the result of `similar.score` are what you'd get by counting with `between`.
- The candidates are plain distance, the weights and the projection, in that order. You get the one that satisfies the most held-back judgments, and the earlier one in a tie. So a learned distance has to beat plain distance outright.
- Every judgment that the distance doesn't satisfy is in `unreconciled`, and none is there twice. Each finding's `outcome` is what `between` gives for its two pairs, and no satisfied judgment is called unexplained. Which ones are called contradictory is only tested.

These are about holding back. How many judgments are held back, and which, is only tested.

- `held_back` lists positions of your judgments, in ascending order and once each. Every repeat or reversal of a held-back judgment is held back too, even if it names copies of the records.
- Training is given all the other judgments, and learns nothing from the held-back ones. If you change those, or the records that only they name, and the same positions are still held back, the three candidates' distances are the same to the last bit.

These are about limiting the features. That as many are kept as the limit allows, and that they have the largest shares, is only tested.

- Neither the weights nor the projection uses more than `max_features` features. Plain distance isn't limited.
- Each feature is either dropped, or has the same coefficients as with no limit, to the last bit.
- A limit that's at least the number of features gives the same report as no limit, when both calls return one.

These are about noise and questions. That the limit for rounding noise is 1e-14 is only tested.

- A feature that differs only by rounding noise in the training pairs has a weight of zero, and a coefficient of zero on every axis.
- Every suggested question is open, and none is there twice. Each names the first copy of each record, and has the lower position as its first choice.
- `suggest` never gives more questions than you asked for, and gives fewer only if no other is open.

## What's only tested

Tests check the statements below on examples and on generated input, but nothing proves them.

- `between` follows its formula, though the proved laws would allow 0 for every pair. The points from `transform` are that far apart, and a saved distance loads unchanged.
- Training recovers simulated judges, even ones who make mistakes, and the features that they ignore get little weight, even with wild values. That goes for close calls, gaps and near-copies too, which are measured by the studies above, and aren't a promise for every input.
- Rounding noise doesn't change the other features' trained weights or coefficients. A farther pair with only noise has no vote, and differences past the limit are learned from.
- Each option has its effect. The right share is held back, and the answers given don't affect which.
- The right judgments are called contradictory, and `contradiction_with` gives a smallest contradiction. The graph library's search for cycles isn't proved, so `learn` is compared with slow models on generated judgments of eight records, and tried on rings of up to 10,000.
- The features' shares are right and add up to 1, and `features` and `unreconciled` are in order.
- Putting 0 for a dropped feature changes no distance, and suggested questions don't depend on `max_features`.
- Suggested questions lead to a better distance than random ones, and few are ties. Their order, and how long they take, are tested too.
- Bad input gets the right `Problem`, an answer makes the right judgment, and a saved question loads unchanged.
- No call panics. Indexes inside the package that the compiler doesn't prove are checked at run time.

## Running the checks

Run these from this folder. The first proves the claims, and the second runs the tests and the scripts in test/.

```sh
stet prove --thorough
stet test --thorough --scripts
```

Those scripts learn from 100,000 judgments of 50 features, run the studies of close calls, gaps and ties in full, run 50 of the studies of suggested questions for each judge, and time `suggest` at full size.

The two scripts in slow/ are run by hand. The first runs all 200 studies of suggested questions, and holds each error to a fixed limit, which 50 studies are too few for. The second times the cases in which hardly any questions are open. The last command times `learn`, for a number of judgments and a number of features.

```sh
stet build slow/useful.stet && tmp/useful
stet build slow/few_open.stet && tmp/few_open
stet build bench/main.stet -o tmp/bench && tmp/bench 100000 50
```

AGENTS.md says what bench/, slow/, test/ and tests/ are each for, and NOTES.md has the rules that must always hold.
