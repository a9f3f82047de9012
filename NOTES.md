# Notes

## Open questions
None.

## Rules that must always hold
1. The distance from A to B is the distance from B to A.
2. No distance is negative, and a record is at distance zero from itself.
3. If I count the satisfied judgments myself, with the distance that I was given, I get the count
   that was reported.
4. I keep plain distance unless a learned one satisfies more of the held-back judgments.
5. Nothing is learned from a judgment that was held back.
6. Every judgment that the distance gets wrong is listed, and none is called contradictory unless
   it really is.
7. A feature that differs only by rounding noise within the training pairs has no effect on either
   learned distance. README.md says what counts as noise.
8. Nothing but that noise is dropped: a training pair that has none is used exactly as I gave it.
9. Every question that I'm given is open, and none is there twice. README.md says which are open.
10. I'm given fewer questions than I asked for only if no other is open, and never more.
11. No learned distance uses more features than my limit.
12. A limit that's at least the number of features gives exactly the report that no limit gives.
13. If my judge never slips, and goes by weights or a small projection, I get a distance that
    satisfies nearly all of the judgments, even when they're close calls or rest on the gap between
    two features. This is measured by studies, and isn't a promise for every input.
14. A feature that my judge ignores isn't ranked above those that the judge goes by, given enough
    judgments, even if another nearly repeats it. This is measured in the same way.
15. The shares add up to 1, but for rounding, unless they're all 0.

## Other rules that a user would notice
- One more held-back judgment is enough for a learned distance to be "better" than the plain one.
  With few judgments that can be luck, so every candidate's score is reported.
- Plain distance isn't rescaled. It's Euclidean distance on the numbers as they were given.
- A judgment is "contradictory" if it can't hold, alone or with some others, under any distance at
  all. One that only the returned distance gets wrong is "unexplained".
- If the weights and the projection tie on the held-back judgments, the weights are chosen.
- A smaller margin or a gap satisfies "clearly more" if the misses in training fall by over 1.4 times
  their square root, with each gap counted as a miss. Neither is tried for one miss in a thousand.
- A minor feature may get no weight if the training judgments are all past the margin without it.
- The winner isn't trained again on the held-back judgments, so its scores describe it exactly.
- Records with exactly equal values count as one record, in contradictions and in what's held back.
- Repeated and reversed answers to one comparison are held back together. Each still counts in the
  scores, and as a vote in training, even if it's contradictory.
- The number of held-back comparisons is rounded up, but one is always left for training. So with
  fewer than two, nothing is held back and plain distance is kept.
- 0 and -0 are equal, so neither is noise. Which one a record has can change where the projection
  starts.
- A feature whose differences are far below 1e-250 may get less weight than it deserves.
- In the features' shares, a pair counts in proportion to its distance, but the longest tenth of the
  pairs count no more than the next.
- The shares that decide which features a limit keeps are over the training pairs alone, because of
  rule 5. The report's are over all the judged pairs, so a close call can go the other way.
- Those shares are worked out once, before anything is dropped, and only exactly equal ones tie.
- The limit is applied before the candidates are tested, so it can change which one wins.
- Every record has to be well formed, even if no judgment names it.
- With no judgments, the questions are picked at random, by the seed.
- "Most useful" is an estimate, among a random sample of the open questions. So asking for more
  questions can change which come first.
- A question is likely to be a tie, and comes last, if over a quarter of the distances that choose
  it find it at least twice as close a call as all but the closest twentieth of the judgments.
- A question that's left out isn't taken as about to be answered, so one much like it may be given.
- A question to leave out may repeat a record. It then leaves out nothing, since it isn't open.
- If the questions to leave out name several missing records, the first is reported, going by
  anchor, first choice and second choice.
