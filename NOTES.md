# Notes

## Open questions
None.

## Rules that must always hold
1. The distance from A to B is the distance from B to A. It's never negative, and a record is at
   distance zero from itself.
2. If I count the satisfied judgments myself, with the distance that I was given, I get the count
   that was reported.
3. I keep plain distance unless a learned one satisfies more of the held-back judgments.
4. Nothing is learned from a judgment that was held back.
5. Every judgment that the distance gets wrong is listed, and none is called contradictory unless
   it really is.
6. Training drops rounding noise, and nothing else. A feature that has only noise within the
   training pairs has no effect on either learned distance, and a training pair that has none is
   used exactly as I gave it. README.md says what counts as noise.
7. I'm given as many open questions as I asked for, or all of them if there are fewer, and none
   twice. README.md says which are open.
8. No learned distance uses more features than my limit, and a limit that's at least the number of
   features gives exactly the report that no limit gives.
9. My judge is recovered, as measured by studies and not as a promise for every input. If the judge
   never slips, and goes by weights or a small projection, the distance satisfies nearly all of the
   judgments, even when they're close calls or rest on the gap between two features. Given enough
   judgments, a feature that the judge ignores isn't ranked above those that the judge goes by, even
   if another nearly repeats it.
10. The shares add up to 1, but for rounding, unless they're all 0.

## Other rules that a user would notice
- Every record has to be well formed, even if no judgment names it.
- The number of held-back comparisons is rounded up, but one is always left for training. So with
  fewer than two, nothing is held back and plain distance is kept.
- Each repeated or reversed answer to a comparison is a vote in training, even if it's contradictory.
- A smaller margin or a gap satisfies "clearly more" if the misses in training fall by over 1.4 times
  their square root, with each gap counted as a miss. Neither is tried for one miss in a thousand.
- A minor feature may get no weight if the training judgments are all past the margin without it.
- A feature whose differences are far below 1e-250 may get less weight than it deserves.
- 0 and -0 are equal, so neither is noise. Which one a record has can change where the projection
  starts.
- In the features' shares, a pair counts in proportion to its distance, but the longest tenth of the
  pairs count no more than the next.
- The shares that decide which features a limit keeps are worked out once, before anything is
  dropped, and only exactly equal ones tie. They leave out the held-back pairs, which the report's
  shares include, so a close call can go the other way there.
- "Most useful" is an estimate, among a random sample of the open questions. So asking for more
  questions can change which come first.
- A question is likely to be a tie, and comes last, if over a quarter of the distances that choose
  it find it at least twice as close a call as all but the closest twentieth of the judgments.
- A question that's left out isn't taken as about to be answered, so one much like it may be given.
- A question to leave out may repeat a record. It then leaves out nothing, since it isn't open.
- If the questions to leave out name several missing records, the first is reported, going by
  anchor, first choice and second choice.
