# Notes

## Open questions
- **How much better is "better"?** One more held-back judgment is enough for a learned distance to
  replace the plain one. With few judgments that can be luck, so every candidate's score is reported.
- **Is plain distance rescaled?** No. It's Euclidean distance on the numbers as they were given.
- **What is "contradictory"?** A judgment that can't hold, alone or with some others, under any
  distance at all. One that only the returned distance gets wrong is "unexplained".

## Rules that must always hold
1. The distance from A to B is the distance from B to A.
2. No distance is negative, and a record is at distance zero from itself.
3. If I count the satisfied judgments myself, with the distance that I was given, I get the count
   that was reported.
4. I keep plain distance unless a learned one satisfies more of the held-back judgments.
5. Nothing is learned from a judgment that was held back.
6. Every judgment that the distance gets wrong is listed, and none is called contradictory unless
   it really is.
