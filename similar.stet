// Learns a distance between numeric records from judgments that one pair is closer than another,
// and identifies the judgments that it can't reconcile.

pub module

import ./core/distance
import ./core/judging
import ./core/problem

pub type Distance = distance.Distance
pub type Judgment = judging.Judgment
pub type Kind = distance.Kind
pub type Model = distance.Model
pub type Outcome = judging.Outcome
pub type Pair = judging.Pair
pub type Problem = problem.Problem
