// Compares the results of training. Their own losses won't do for that, since a stage can lower its
// loss by blurring the distance, which makes a judge's mistakes less wrong and satisfies none.

import ../core/distance { Distance }
import ./loss { Loss }

// The squared distances that a model puts between an example's closer pair and its farther one.
pub data Squares { near: F64, far: F64 }

// How a result does on the training examples. It doesn't depend on their units.
pub data Standing { missed: Int, total: Size, cost: F64 }

// Every miss costs this, however far off it is. That's nearly twice the most that a satisfied
// example can cost, so a wider margin seldom makes up for a lost judgment.
const miss_cost = 0.5

// Bending to fit a judge's slips can win back about this many standard deviations of the misses.
const luck = 1.4

// A satisfied example costs what `yardstick` says, which has to be the same for all the results
// that are compared.
pub fn Standing.of(measured: [Squares], yardstick: Loss) -> Standing {
  var standing = Standing { missed: 0, total: measured.size, cost: 0.0 }
  for Squares { near, far } in measured {
    if near < far {
      standing.cost += yardstick.cost(near, far).value
    } else {
      standing.missed += 1
      standing.cost += miss_cost
    }
  }

  standing
}

pub fn Standing.with_more_misses(self, count: Int) -> Standing {
  Standing { ..self, missed: @missed + count }
}

pub fn Standing.misses_clearly_fewer(self, other: Standing) -> Bool {
  F64(other.missed - @missed) > luck * F64(other.missed).sqrt()
}

// Whether more training is worth its time, which it isn't for one miss in a thousand.
pub fn Standing.has_room(self) -> Bool {
  Standing { ..self, missed: 0 }.misses_clearly_fewer(self) and 1000 * @missed > @total
}

// The misses come first, since close calls cost a lot even when they're all satisfied.
pub fn Standing.beats(self, other: Standing) -> Bool {
  @misses_clearly_fewer(other) or (@cost < other.cost and not other.misses_clearly_fewer(self))
}

// A learned distance, and how it did in training.
pub data Fit { distance: Distance, standing: Standing }

pub fn Fit.keep_better(edit self, take other: Fit) {
  if other.standing.beats(@standing) { self = other }
}
