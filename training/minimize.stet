// Minimizes a smooth function by L-BFGS (Nocedal and Wright, Numerical Optimization, section 7.2),
// which needs no learning rate.

import math

import ../core/vector { add_scaled, subtract }

// How many recent steps the curvature is estimated from.
const memory = 8

// A step has to gain this share of what its slope promised (Armijo's rule).
const sufficient_gain = 1e-4
const max_halvings = 30

// The search ends when a step lowers the value by less than this share.
const tolerance = 1e-6

// A function's value and gradient at some point.
pub data Slope { value: F64, gradient: List<F64> }

// A step that was taken, how it changed the gradient, and the dot product of the two.
data Step { move: List<F64>, turn: List<F64>, curvature: F64 }

// Returns a point that's no worse than `start`, and is a local minimum if the steps sufficed.
pub fn descend(take start: List<F64>, max_steps: Int, function: fn([F64]) -> Slope) -> List<F64> {
  var point = start, history = List<Step>()
  var slope = function(point)
  for _ in 0..max_steps {
    direction = downhill(slope.gradient, history)
    (next_point, next) = search_line(point, slope, direction, function) else break
    if slope.value - next.value <= tolerance * slope.value.abs() { return next_point }

    move = subtract(next_point, point)
    turn = subtract(next.gradient, slope.gradient)
    curvature = math.dot(move, turn)

    // Where the function curves downward, the estimate is no use.
    if curvature > 0.0 { history.push(Step { move, turn, curvature }) } else { history.clear() }
    if history.size > memory { _ = history.remove(0) }
    (point, slope) = (next_point, next)
  }

  point
}

// The two-loop recursion. With no history, it's the steepest direction, with a length of 1.
fn downhill(gradient: [F64], history: [Step]) -> List<F64> {
  var direction = gradient.map(x => -x), amounts = List.filled(history.size, 0.0)
  for i, step in reverse history {
    amounts[i] = math.dot(step.move, direction) / step.curvature
    add_scaled(edit direction, -amounts[i], step.turn)
  }

  steepness = match history.last() {
    some(step) => math.dot(step.turn, step.turn) / step.curvature
    none => math.dot(gradient, gradient).sqrt()
  }

  if steepness > 0.0 { direction = direction.map(x => x / steepness) }
  for i, step in history {
    correction = amounts[i] - math.dot(step.turn, direction) / step.curvature
    add_scaled(edit direction, correction, step.move)
  }

  direction
}

// Halves a step until it gains enough. It never accepts a value that isn't a number.
fn search_line(
  point: [F64],
  slope: Slope,
  direction: [F64],
  function: fn([F64]) -> Slope,
) -> (List<F64>, Slope)? {
  promised = -math.dot(slope.gradient, direction)
  if not (promised > 0.0 and promised.is_finite()) { return none }

  var length = 1.0
  for _ in 0..max_halvings {
    var next_point = copy point
    add_scaled(edit next_point, length, direction)
    next = function(next_point)
    if slope.value - next.value >= sufficient_gain * length * promised { return (next_point, next) }
    length /= 2.0
  }

  none
}
