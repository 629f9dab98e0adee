// Moves a spot to where it has the least error in the pictures.

import vectors { Vec3, vec3 }
import ./camera { Vector }
import ./spot { Spot, View, squared_error }

// Returns the spot with the least squared error, by Gauss-Newton steps from `start`. Returns none
// if one of the cameras can't see `start`.
pub fn refine(views: [View], start: Spot) -> Spot? {
  var spot = start, cost = squared_error(views, start)
  if not cost.is_finite() { return none }
  for _ in 0..100 {
    step = try newton_step(views, spot)
    if not step.gain > cost * 1e-12 + 1e-20 { break }
    (next, next_cost) = line_search(views, spot, step, cost) else break
    spot = next
    cost = next_cost
  }

  spot
}

// A change to a spot, and how much it's expected to lower the cost.
data Step { turn: Vector, approach: F64, gain: F64 }

// Takes as much of the step as lowers the cost, and returns the new spot and its cost.
fn line_search(views: [View], spot: Spot, step: Step, cost: F64) -> (Spot, F64)? {
  var share = 1.0
  for _ in 0..40 {
    direction = spot.direction + step.turn * share
    length = direction.length()
    nearness = (spot.nearness + step.approach * share) / length
    next = Spot { anchor: spot.anchor, direction: direction / length, nearness }
    next_cost = squared_error(views, next)
    if next_cost < cost { return (next, next_cost) }
    share /= 2.0
  }

  none
}

fn newton_step(views: [View], spot: Spot) -> Step? {
  first = try spot.direction.unit_perpendicular()
  second = spot.direction.cross(first)
  var equations = Equations {}
  for view in views {
    seen = try view.camera.project_with_gradients(spot.seen_from(view.camera.position))
    baseline = spot.anchor - view.camera.position
    of_x = vec3(seen.of_x.dot(first), seen.of_x.dot(second), seen.of_x.dot(baseline))
    of_y = vec3(seen.of_y.dot(first), seen.of_y.dot(second), seen.of_y.dot(baseline))
    miss = view.sighting.pixel - seen.pixel
    equations.add(of_x, miss.x)
    equations.add(of_y, miss.y)
  }

  change = equations.solve(-spot.nearness)
  Step {
    turn: first * change.x + second * change.y,
    approach: change.z,
    gain: equations.gain(change),
  }
}

// The unknowns of a step: x and y turn the spot's direction, and z adds to its nearness.
type Change = Vec3<F64>

// The normal equations of a least-squares problem: a symmetric matrix's rows, and the right side.
type Equations {
  x: Change = Vec3.zero(),
  y: Change = Vec3.zero(),
  z: Change = Vec3.zero(),
  right: Change = Vec3.zero(),
}

// Asks for a change whose dot product with `rate` is `wanted`.
fn Equations.add(edit self, rate: Change, wanted: F64) {
  @x += rate * rate.x
  @y += rate * rate.y
  @z += rate * rate.z
  @right += rate * wanted
}

// Returns the best change whose z is at least `least_z`. It eliminates z last, since the views may
// say nothing about depth, and then z is 0 and the other two can still be found.
fn Equations.solve(self, least_z: F64) -> Change {
  y = @y - @x * (@y.x / @x.x)
  right_y = @right.y - @right.x * (@y.x / @x.x)
  pivot = @z.z - @x.z * (@z.x / @x.x) - y.z * (y.z / y.y)
  right_z = @right.z - @right.x * (@z.x / @x.x) - right_y * (y.z / y.y)

  change_z = if pivot > @z.z * 1e-14 { max(right_z / pivot, least_z) } else { 0.0 }
  change_y = (right_y - y.z * change_z) / y.y
  vec3((@right.x - @x.y * change_y - @x.z * change_z) / @x.x, change_y, change_z)
}

// Returns how much a change lowers the sum of squares.
fn Equations.gain(self, change: Change) -> F64 {
  change.dot(@right * 2.0 - vec3(@x.dot(change), @y.dot(change), @z.dot(change)))
}
