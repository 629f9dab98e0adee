// Moves a spot to where it has the least error in the pictures, without passing the limit in any.

import vectors { Vec3, vec3 }
import ./camera { Vector }
import ./spot { Spot, View, squared_error }

// A fit aims this fraction inside the limit, since a penalty never quite stops an error at its
// wall.
const margin = 1e-5

// Some views, a spot that's within the limit in all of them, and the sum of their squared errors.
pub data Fit { views: List<View>, spot: Spot, squared_error: F64 }

// Searches from `start` for the spot with the least squared error, among those that are within
// `limit` pixels in every view. Returns none if it finds none, which means that the views disagree.
//
// Plain least squares can leave one view over the limit, where a compromise would suit them all. So
// if that happens, the fit goes on with a stiffer and stiffer penalty on each error's excess.
pub fn fit(take views: List<View>, start: Spot, limit: F64) -> Fit? {
  wall = limit * (1.0 - margin)
  var spot = start
  for stiffness in [0.0, 1e1, 1e2, 1e3, 1e4, 1e5, 1e6, 1e7, 1e8, 1e9] {
    penalty = Penalty { wall, stiffness }
    spot = try descend(views, spot, penalty)
    if views.all(view => view.error(spot) <= limit) {
      return Fit { squared_error: squared_error(views, spot), views, spot }
    }

    // A spot that was inside every wall would have cost less than this.
    if penalty.cost(views, spot) > F64(views.size) * wall * wall { return none }
  }

  none
}

// An error costs its square, plus `stiffness` times the square of its excess over `wall`.
data Penalty { wall: F64, stiffness: F64 }

fn Penalty.cost(self, views: [View], spot: Spot) -> F64 {
  var total = 0.0
  for view in views {
    error = view.error(spot)
    if not error.is_finite() { return F64.infinity() }
    total += error.powi(2) + @stiffness * max(error - @wall, 0.0).powi(2)
  }

  total
}

// Lowers the cost by Gauss-Newton steps. Returns none if one of the cameras can't see `start`.
fn descend(views: [View], start: Spot, penalty: Penalty) -> Spot? {
  var spot = start, cost = penalty.cost(views, start)
  if not cost.is_finite() { return none }
  for _ in 0..100 {
    step = try newton_step(views, spot, penalty)
    if not step.gain > cost * 1e-12 + 1e-20 { break }
    (next, next_cost) = line_search(views, spot, penalty, step, cost) else break
    spot = next
    cost = next_cost
  }

  spot
}

// A change to a spot, and how much it's expected to lower the cost.
data Step { turn: Vector, approach: F64, gain: F64 }

// Takes as much of the step as lowers the cost, and returns the new spot and its cost.
fn line_search(views: [View], spot: Spot, penalty: Penalty, step: Step, cost: F64) -> (Spot, F64)? {
  var share = 1.0
  for _ in 0..40 {
    direction = spot.direction + step.turn * share
    length = direction.length()
    nearness = (spot.nearness + step.approach * share) / length
    next = Spot { anchor: spot.anchor, direction: direction / length, nearness }
    next_cost = penalty.cost(views, next)
    if next_cost < cost { return (next, next_cost) }
    share /= 2.0
  }

  none
}

fn newton_step(views: [View], spot: Spot, penalty: Penalty) -> Step? {
  first = try spot.direction.unit_perpendicular()
  second = spot.direction.cross(first)
  var equations = Equations {}
  for view in views {
    seen = try view.camera.project_with_gradients(spot.seen_from(view.camera.position))
    baseline = spot.anchor - view.camera.position
    of_x = vec3(seen.of_x.dot(first), seen.of_x.dot(second), seen.of_x.dot(baseline))
    of_y = vec3(seen.of_y.dot(first), seen.of_y.dot(second), seen.of_y.dot(baseline))
    miss = view.sighting.pixel - seen.pixel
    error = miss.length()
    if error <= penalty.wall {
      equations.add(of_x, miss.x, 1.0)
      equations.add(of_y, miss.y, 1.0)
    } else {
      // The wall is a circle, so the cost curves much more across it than along it.
      (across, along) = (of_x * miss.x + of_y * miss.y, of_y * miss.x - of_x * miss.y)
      force = error + penalty.stiffness * (error - penalty.wall)
      equations.add(across / error, force / (1.0 + penalty.stiffness), 1.0 + penalty.stiffness)
      equations.add(along / error, 0.0, force / error)
    }
  }

  change = equations.solve(-spot.nearness)
  Step {
    turn: first * change.x + second * change.y,
    approach: change.z,
    gain: equations.gain(change),
  }
}

// The unknowns of a step: x and y turn the spot's direction, and z adds to its nearness.
type Change = Vec3<F64>

// The normal equations of a least-squares problem: a symmetric matrix's rows, and the right side.
type Equations {
  x: Change = Vec3.zero(),
  y: Change = Vec3.zero(),
  z: Change = Vec3.zero(),
  right: Change = Vec3.zero(),
}

// Asks for a change whose dot product with `rate` is `wanted`.
fn Equations.add(edit self, rate: Change, wanted: F64, weight: F64) {
  weighted = rate * weight
  @x += weighted * rate.x
  @y += weighted * rate.y
  @z += weighted * rate.z
  @right += weighted * wanted
}

// Returns the best change whose z is at least `least_z`. It eliminates z last, since the views may
// say nothing about depth, and then z is 0 and the other two can still be found.
fn Equations.solve(self, least_z: F64) -> Change {
  y = @y - @x * (@y.x / @x.x)
  right_y = @right.y - @right.x * (@y.x / @x.x)
  pivot = @z.z - @x.z * (@z.x / @x.x) - y.z * (y.z / y.y)
  right_z = @right.z - @right.x * (@z.x / @x.x) - right_y * (y.z / y.y)

  change_z = if pivot > @z.z * 1e-14 { max(right_z / pivot, least_z) } else { 0.0 }
  change_y = (right_y - y.z * change_z) / y.y
  vec3((@right.x - @x.y * change_y - @x.z * change_z) / @x.x, change_y, change_z)
}

// Returns how much a change lowers the sum of squares.
fn Equations.gain(self, change: Change) -> F64 {
  change.dot(@right * 2.0 - vec3(@x.dot(change), @y.dot(change), @z.dot(change)))
}
