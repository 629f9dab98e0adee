// The cost that a fit lowers, and one step that should lower it.

import vectors { vec3 }
import ./camera { Vector, baseline }
import ./equations { Bound, Change, Equations }
import ./spot { Miss, Spot, View, is_far_enough }

// Right at a camera's lens, a spot has no error in that camera. That can draw a fit in, and
// rounding would then trap it there. So it keeps away by this fraction of the distance to the
// farthest camera.
const clearance = 1e-5

// A fit aims this fraction beyond the least distance, so that rounding doesn't bring it back.
pub const distance_margin = 1e-14

// Every view resists a step this much, so that there's one best step even if few of them pull.
const damping = 1e-7

// An error costs `pull` times its square, plus `stiffness` times the square of its excess over
// `wall`. An overshoot of a lens's rim costs `rim_stiffness` times its square. With
// `keeps_away`, a spot that's too near to a camera is ruled out.
pub data Penalty {
  wall: F64,
  pull: F64,
  stiffness: F64,
  rim_stiffness: F64 = 1.0,
  keeps_away: Bool,
}

pub fn Penalty.cost(self, views: [View], spot: Spot) -> F64 {
  if @keeps_away and not is_far_enough(views, spot) { return F64.infinity() }
  var total = 0.0
  for view in views {
    Miss { error, overshoot } = view.miss(spot) else return F64.infinity()
    total += @pull * error.powi(2) + @stiffness * max(error - @wall, 0.0).powi(2)
    total += @rim_stiffness * overshoot.powi(2)
  }

  total
}

// A change to a spot, and how much it's expected to lower the cost.
pub data Step { turn: Vector, approach: F64, gain: F64 }

pub fn moved(spot: Spot, step: Step, share: F64) -> Spot {
  direction = spot.direction + step.turn * share
  length = direction.length()
  nearness = (spot.nearness + step.approach * share) / length
  Spot { anchor: spot.anchor, direction: direction / length, nearness }
}

pub fn newton_step(views: [View], spot: Spot, penalty: Penalty) -> Step? {
  first = try spot.direction.unit_perpendicular()
  second = spot.direction.cross(first)
  var equations = Equations.new(), span = 0.0
  for view in views {
    seen = try view.camera.project_with_gradients(spot.snapped_way_from(view.camera.position))
    moves = Moves { first, second, to_anchor: -baseline(spot.anchor, view.camera.position) }
    span = max(span, moves.to_anchor.max_abs_component())
    if seen.overshoot > 0.0 {
      push = -penalty.rim_stiffness * seen.overshoot
      equations.add(moves.rate(seen.of_overshoot), push, penalty.rim_stiffness)
    }

    (of_x, of_y) = (moves.rate(seen.of_x), moves.rate(seen.of_y))
    miss = view.sighting.pixel - seen.pixel
    error = miss.length()
    if error <= penalty.wall {
      equations.add(of_x, miss.x * penalty.pull, penalty.pull + damping)
      equations.add(of_y, miss.y * penalty.pull, penalty.pull + damping)
    } else {
      // The wall is a circle, so the cost curves much more across it than along it.
      (across, along) = (of_x * miss.x + of_y * miss.y, of_y * miss.x - of_x * miss.y)
      force = penalty.pull * error + penalty.stiffness * (error - penalty.wall)
      equations.add(across / error, force, penalty.pull + penalty.stiffness)
      equations.add(along / error, 0.0, force / error + damping)
    }
  }

  change = if penalty.keeps_away {
    try distant_change(views, spot, equations, first, second)
  } else {
    equations.solve(-spot.nearness, max(1.0 / (span * clearance) - spot.nearness, 0.0))
  }

  Step {
    turn: first * change.x + second * change.y,
    approach: change.z,
    gain: equations.gain(change),
  }
}

// Returns the best change that leaves the spot far enough from every camera, or none if it finds
// none. The places that are too near to a camera make a ball, and the change has to end beyond the
// plane that touches that ball on the spot's side. Within a view's narrow cone the two hardly
// differ, and the next step makes up the rest.
fn distant_change(
  views: [View],
  spot: Spot,
  equations: Equations,
  first: Vector,
  second: Vector,
) -> Change? {
  // This is the nearness at the least distance. Any view gives it, since they all have the same
  // least distance. That's over 0, or the fit would have had nothing to keep away from.
  z_unit = (1.0 - distance_margin) / (try views.first()).min_distance
  approach = vec3(0.0, 0.0, 1.0)
  var bounds = List<Bound>()
  for view in views {
    // The least distance goes by each camera's own position, so `baseline` would be wrong here.
    way = spot.exact_way_from(view.camera.position)
    moves = Moves { first, second, to_anchor: spot.anchor - view.camera.position }
    rate = moves.rate(try way.normalize()) * z_unit - approach
    bounds.push(Bound { rate, slack: way.length() * z_unit - spot.nearness })
  }

  // The nearness can't be negative, even by rounding.
  bounds.push(Bound { rate: approach, slack: spot.nearness })
  change = try equations.solve_within(bounds, z_unit)
  vec3(change.x, change.y, max(change.z, -spot.nearness))
}

// How each of the unknowns moves the way from one camera to the spot. `to_anchor` is the way from
// that camera to the spot's anchor.
data Moves { first: Vector, second: Vector, to_anchor: Vector }

// Turns a gradient with respect to the way to the spot into one with respect to the unknowns.
fn Moves.rate(self, gradient: Vector) -> Change {
  vec3(gradient.dot(@first), gradient.dot(@second), gradient.dot(@to_anchor))
}
