// Moves a spot to where it has the least error in the pictures, without passing the limit in any,
// or coming too near to a camera.

import vectors { vec3 }
import ./camera { Vector, baseline }
import ./depth { has_depth }
import ./equations { Bound, Change, Equations }
import ./spot { Miss, Spot, View, is_seen, squared_error }

// A fit aims this fraction inside the limit, since a penalty never quite stops an error at its
// wall.
const margin = 1e-5

// Right at a camera's lens, a spot has no error in that camera. That can draw a fit in, and
// rounding would then trap it there. So it keeps away by this fraction of the distance to the
// farthest camera.
const clearance = 1e-5

// A fit aims this fraction beyond the least distance, so that rounding doesn't bring it back.
const distance_margin = 1e-14

// Every view resists a step this much, so that there's one best step even if few of them pull.
const damping = 1e-7

// Some views, a spot that they all agree on, and the sum of their squared errors.
pub data Fit { views: List<View>, spot: Spot, squared_error: F64 }

// The better of two fits has the lower rank: more views, or as many with less error.
pub fn Fit.rank(self) -> (Int, F64) { (-@views.size, @squared_error) }

// Searches from `start` for the spot with the least squared error, among those that are within
// `limit` pixels in every view, and far enough from each camera. Returns none if it finds none,
// which means that the views disagree.
pub fn fit(take views: List<View>, start: Spot, limit: F64) -> Fit? {
  // Most fits end far enough away by themselves, and steps are faster if they needn't see to that.
  plain = Penalty { wall: limit * (1.0 - margin), pull: 1.0, stiffness: 0.0, keeps_away: false }
  var spot = try settle(views, start, plain, limit)
  if not is_far_enough(views, spot) {
    spot = settle_farther(views, spot, plain, limit) else try step_aside(views, spot, plain, limit)
  }

  Fit { squared_error: squared_error(views, spot), views, spot }
}

// Moves to the least squared error that's within the limit. `plain` has no stiffness.
fn settle(views: [View], start: Spot, plain: Penalty, limit: F64) -> Spot? {
  spot = try descend(views, start, plain)
  if is_within(views, spot, limit) { spot } else { compromise(views, spot, plain, limit) }
}

// Like `settle`, but first backs away from the cameras, and then keeps away. It backs away in
// stages, since cameras all around may leave only a pocket, which a step can't find until it's
// close.
fn settle_farther(views: [View], start: Spot, plain: Penalty, limit: F64) -> Spot? {
  var spot = start
  for shortfall in [1e-2, 1e-3, 1e-5, 1e-8, 0.0] {
    spot = try back_away(with_distance(views, least => least * (1.0 - shortfall)), spot)
  }

  settle(views, spot, Penalty { ..plain, keeps_away: true }, limit)
}

// Like `settle_farther`, but first turns the spot a little to one side, by less than the limit.
// Right between two cameras that face each other, the only way out is sideways, but a step has no
// side to choose.
fn step_aside(views: [View], spot: Spot, plain: Penalty, limit: F64) -> Spot? {
  first = try spot.direction.unit_perpendicular()
  angle = min(limit / (try views.first()).camera.optics.lens.fx / 4.0, 0.01)
  aside = Step { turn: (first + spot.direction.cross(first)) * angle, approach: 0.0, gain: 0.0 }
  found = settle_farther(views, moved(spot, aside, 1.0), plain, limit)
  if found is not none { return found }

  // Other cameras may block that side. The other is only worth the time for a spot that's right at
  // the least distance, since most that come here have no way out.
  if not is_far_enough(with_distance(views, least => least * (1.0 - 1e-8)), spot) { return none }
  settle_farther(views, moved(spot, aside, -1.0), plain, limit)
}

// Makes the least move that takes a spot far enough from every camera.
fn back_away(views: [View], start: Spot) -> Spot? {
  // With a pull, the step could go right past a far camera that faces the others.
  penalty = Penalty { wall: F64.infinity(), pull: 0.0, stiffness: 0.0, keeps_away: true }

  // One step does it, apart from rounding.
  var spot = start
  for _ in 0..30 {
    if is_far_enough(views, spot) { return spot }
    spot = spot.anchored_nearby(views)
    spot = moved(spot, try newton_step(views, spot, penalty), 1.0)
  }

  none
}

// Returns none if the fit only gives a direction. `min_sine` is as for `fix_depth`.
pub fn Fit.position(self, limit: F64, min_sine: F64) -> Vector? {
  spot = @spot_for_position(limit)
  if not (bears_rounding(@views, spot, limit) and has_depth(@views, limit, min_sine)) {
    return none
  }

  spot.position()
}

// A position is rounded to the world's coordinates, which are coarse far from their origin, and
// that can push a view over the limit, or bring it too near. Returns a spot that has the room to
// bear it, or else the fit's own.
pub fn Fit.spot_for_position(self, limit: F64) -> Spot {
  point = @spot.position() else return @spot
  if bears_rounding(@views, @spot, limit) { return @spot }

  // Both the position and its distance from a camera are rounded, each in proportion to its size.
  farther = with_distance(@views, least => {
    least * (1.0 + distance_margin) + point.length() * F64.epsilon()
  })

  for room in [1e-5, 1e-4, 3e-4, 1e-3, 3e-3, 1e-2, 1e-1] {
    tighter = fit(copy farther, @spot, limit * (1.0 - room)) else break
    if bears_rounding(@views, tighter.spot, limit) { return tighter.spot }
  }

  @spot
}

fn bears_rounding(views: [View], spot: Spot, limit: F64) -> Bool {
  point = spot.position() else return true  // There's nothing to round.
  views.all(view => {
    view.camera.project(point) is some(pixel)
      and (pixel - view.sighting.pixel).length() <= limit
      and (point - view.camera.position).length() >= view.min_distance
  })
}

// Changes each view's least distance, if it has one.
fn with_distance(views: [View], change: fn(F64) -> F64) -> List<View> {
  views.map(view => {
    View {
      ..view,
      min_distance: if view.min_distance > 0.0 { change(view.min_distance) } else { 0.0 },
    }
  })
}

// Plain least squares can leave one view over the limit, where another spot would suit them all.
// `start` is the least-squares spot.
fn compromise(views: [View], start: Spot, plain: Penalty, limit: F64) -> Spot? {
  inside = try move_within(views, start, plain, limit)
  var spot = inside
  for stiffness in [1e1, 1e3, 1e5, 1e7, 1e9] {
    spot = descend(views, spot, Penalty { ..plain, stiffness }) else break
    if is_within(views, spot, limit) { return spot }
  }

  inside
}

// Moves the least-squares spot to any place that's within the limit, or returns none if there's no
// such place. Only the excesses over a wall count here. Each view allows a convex cone, except
// right where a lens folds. So that cost has no false minimum, which a mix with the squared errors
// does have.
//
// The wall rises toward the limit in stages. Right at the limit, a view that's just inside it has
// no say in a step and then blocks it, so the spot would creep.
fn move_within(views: [View], start: Spot, plain: Penalty, limit: F64) -> Spot? {
  var spot = start, wall = 0.0
  for gap in [1e-1, 1e-2, 1e-3, 1e-4, margin] {
    // No move from here lowers every error that's over the wall, so if those are all over the limit
    // too, the views disagree. The first pass settles most pairs with a mismatch.
    if not views.any(view => wall < view.error(spot) <= limit) { return none }

    wall = limit * (1.0 - gap)
    spot = try descend(views, spot, Penalty { ..plain, wall, pull: 0.0, stiffness: 1.0 })
    if is_within(views, spot, limit) { return spot }
  }

  none
}

fn is_within(views: [View], spot: Spot, limit: F64) -> Bool {
  views.all(view => view.error(spot) <= limit)
}

fn is_far_enough(views: [View], spot: Spot) -> Bool { views.all(view => view.is_far_enough(spot)) }

// An error costs `pull` times its square, plus `stiffness` times the square of its excess over
// `wall`. An overshoot of a lens's rim costs `rim_stiffness` times its square. With
// `keeps_away`, a spot that's too near to a camera is ruled out.
data Penalty { wall: F64, pull: F64, stiffness: F64, rim_stiffness: F64 = 1.0, keeps_away: Bool }

fn Penalty.cost(self, views: [View], spot: Spot) -> F64 {
  if @keeps_away and not is_far_enough(views, spot) { return F64.infinity() }
  var total = 0.0
  for view in views {
    Miss { error, overshoot } = view.miss(spot) else return F64.infinity()
    total += @pull * error.powi(2) + @stiffness * max(error - @wall, 0.0).powi(2)
    total += @rim_stiffness * overshoot.powi(2)
  }

  total
}

// Lowers the cost, and returns a spot that every camera sees, or none if it finds none. A spot
// could only creep along a stiff rim, so the rims start soft, and stiffen while one is overshot too
// far.
fn descend(views: [View], start: Spot, penalty: Penalty) -> Spot? {
  var spot = start
  for rim_stiffness in [1.0, 1e2, 1e4, 1e6, 1e8] {
    spot = try gauss_newton(views, spot, Penalty { ..penalty, rim_stiffness })
    if is_seen(views, spot) { return spot }
  }

  none
}

// Steps for as long as that lowers the cost. Returns none if `start` is behind one of the cameras.
fn gauss_newton(views: [View], start: Spot, penalty: Penalty) -> Spot? {
  var spot = start, cost = penalty.cost(views, start)
  if not cost.is_finite() { return none }
  for _ in 0..1_000 {
    spot = spot.anchored_nearby(views)
    step = try newton_step(views, spot, penalty)
    if not step.gain > cost * 1e-12 + 1e-20 { break }
    (next, next_cost) = line_search(views, spot, penalty, step, cost) else break
    spot = next
    cost = next_cost
  }

  spot
}

// A change to a spot, and how much it's expected to lower the cost.
data Step { turn: Vector, approach: F64, gain: F64 }

fn moved(spot: Spot, step: Step, share: F64) -> Spot {
  direction = spot.direction + step.turn * share
  length = direction.length()
  nearness = (spot.nearness + step.approach * share) / length
  Spot { anchor: spot.anchor, direction: direction / length, nearness }
}

// Takes as much of the step as lowers the cost, and returns the new spot and its cost.
fn line_search(views: [View], spot: Spot, penalty: Penalty, step: Step, cost: F64) -> (Spot, F64)? {
  // With no pull, a whole step would put a view right on its wall, where the next step wouldn't see
  // it. Two views could then push the spot back and forth for a long time.
  var share = if penalty.pull > 0.0 { 1.0 } else { 0.9 }
  for _ in 0..40 {
    next = moved(spot, step, share)
    next_cost = penalty.cost(views, next)
    if next_cost < cost { return (next, next_cost) }
    share /= 2.0
  }

  none
}

fn newton_step(views: [View], spot: Spot, penalty: Penalty) -> Step? {
  first = try spot.direction.unit_perpendicular()
  second = spot.direction.cross(first)
  var equations = Equations.new(), span = 0.0
  for view in views {
    seen = try view.camera.project_with_gradients(spot.seen_from(view.camera.position))
    moves = Moves { first, second, baseline: -baseline(spot.anchor, view.camera.position) }
    span = max(span, moves.baseline.max_abs_component())
    if seen.overshoot > 0.0 {
      push = -penalty.rim_stiffness * seen.overshoot
      equations.add(moves.rate(seen.of_overshoot), push, penalty.rim_stiffness)
    }

    (of_x, of_y) = (moves.rate(seen.of_x), moves.rate(seen.of_y))
    miss = view.sighting.pixel - seen.pixel
    error = miss.length()
    if error <= penalty.wall {
      equations.add(of_x, miss.x * penalty.pull, penalty.pull + damping)
      equations.add(of_y, miss.y * penalty.pull, penalty.pull + damping)
    } else {
      // The wall is a circle, so the cost curves much more across it than along it.
      (across, along) = (of_x * miss.x + of_y * miss.y, of_y * miss.x - of_x * miss.y)
      force = penalty.pull * error + penalty.stiffness * (error - penalty.wall)
      equations.add(across / error, force, penalty.pull + penalty.stiffness)
      equations.add(along / error, 0.0, force / error + damping)
    }
  }

  change = if penalty.keeps_away {
    try distant_change(views, spot, equations, first, second)
  } else {
    equations.solve(-spot.nearness, max(1.0 / (span * clearance) - spot.nearness, 0.0))
  }

  Step {
    turn: first * change.x + second * change.y,
    approach: change.z,
    gain: equations.gain(change),
  }
}

// Returns the best change that leaves the spot far enough from every camera, or none if it finds
// none. The places that are too near to a camera make a ball, and the change has to end beyond the
// plane that touches that ball on the spot's side. Within a view's narrow cone the two hardly
// differ, and the next step makes up the rest.
fn distant_change(
  views: [View],
  spot: Spot,
  equations: Equations,
  first: Vector,
  second: Vector,
) -> Change? {
  approach = vec3(0.0, 0.0, 1.0)
  var bounds = List<Bound>(), z_unit = 0.0
  for view in views {
    seen = spot.offset_from(view.camera.position)
    moves = Moves { first, second, baseline: spot.anchor - view.camera.position }
    z_unit = (1.0 - distance_margin) / view.min_distance
    rate = moves.rate(try seen.normalize()) * z_unit - approach
    bounds.push(Bound { rate, slack: seen.length() * z_unit - spot.nearness })
  }

  // The nearness can't be negative, even by rounding.
  bounds.push(Bound { rate: approach, slack: spot.nearness })
  change = try equations.solve_within(bounds, z_unit)
  vec3(change.x, change.y, max(change.z, -spot.nearness))
}

// How each of the unknowns moves the direction that one camera sees the spot in.
data Moves { first: Vector, second: Vector, baseline: Vector }

// Turns a gradient with respect to that direction into one with respect to the unknowns.
fn Moves.rate(self, gradient: Vector) -> Change {
  vec3(gradient.dot(@first), gradient.dot(@second), gradient.dot(@baseline))
}
