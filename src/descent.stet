// Moves a spot downhill, to the least squared error that's within the limit in every view.

import ./spot { Spot, View, is_seen }
import ./step { Penalty, Step, moved, newton_step }

// A fit aims this fraction inside the limit, since a penalty never quite stops an error at its
// wall.
const margin = 1e-5

// Returns none if it finds no spot that's within the limit. With `keeps_away`, `start` has to be
// far enough from every camera, and the spot stays so.
pub fn settle(views: [View], start: Spot, limit: F64, keeps_away: Bool) -> Spot? {
  plain = Penalty { wall: limit * (1.0 - margin), pull: 1.0, stiffness: 0.0, keeps_away }
  spot = try descend(views, start, plain)
  if is_within(views, spot, limit) { spot } else { compromise(views, spot, plain, limit) }
}

// Plain least squares can leave one view over the limit, where another spot would suit them all.
// `start` is the least-squares spot, which `plain` led to.
fn compromise(views: [View], start: Spot, plain: Penalty, limit: F64) -> Spot? {
  inside = try move_within(views, start, plain, limit)
  var spot = inside
  for stiffness in [1e1, 1e3, 1e5, 1e7, 1e9] {
    spot = descend(views, spot, Penalty { ..plain, stiffness }) else break
    if is_within(views, spot, limit) { return spot }
  }

  inside
}

// Moves the least-squares spot to any place that's within the limit, or returns none if there's no
// such place. Only the excesses over a wall count here. Each view allows a convex cone, except
// right where a lens folds. So that cost has no false minimum, which a mix with the squared errors
// does have.
//
// The wall rises toward the limit in stages. Right at the limit, a view that's just inside it has
// no say in a step and then blocks it, so the spot would creep.
fn move_within(views: [View], start: Spot, plain: Penalty, limit: F64) -> Spot? {
  var spot = start, wall = 0.0
  for gap in [1e-1, 1e-2, 1e-3, 1e-4, margin] {
    // No move from here lowers every error that's over the wall, so if those are all over the limit
    // too, the views disagree. The first pass settles most pairs with a mismatch.
    if not views.any(view => wall < view.error(spot) <= limit) { return none }

    wall = limit * (1.0 - gap)
    spot = try descend(views, spot, Penalty { ..plain, wall, pull: 0.0, stiffness: 1.0 })
    if is_within(views, spot, limit) { return spot }
  }

  none
}

fn is_within(views: [View], spot: Spot, limit: F64) -> Bool {
  views.all(view => view.error(spot) <= limit)
}

// Lowers the cost, and returns a spot that every camera sees, or none if it finds none. A spot
// could only creep along a stiff rim, so the rims start soft, and stiffen while one is overshot too
// far.
fn descend(views: [View], start: Spot, penalty: Penalty) -> Spot? {
  var spot = start
  for rim_stiffness in [1.0, 1e2, 1e4, 1e6, 1e8] {
    spot = try gauss_newton(views, spot, Penalty { ..penalty, rim_stiffness })
    if is_seen(views, spot) { return spot }
  }

  none
}

// Steps for as long as that lowers the cost. Returns none if `start` is behind one of the cameras.
fn gauss_newton(views: [View], start: Spot, penalty: Penalty) -> Spot? {
  var spot = start, cost = penalty.cost(views, start)
  if not cost.is_finite() { return none }
  for _ in 0..1_000 {
    spot = spot.anchored_nearby(views)
    step = try newton_step(views, spot, penalty)
    if not step.gain > cost * 1e-12 + 1e-20 { break }
    (next, next_cost) = backtrack(views, spot, penalty, step, cost) else break
    spot = next
    cost = next_cost
  }

  spot
}

// Takes as much of the step as lowers the cost, and returns the new spot and its cost.
fn backtrack(views: [View], spot: Spot, penalty: Penalty, step: Step, cost: F64) -> (Spot, F64)? {
  // With no pull, a whole step would put a view right on its wall, where the next step wouldn't see
  // it. Two views could then push the spot back and forth for a long time.
  var share = if penalty.pull > 0.0 { 1.0 } else { 0.9 }
  for _ in 0..40 {
    next = moved(spot, step, share)
    next_cost = penalty.cost(views, next)
    if next_cost < cost { return (next, next_cost) }
    share /= 2.0
  }

  none
}
