// Moves a spot that's too near to a camera to the best place that's far enough from them all.

import ./descent { settle }
import ./spot { Spot, View, is_far_enough }
import ./step { Penalty, Step, moved, newton_step }

// A spot that's too near by no more than this fraction is taken to be right at the least distance.
const borderline_shortfall = 1e-8

// `spot` is the views' best fit at any distance. Returns none if it finds no place that's both far
// enough and within the limit.
pub fn keep_away(views: [View], spot: Spot, limit: F64) -> Spot? {
  if is_far_enough(views, spot) { return spot }
  settle_farther(views, spot, limit) else step_aside(views, spot, limit)
}

// Like `settle`, but first backs away from the cameras, and then keeps away. It backs away in
// stages, since cameras all around may leave only a pocket, which a step can't find until it's
// close.
fn settle_farther(views: [View], start: Spot, limit: F64) -> Spot? {
  var spot = start
  for shortfall in [1e-2, 1e-3, 1e-5, 1e-8, 0.0] {
    spot = try back_away(with_distance(views, least => least * (1.0 - shortfall)), spot)
  }

  settle(views, spot, limit, keeps_away: true)
}

// Like `settle_farther`, but first turns the spot a little to one side, by less than the limit.
// Right between two cameras that face each other, the only way out is sideways, but a step has no
// side to choose.
fn step_aside(views: [View], spot: Spot, limit: F64) -> Spot? {
  first = try spot.direction.unit_perpendicular()
  angle = min(limit / (try views.first()).camera.optics.lens.fx / 4.0, 0.01)
  aside = Step { turn: (first + spot.direction.cross(first)) * angle, approach: 0.0, gain: 0.0 }

  // Other cameras may block one side. The other is only worth the time for a spot that's right at
  // the least distance, since most that come here have no way out.
  for side in [1.0, -1.0] {
    if settle_farther(views, moved(spot, aside, side), limit) is some(found) { return found }
    if not is_borderline(views, spot) { break }
  }

  none
}

fn is_borderline(views: [View], spot: Spot) -> Bool {
  views.all(view => {
    spot.is_beyond(view.camera.position, view.min_distance * (1.0 - borderline_shortfall))
  })
}

// Makes the least move that takes a spot far enough from every camera.
fn back_away(views: [View], start: Spot) -> Spot? {
  // With a pull, the step could go right past a far camera that faces the others.
  penalty = Penalty { wall: F64.infinity(), pull: 0.0, stiffness: 0.0, keeps_away: true }

  // One step does it, apart from rounding.
  var spot = start
  for _ in 0..30 {
    if is_far_enough(views, spot) { return spot }
    spot = spot.anchored_nearby(views)
    spot = moved(spot, try newton_step(views, spot, penalty), 1.0)
  }

  none
}

// Changes each view's least distance, if it has one.
pub fn with_distance(views: [View], change: fn(F64) -> F64) -> List<View> {
  views.map(view => {
    View {
      ..view,
      min_distance: if view.min_distance > 0.0 { change(view.min_distance) } else { 0.0 },
    }
  })
}
