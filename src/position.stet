// Gives a fit a position in the world's coordinates that its views still agree on.

import ./camera { Vector }
import ./depth { Beam, has_depth }
import ./fit { Fit, fit }
import ./least_distance { with_distance }
import ./spot { Spot, View }
import ./step { distance_margin }

// Returns none if the fit only gives a direction. `min_sine` is as for `fix_depth`.
pub fn position_with_depth(found: Fit, limit: F64, min_sine: F64) -> Vector? {
  spot = spot_for_position(found, limit)
  if not bears_rounding(found.views, spot, limit) { return none }
  is_fixed = has_depth(found.views, min_sine, view => Beam.of(view.camera, view.direction, limit))
  if is_fixed { spot.position() } else { none }
}

// A position is rounded to the world's coordinates, which are coarse far from their origin, and
// that can push a view over the limit, or bring it too near. Returns a spot that has the room to
// bear it, or else the fit's own.
pub fn spot_for_position(found: Fit, limit: F64) -> Spot {
  point = found.spot.position() else return found.spot
  if bears_rounding(found.views, found.spot, limit) { return found.spot }

  // Both the position and its distance from a camera are rounded, each in proportion to its size.
  farther = with_distance(found.views, least => {
    least * (1.0 + distance_margin) + point.length() * F64.epsilon()
  })

  for room in [1e-5, 1e-4, 3e-4, 1e-3, 3e-3, 1e-2, 1e-1] {
    tighter = fit(copy farther, found.spot, limit * (1.0 - room)) else break
    if bears_rounding(found.views, tighter.spot, limit) { return tighter.spot }
  }

  found.spot
}

fn bears_rounding(views: [View], spot: Spot, limit: F64) -> Bool {
  point = spot.position() else return true  // There's nothing to round.
  views.all(view => {
    view.camera.project(point) is some(pixel)
      and (pixel - view.sighting.pixel).length() <= limit
      and (point - view.camera.position).length() >= view.min_distance
  })
}
