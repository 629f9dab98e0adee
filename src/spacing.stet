// The positions of the markers that a frame has kept so far, and which sets of views would only be
// twins of them.

import vectors { vec3 }
import ./camera { Vector }
import ./depth { blur_of }
import ./fit { Fit }
import ./position { position_with_depth }
import ./spot { View }

pub type Spacing {
  pub readonly least: F64,
  limit: F64,
  min_sine: F64,
  positions: List<Vector> = [],
}

// `limit` and `min_sine` decide which fits have a position, as in `position_with_depth`.
pub fn Spacing.new(least: F64, limit: F64, min_sine: F64) -> Spacing {
  Spacing { least, limit, min_sine }
}

pub fn Spacing.keep(edit self, marker: Fit) {
  if position_with_depth(marker, @limit, @min_sine) is some(point) { @positions.push(point) }
}

pub fn Spacing.is_twin(self, found: Fit) -> Bool {
  position_with_depth(found, @limit, @min_sine) is some(point)
    and @positions.any(kept => (point - kept).length() < @least)
}

// Whether every set that has the views of `base`, and at most `most_error` in squared error, is a
// twin. This may miss that it's so. Without it, a search would have to fit every subset of a twin.
pub fn Spacing.confines(self, base: Fit, most_error: F64) -> Bool {
  // More views never take a depth away, so none of those sets is a direction.
  point = position_with_depth(base, @limit, @min_sine) else return false
  room = @least - (@positions.map(kept => (point - kept).length()).min() else return false)

  // The places that suit those sets are all of a piece with `point`. So if none is on the sphere
  // that just fits around it, none is outside.
  allowed = min(most_error, F64(base.views.size) * @limit * @limit)
  room > 0.0 and least_error_on_sphere(base.views, point, room, @limit) > allowed
}

// No place that's `radius` from `center`, and within the limit in each view, has less squared error
// than this. It goes by the place's distance from each ray.
fn least_error_on_sphere(views: [View], center: Vector, radius: F64, limit: F64) -> F64 {
  // A view's weight is the least squared error of a place there that's `radius` from its ray.
  var weights = List<F64>(), total = 0.0, slope = vec3(0.0, 0.0, 0.0)
  for view in views {
    offset = (center - view.camera.position) / radius
    weight = (limit / blur_of(view.camera, view.direction, limit) / (offset.length() + 1.0)).powi(2)
    weights.push(weight)
    total += weight
    slope += (offset - view.direction * offset.dot(view.direction)) * (2.0 * weight)
  }

  // A move along a ray costs its view nothing. The most that any one move can save that way is the
  // largest eigenvalue of the rays' weighted outer products, which is at most their sum's norm.
  var squared_norm = 0.0
  for i, a in views {
    for j, b in views {
      squared_norm += weights[i] * weights[j] * a.direction.dot(b.direction).powi(2)
    }
  }

  total - squared_norm.sqrt() - slope.length()
}
