// The two things that the solver works with: sightings as rays, and places where they may meet.

import vectors { vec3 }
import ./camera { Camera, Vector, baseline, way_between }
import ./lens { Pixel }

// Where a marker appears in one picture. `camera` is an index into the list of cameras.
pub data Sighting { camera: Int, pixel: Pixel }

// A sighting with its camera, and the unit direction of its ray. `index` is its place in the
// caller's list. The view can't support a spot that's nearer to its camera than `min_distance`,
// which has to be the same for all of the views in a search.
pub data View {
  index: Int,
  sighting: Sighting,
  camera: read Camera,
  direction: Vector,
  min_distance: F64,
}

pub fn View.is_far_enough(self, spot: Spot) -> Bool {
  @min_distance == 0.0 or spot.is_beyond(@camera.position, @min_distance)
}

// Returns how many pixels the sighting is from where the spot appears, or infinity if it doesn't.
pub inline fn View.error(self, spot: Spot) -> F64 {
  pixel =
    @camera.project_direction(spot.snapped_way_from(@camera.position)) else return F64.infinity()
  (pixel - @sighting.pixel).length()
}

// A view's error, and its overshoot of the lens's rim, which are both in pixels.
pub data Miss { error: F64, overshoot: F64 }

// Like `error`, but carries on past the lens's reach. Returns none if the spot isn't in front.
// It's inline so that a loop over the views only sizes up the spot's anchor once.
pub inline fn View.miss(self, spot: Spot) -> Miss? {
  slope = try @camera.slope_ahead(spot.snapped_way_from(@camera.position))
  (overshoot, _) = @camera.optics.overshoot(slope)
  Miss { error: (@camera.optics.pixel(slope) - @sighting.pixel).length(), overshoot }
}

// The place `anchor + direction / nearness`. Unlike a plain position, this stays well behaved as
// rays become parallel, and a nearness of 0 is a place that's infinitely far away. The nearness is
// never negative, and the direction has a length of 1.
pub data Spot { anchor: Vector, direction: Vector, nearness: F64 }

// Returns the way from `position` to the spot, times the nearness. A position that's at one place
// with the anchor is snapped to it. Pixels go by this, so that a tripod's pictures give no depth.
pub fn Spot.snapped_way_from(self, position: Vector) -> Vector {
  claim identical(result, toward(self, position))

  @direction - baseline(@anchor, position) * @nearness
}

// The way from a position to the place `anchor + direction / nearness`, times the nearness. A
// position that differs from the anchor only by rounding counts as the anchor.
pub spec fn toward(place: Spot, position: Vector) -> Vector {
  opaque

  place.direction - way_between(place.anchor, position) * place.nearness
}

// Like `snapped_way_from`, but from the very position, even if that's at one place with the anchor.
// The least distance goes by this, so that it's the same wherever the spot is anchored.
pub fn Spot.exact_way_from(self, position: Vector) -> Vector {
  @direction + (@anchor - position) * @nearness
}

// Whether the spot is at least `distance` from `position`.
pub fn Spot.is_beyond(self, position: Vector, distance: F64) -> Bool {
  @exact_way_from(position).length() >= distance * @nearness
}

// Returns none if the spot is infinitely far away.
pub fn Spot.position(self) -> Vector? {
  position = @anchor + @direction / @nearness
  if position.is_finite() { position } else { none }
}

// Returns the same place, anchored at the nearest of the views' cameras. There has to be a view.
pub fn Spot.anchored_nearby(self, views: [View]) -> Spot {
  // A move to another camera at the same place would take the spot along with it.
  anchor = nearest(views, self).camera.position
  if baseline(@anchor, anchor) == vec3(0.0, 0.0, 0.0) { return self }
  direction = @snapped_way_from(anchor)
  length = direction.length()
  Spot { anchor, direction: direction / length, nearness: @nearness / length }
}

fn nearest(views: [View], spot: Spot) -> read View {
  views.min_by(view => spot.snapped_way_from(view.camera.position).length_squared())
    else panic("there's a view")
}

// Returns a rough place for the views to meet, on one of their rays. There has to be a view.
pub fn first_guess(views: [View]) -> Spot {
  // The closer a camera is to the marker, the less its ray can miss by.
  first = views.first() else panic("there's a view")
  guess = guess_along(nearest(views, crossing(first, views)), views)
  if is_seen(views, guess) { return guess }

  // The crossing may also have been too rough to tell which camera is the closest.
  other = guess_along(nearest(views, guess), views)
  better_of(best_depth(guess, views), best_depth(other, views), views)
}

fn guess_along(along: View, views: [View]) -> Spot {
  // Rays that are almost parallel can cross anywhere, even behind their cameras.
  better_of(ahead_of_all(along, views), crossing(along, views), views)
}

// A tie goes to `a`.
fn better_of(a: Spot, b: Spot, views: [View]) -> Spot {
  if squared_miss(views, b) < squared_miss(views, a) { b } else { a }
}

// Tries other depths on a spot's ray, from the distance of the farthest camera to 1/65,536 of that.
// If one camera is far closer to the marker than another, the far one's noise can put the crossing
// anywhere on the ray, even where the far camera can't see it.
fn best_depth(guess: Spot, views: [View]) -> Spot {
  var span = 0.0
  for view in views {
    span = max(span, baseline(guess.anchor, view.camera.position).length())
  }

  var best = guess, least = squared_miss(views, guess)
  for i in 0..=8 {
    spot = Spot { ..guess, nearness: (4.0).powi(i) / span }
    miss = squared_miss(views, spot)
    if miss < least {
      best = spot
      least = miss
    }
  }

  best
}

fn squared_miss(views: [View], spot: Spot) -> F64 {
  var total = 0.0
  for view in views {
    miss = view.miss(spot) else return F64.infinity()
    total += miss.error.powi(2) + miss.overshoot.powi(2)
  }

  total
}

pub fn is_seen(views: [View], spot: Spot) -> Bool {
  views.all(
    view => view.camera.project_direction(spot.snapped_way_from(view.camera.position)) is not none
  )
}

pub fn is_far_enough(views: [View], spot: Spot) -> Bool {
  views.all(view => view.is_far_enough(spot))
}

pub fn squared_error(views: [View], spot: Spot) -> F64 {
  var total = 0.0
  for view in views { total += view.error(spot).powi(2) }
  total
}

// Returns the spot on the ray of `along` that's most nearly on all of the others.
fn crossing(along: View, views: [View]) -> Spot {
  var pull = 0.0, weight = 0.0
  for view in views {
    across = view.direction.cross(baseline(along.camera.position, view.camera.position))
    pull += across.dot(view.direction.cross(along.direction))
    weight += across.length_squared()
  }

  nearness = if pull > 0.0 and weight > 0.0 { pull / weight } else { 0.0 }
  Spot { anchor: along.camera.position, direction: along.direction, nearness }
}

// Returns the middle of the part of the ray of `along` that's ahead of every camera. That's
// infinitely far away, unless a camera looks back toward this one.
fn ahead_of_all(along: View, views: [View]) -> Spot {
  var near = 0.0, far = F64.infinity()
  for view in views {
    alignment = view.direction.dot(along.direction)
    level = view.direction.dot(baseline(along.camera.position, view.camera.position)) / alignment
    if alignment > 0.0 { near = max(near, level) }
    if alignment < 0.0 { far = min(far, level) }
  }

  nearness = if near < far { 2.0 / (near + far) } else { 0.0 }
  Spot { anchor: along.camera.position, direction: along.direction, nearness }
}
