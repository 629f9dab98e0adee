// The two things that the solver works with: sightings as rays, and places where they may meet.

import vectors { vec3 }
import ./camera { Camera, Vector, baseline, way_between }
import ./lens { Pixel }

// Where a marker appears in one picture. `camera` is an index into the list of cameras.
pub data Sighting { camera: Int, pixel: Pixel }

// A sighting with its camera, and the unit direction of its ray. `index` is its place in the
// caller's list. The view can't support a spot that's nearer to its camera than `min_distance`,
// which has to be the same for all of the views in a search.
pub data View {
  index: Int,
  sighting: Sighting,
  camera: read Camera,
  direction: Vector,
  min_distance: F64,
}

pub fn View.is_far_enough(self, spot: Spot) -> Bool {
  @min_distance == 0.0 or spot.is_beyond(@camera.position, @min_distance)
}

// Whether the spot is within the limit, and far enough away.
pub inline fn View.supports(self, spot: Spot, limit: F64) -> Bool {
  @error(spot) <= limit and @is_far_enough(spot)
}

// Returns how many pixels the sighting is from where the spot appears, or infinity if it doesn't.
pub inline fn View.error(self, spot: Spot) -> F64 {
  pixel =
    @camera.project_direction(spot.snapped_way_from(@camera.position)) else return F64.infinity()
  (pixel - @sighting.pixel).length()
}

pub fn count_cameras(views: [View]) -> Size {
  var cameras = views.map(view => view.sighting.camera)
  cameras.sort()
  cameras.dedup()
  cameras.size
}

// A view's error, and its overshoot of the lens's rim, which are both in pixels.
pub data Miss { error: F64, overshoot: F64 }

// Like `error`, but carries on past the lens's reach. Returns none if the spot isn't in front.
// It's inline so that a loop over the views only sizes up the spot's anchor once.
pub inline fn View.miss(self, spot: Spot) -> Miss? {
  slope = try @camera.slope_ahead(spot.snapped_way_from(@camera.position))
  (overshoot, _) = @camera.optics.overshoot(slope)
  Miss { error: (@camera.optics.pixel(slope) - @sighting.pixel).length(), overshoot }
}

// The place `anchor + direction / nearness`. Unlike a plain position, this stays well behaved as
// rays become parallel, and a nearness of 0 is a place that's infinitely far away. The nearness is
// never negative, and the direction has a length of 1.
pub data Spot { anchor: Vector, direction: Vector, nearness: F64 }

// Returns the way from `position` to the spot, times the nearness. A position that's at one place
// with the anchor is snapped to it. Pixels go by this, so that a tripod's pictures give no depth.
pub fn Spot.snapped_way_from(self, position: Vector) -> Vector {
  claim identical(result, toward(self, position))

  @direction - baseline(@anchor, position) * @nearness
}

// The way from a position to the place `anchor + direction / nearness`, times the nearness. A
// position that differs from the anchor only by rounding counts as the anchor.
pub spec fn toward(place: Spot, position: Vector) -> Vector {
  opaque

  place.direction - way_between(place.anchor, position) * place.nearness
}

// Like `snapped_way_from`, but from the very position, even if that's at one place with the anchor.
// The least distance goes by this, so that it's the same wherever the spot is anchored.
pub fn Spot.exact_way_from(self, position: Vector) -> Vector {
  @direction + (@anchor - position) * @nearness
}

// Whether the spot is at least `distance` from `position`.
pub fn Spot.is_beyond(self, position: Vector, distance: F64) -> Bool {
  @exact_way_from(position).length() >= distance * @nearness
}

// Returns none if the spot is infinitely far away.
pub fn Spot.position(self) -> Vector? {
  position = @anchor + @direction / @nearness
  if position.is_finite() { position } else { none }
}

// Returns the same place, anchored at the nearest of the views' cameras. There has to be a view.
pub fn Spot.anchored_nearby(self, views: [View]) -> Spot {
  // A move to another camera at the same place would take the spot along with it.
  anchor = nearest(views, self).camera.position
  if baseline(@anchor, anchor) == vec3(0.0, 0.0, 0.0) { return self }
  direction = @snapped_way_from(anchor)
  length = direction.length()
  Spot { anchor, direction: direction / length, nearness: @nearness / length }
}

// Returns the view whose camera is nearest to the spot. There has to be a view.
pub fn nearest(views: [View], spot: Spot) -> read View {
  views.min_by(view => spot.snapped_way_from(view.camera.position).length_squared())
    else panic("there's a view")
}

pub fn is_seen(views: [View], spot: Spot) -> Bool {
  views.all(
    view => view.camera.project_direction(spot.snapped_way_from(view.camera.position)) is not none
  )
}

pub fn is_far_enough(views: [View], spot: Spot) -> Bool {
  views.all(view => view.is_far_enough(spot))
}

pub fn squared_error(views: [View], spot: Spot) -> F64 {
  var total = 0.0
  for view in views { total += view.error(spot).powi(2) }
  total
}
