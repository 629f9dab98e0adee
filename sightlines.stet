// Recovers 3D points from where they appear in several known camera views.

pub module

must only panic explicitly

part frame

import ./src/camera
import ./src/consensus
import ./src/depth { Beam, fix_depth, keeps_depth_rules }
import ./src/epipolar
import ./src/grouping { Group, Grouping }
import ./src/lens
import ./src/spacing { Spacing }
import ./src/spot { Spot, View, toward }
import ./src/verdicts {
  Expected, Verdicts, has_distinct_cameras, is_in_order, is_true_reason, judge, lists_each_once,
}

pub type Vector = camera.Vector
pub type Pixel = lens.Pixel
pub type Ray = camera.Ray
pub type Lens = lens.Lens
pub type Camera = camera.Camera
pub type CameraError = camera.CameraError
pub type Sighting = spot.Sighting
pub type Used = verdicts.Used
pub type Rejected = verdicts.Rejected
pub type Reason = verdicts.Reason
pub type Choice = consensus.Choice
pub type SearchLine = epipolar.SearchLine
pub type Segment = epipolar.Segment

pub data Options {
  // How many pixels a sighting that's used may be from where the answer appears. Over 0.
  max_error: F64 = 2.0,
  // Rays that cross at less than this give only a direction. From 0 to 90.
  min_angle_degrees: F64 = 1.0,
  // How many cameras have to agree. At least 2.
  min_views: Int = 2,
  // How many sets of views may be tried to make sure that none is larger, after every pair has been
  // tried. Without a limit, many sightings near the error limit could take hours. At least 0.
  max_trials: Int = 20_000,
  // The least distance that a marker can be from a camera that sees it, in a straight line and in
  // the world's units. Finite, and at least 0.
  min_distance: F64 = 0.0,
  // The least distance between two positions in a frame, in a straight line and in the world's
  // units. Finite, and at least 0. `locate` checks that, and otherwise takes no notice of it.
  min_spacing: F64 = 0.0,
}

pub type Estimate =
  | position(Vector)
  // The views agree, but can't tell how far along this ray the marker is. The ray starts at the
  // lowest-numbered camera that's used.
  | direction(Ray)
  // Too few views agree.
  | unknown

// `used` and `rejected` are each in the order of the caller's sightings.
pub data Location { estimate: Estimate, used: List<Used>, rejected: List<Rejected>, choice: Choice }

pub type LocateError =
  | bad_max_error
  | bad_min_angle
  | bad_min_views
  | bad_max_trials
  | bad_min_distance
  | bad_min_spacing
  // The sighting at this index names a camera that isn't in the list.
  | no_such_camera(Int)

pub LocateError is Shown {
  fn text(self) -> Text {
    match self {
      :bad_max_error => "max_error has to be finite and over 0"
      :bad_min_angle => "min_angle_degrees has to be from 0 to 90"
      :bad_min_views => "min_views has to be at least 2"
      :bad_max_trials => "max_trials can't be negative"
      :bad_min_distance => "min_distance has to be finite and at least 0"
      :bad_min_spacing => "min_spacing has to be finite and at least 0"
      :no_such_camera(index) => "sighting {index} names a camera that isn't in the list"
    }
  }
}

// Finds one marker from its sightings. A camera may have several, as candidates, and at most one of
// them is used. A bad sighting is rejected, and only a bad option or camera index fails the call.
pub fn locate(cameras: [Camera], sightings: [Sighting], options: Options = Options {}) -> Location
    fails LocateError {
  claim succeeds == is_good_input(cameras, sightings, options)
  claim if succeeds {
    lists_each_once(result.used, result.rejected, sightings.size)
  }

  claim if succeeds { is_in_order(result.used, result.rejected) }
  claim if succeeds { has_distinct_cameras(result.used, sightings) }
  claim if succeeds {
    if result.estimate is :unknown {
      result.used.is_empty()
    } else {
      result.used.size >= options.min_views
    }
  }

  claim if succeeds and result.estimate is :position(point) {
    every entry in result.used {
      supports(cameras, sightings[entry.sighting], point, entry.error)
        and entry.error <= options.max_error
    }
  }

  claim if succeeds and result.estimate is :position(point) {
    every entry in result.used {
      (point - cameras[sightings[entry.sighting].camera].position).length() >= options.min_distance
    }
  }

  claim if succeeds and result.estimate is :position(_) {
    has_pair_with_depth(cameras, sightings, result.used, options)
  }

  claim if succeeds and result.estimate is :direction(ray) {
    starts_at_lowest_camera(cameras, sightings, result.used, ray)
  }

  claim if succeeds and result.estimate is :direction(ray) {
    any place: Spot {
      leads_to(cameras, sightings, result.used, ray, place, options)
        and rejects_for_place(cameras, sightings, result, place, options)
    }
  }

  claim if succeeds and result.estimate is :position(point) {
    rejects_for_point(cameras, sightings, result, point, options)
  }

  claim if succeeds and result.estimate is :unknown {
    every entry in result.rejected {
      if direction_of(cameras, sightings, entry.sighting) is none {
        entry.reason is :no_ray
      } else {
        entry.reason is :no_agreement
      }
    }
  }

  input = Input.of(cameras, sightings, options)
  views = input.sorted_views()
  limit = options.max_error
  first = consensus.from_pairs(views, limit) else return input.as_unknown(:clear)
  (best, choice) = consensus.largest(views, first, limit, options.min_views, options.max_trials)
  input.as_position(best.spot_for_position(limit), choice)
    else input.as_direction(best.spot, choice)
    else input.as_unknown(choice)
}

// Returns where in a camera's picture to look for something that's on a ray. The ray may come from
// another camera's sighting, by `Camera.ray`, or from an estimate that's only a direction.
pub fn search_line(ray: Ray, camera: Camera) -> SearchLine { epipolar.trace_ray(ray, camera) }

spec fn is_good_input(cameras: [Camera], sightings: [Sighting], options: Options) -> Bool {
  0.0 < options.max_error < F64.infinity()
    and 0.0 <= options.min_angle_degrees <= 90.0
    and options.min_views >= 2
    and options.max_trials >= 0
    and 0.0 <= options.min_distance < F64.infinity()
    and 0.0 <= options.min_spacing < F64.infinity()
    and every sighting in sightings { 0 <= sighting.camera < cameras.size }
}

// The point is in front of the sighting's camera, and appears `error` pixels from the sighting.
spec fn supports(cameras: [Camera], sighting: Sighting, point: Vector, error: F64) -> Bool {
  cameras.get(sighting.camera) is some(camera)
    and (point - camera.position).dot(camera.forward) > 0.0
    and camera.project(point) is some(pixel)
    and error == (pixel - sighting.pixel).length()
}

spec fn starts_at_lowest_camera(
  cameras: [Camera],
  sightings: [Sighting],
  used: [Used],
  ray: Ray,
) -> Bool {
  any entry in used {
    sightings.get(entry.sighting) is some(lowest)
      and cameras.get(lowest.camera) is some(camera)
      and identical(ray.origin, camera.position)
      and every other in used {
        sightings.get(other.sighting) is some(sighting) and lowest.camera <= sighting.camera
      }
  }
}

// The ray points at the place, which may be infinitely far away. The place is in front of each
// used sighting's camera and far enough from it, and appears there with the error that's reported,
// within the limit.
spec fn leads_to(
  cameras: [Camera],
  sightings: [Sighting],
  used: [Used],
  ray: Ray,
  place: Spot,
  options: Options,
) -> Bool {
  place.nearness >= 0.0
    and identical(toward(place, ray.origin).normalize(), some(ray.direction))
    and every entry in used {
      sightings.get(entry.sighting) is some(sighting)
        and cameras.get(sighting.camera) is some(camera)
        and toward(place, camera.position).dot(camera.forward) > 0.0
        and is_at_least(place, camera.position, options.min_distance)
        and camera.project_direction(toward(place, camera.position)) is some(pixel)
        and entry.error == (pixel - sighting.pixel).length()
        and entry.error <= options.max_error
    }
}

// Each rejected sighting has its true reason, given where the point appears.
spec fn rejects_for_point(
  cameras: [Camera],
  sightings: [Sighting],
  found: Location,
  point: Vector,
  options: Options,
) -> Bool {
  every entry in found.rejected {
    sightings.get(entry.sighting) is some(sighting)
      and cameras.get(sighting.camera) is some(camera)
      and if camera.ray(sighting.pixel) is none {
        entry.reason is :no_ray
      } else if not (point - camera.position).length() >= options.min_distance {
        entry.reason is :out_of_view
      } else {
        pixel = camera.project(point)
        is_true_reason(entry.reason, sighting, pixel, sightings, found.used, options.max_error)
      }
  }
}

// Each rejected sighting has its true reason, given where the place appears.
spec fn rejects_for_place(
  cameras: [Camera],
  sightings: [Sighting],
  found: Location,
  place: Spot,
  options: Options,
) -> Bool {
  every entry in found.rejected {
    sightings.get(entry.sighting) is some(sighting)
      and cameras.get(sighting.camera) is some(camera)
      and if camera.ray(sighting.pixel) is none {
        entry.reason is :no_ray
      } else if not is_at_least(place, camera.position, options.min_distance) {
        entry.reason is :out_of_view
      } else {
        pixel = camera.project_direction(toward(place, camera.position))
        is_true_reason(entry.reason, sighting, pixel, sightings, found.used, options.max_error)
      }
  }
}

// The place is at least this far from a position. Both sides are times the nearness.
spec fn is_at_least(place: Spot, position: Vector, distance: F64) -> Bool {
  (place.direction + (place.anchor - position) * place.nearness).length()
    >= distance * place.nearness
}

// Two of the used sightings' rays keep all three rules on depth.
spec fn has_pair_with_depth(
  cameras: [Camera],
  sightings: [Sighting],
  used: [Used],
  options: Options,
) -> Bool {
  any a in used {
    any b in used {
      beam_of(cameras, sightings, a.sighting, options.max_error) is some(first)
        and beam_of(cameras, sightings, b.sighting, options.max_error) is some(second)
        and keeps_depth_rules(first, second, options.min_angle_degrees.to_radians().sin())
    }
  }
}

// A sighting's ray from its own camera, with the blur for the caller's own limit.
spec fn beam_of(cameras: [Camera], sightings: [Sighting], index: Int, limit: F64) -> Beam? {
  camera = try cameras.get((try sightings.get(index)).camera)
  direction = try direction_of(cameras, sightings, index)
  Beam { origin: camera.position, direction, blur: depth.blur_of(camera, direction, limit) }
}

spec fn direction_of(cameras: [Camera], sightings: [Sighting], index: Int) -> Vector? {
  sighting = try sightings.get(index)
  (try (try cameras.get(sighting.camera)).ray(sighting.pixel)).direction
}

fn check_input(cameras: [Camera], sightings: [Sighting], options: Options) fails LocateError {
  if not 0.0 < options.max_error < F64.infinity() { fail :bad_max_error }
  if not 0.0 <= options.min_angle_degrees <= 90.0 { fail :bad_min_angle }
  if options.min_views < 2 { fail :bad_min_views }
  if options.max_trials < 0 { fail :bad_max_trials }
  if not 0.0 <= options.min_distance < F64.infinity() { fail :bad_min_distance }
  if not 0.0 <= options.min_spacing < F64.infinity() { fail :bad_min_spacing }
  if sightings.find_where(each => not 0 <= each.camera < cameras.size) is some(index) {
    fail :no_such_camera(index)
  }
}

// One call's checked input, with the direction of each sighting that has a ray.
type Input { cameras: [Camera], sightings: [Sighting], directions: List<Vector?>, options: Options }
  claim @options.max_error < F64.infinity()
  claim @directions.size == @sightings.size
  claim every sighting in @sightings { 0 <= sighting.camera < @cameras.size }
  claim every i, each in @directions { identical(each, direction_of(@cameras, @sightings, i)) }

fn Input.of(cameras: [Camera], sightings: [Sighting], options: Options) -> Input fails LocateError {
  check_input(cameras, sightings, options)
  directions = sightings.map(each => cameras[each.camera].ray(each.pixel)?.direction)
  Input { cameras, sightings, directions, options }
}

fn Input.min_sine(self) -> F64 { @options.min_angle_degrees.to_radians().sin() }

// The search needs each camera's views together. Sorting them fully also keeps the answer from
// depending on the caller's order.
fn Input.sorted_views(self) -> List<View> {
  var views = List<View>()
  for index, sighting in @sightings {
    direction = @directions[index] else continue
    camera = @cameras[sighting.camera]
    views.push(View { index, sighting, camera, direction, min_distance: @options.min_distance })
  }

  views.sort_by(view => (view.sighting.camera, view.sighting.pixel.x, view.sighting.pixel.y))
  views
}

// Returns none unless enough views support the spot's position, and two of them give it a depth.
fn Input.as_position(self, spot: Spot, choice: Choice) -> Location? {
  claim if result is some(found) {
    has_pair_with_depth(@cameras, @sightings, found.used, @options)
  }

  claim if result is some(found) {
    found.estimate is :position(point)
      and rejects_for_point(@cameras, @sightings, found, point, @options)
  }

  point = try spot.position()
  expected = List.filled_by(@sightings.size, i => @expect_point(i, point))
  Verdicts { used, rejected } = judge(@sightings, expected, @options.max_error)
  if used.size < @options.min_views or not @has_depth(used) { return none }
  Location { estimate: :position(point), used, rejected, choice }
}

fn Input.has_depth(self, used: [Used]) -> Bool {
  proved require every entry in used { 0 <= entry.sighting < @sightings.size }
  proved require every entry in used { @directions[entry.sighting] is not none }

  claim if result { has_pair_with_depth(@cameras, @sightings, used, @options) }

  // A beam takes a while to work out, and the first two are usually enough.
  min_sine = @min_sine()
  var beams = List<Beam>()
  for at, entry in used {
    invariant beams.size == at
    invariant every i, beam in beams {
      identical(beam_of(@cameras, @sightings, used[i].sighting, @options.max_error), some(beam))
    }

    direction = @directions[entry.sighting] else panic("a sighting with no ray isn't used")
    beam = Beam.of(@cameras[@sightings[entry.sighting].camera], direction, @options.max_error)
    prove identical(beam_of(@cameras, @sightings, entry.sighting, @options.max_error), some(beam))
    if beams.any(earlier => fix_depth(earlier, beam, min_sine)) { return true }
    beams.push(beam)
  }

  false
}

// Returns none unless enough views support the spot.
fn Input.as_direction(self, spot: Spot, choice: Choice) -> Location? {
  claim if result is some(found) {
    found.estimate is :direction(ray)
      and starts_at_lowest_camera(@cameras, @sightings, found.used, ray)
      and leads_to(@cameras, @sightings, found.used, ray, spot, @options)
  }

  claim if result is some(found) {
    rejects_for_place(@cameras, @sightings, found, spot, @options)
  }

  // A negative nearness would be a place behind the cameras, which they'd seem to see.
  if not spot.nearness >= 0.0 { return none }
  expected = List.filled_by(@sightings.size, i => @expect_spot(i, spot))
  Verdicts { used, rejected } = judge(@sightings, expected, @options.max_error)
  if used.size < @options.min_views { return none }
  Location { estimate: :direction(try @ray_to(spot, used)), used, rejected, choice }
}

fn Input.ray_to(self, spot: Spot, used: [Used]) -> Ray? {
  proved require every entry in used { 0 <= entry.sighting < @sightings.size }

  claim if result is some(ray) {
    starts_at_lowest_camera(@cameras, @sightings, used, ray)
      and identical(toward(spot, ray.origin).normalize(), some(ray.direction))
  }

  lowest = try used.min_by(entry => @sightings[entry.sighting].camera)
  origin = @cameras[@sightings[lowest.sighting].camera].position
  Ray { origin, direction: try spot.seen_from(origin).normalize() }
}

fn Input.as_unknown(self, choice: Choice) -> Location {
  expected =
    @directions.map(each => Expected.nowhere(if each is none { :no_ray } else { :no_agreement }))
  Verdicts { used, rejected } = judge(@sightings, expected, @options.max_error)
  Location { estimate: :unknown, used, rejected, choice }
}

fn Input.expect_point(self, index: Int, point: Vector) -> Expected {
  proved require 0 <= index < @sightings.size

  camera = @cameras[@sightings[index].camera]
  is_far_enough = (point - camera.position).length() >= @options.min_distance
  expect_at(camera.project(point), is_far_enough, @directions[index])
}

fn Input.expect_spot(self, index: Int, spot: Spot) -> Expected {
  proved require 0 <= index < @sightings.size

  camera = @cameras[@sightings[index].camera]
  pixel = camera.project_direction(spot.seen_from(camera.position))
  expect_at(pixel, spot.is_beyond(camera.position, @options.min_distance), @directions[index])
}

fn expect_at(pixel: Pixel?, is_far_enough: Bool, direction: Vector?) -> Expected {
  if direction is none { return :nowhere(:no_ray) }
  if not is_far_enough { return :nowhere(:out_of_view) }
  :at(pixel else return :nowhere(:out_of_view))
}
