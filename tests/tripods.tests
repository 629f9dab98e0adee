// Cameras at one place, as for photographs from a tripod. They give the same answer however their
// poses were given.

import random { Rng }
import sightlines {
  Camera, Leftover, Lens, Marker, Options, Ray, Sighting, Used, Vector, locate, locate_frame,
  search_line,
}
import vectors { vec2, vec3 }
import extra/space { Quat }
import /src/scenes { aimed, any_offset, any_point, origin, pixel_of, seen }
import ./answers { used_of }

const lens = Lens.pinhole(1920, 1080, 1000.0)
const tripod: Vector = vec3(1.0, 2.0, 3.0)

// Makes a camera from its world-to-camera pose, which rounds its position.
fn by_extrinsics(position: Vector, rotation: Quat<F64>) -> Camera {
  Camera.from_extrinsics(rotation, -rotation.rotate(position), lens)
}

fn panned() -> List<Camera> {
  [0.0, 0.1, 0.2].map(pan => by_extrinsics(tripod, Quat.from_rotation_vector(vec3(0.0, pan, 0.0))))
}

// The first is the mismatch.
fn with_mismatch() -> List<Sighting> {
  [seen(0, 600.0, 539.5), seen(1, 1300.0, 539.5), seen(2, 1415.8, 539.5)]
}

fn is_toward_marker(ray: Ray) -> Bool {
  (ray.origin - tripod).length() < 1e-12
    and (ray.direction - vec3(0.2262, 0.0, 0.9741)).length() < 0.001
}

test "a mismatch from a tripod is rejected" {
  found = locate(panned(), with_mismatch())
  expect found.estimate is :direction(ray) and is_toward_marker(ray)
  expect used_of(found) == [1, 2]
  expect found.choice == :clear
  expect found.rejected[0].reason is :too_far(error) and (error - 591.7).abs() < 0.1
}

test "a mismatch from a tripod doesn't count as a third view" {
  found = locate(panned(), with_mismatch(), Options { min_views: 3 })
  expect found.estimate is :unknown
  expect found.rejected.map(entry => entry.reason) == [:no_agreement, :no_agreement, :no_agreement]
}

test "a mismatch from a tripod is left over in a frame" {
  frame = locate_frame(panned(), with_mismatch())
  expect frame.markers is [only] and only.estimate is :direction(ray) and is_toward_marker(ray)
  expect frame.leftovers == [Leftover { sighting: 0, reason: :no_agreement }]
}

test "a ray from the same tripod is a single pixel to search" {
  ray = panned()[1].ray(with_mismatch()[1].pixel) else panic("it's in the picture")
  expect search_line(ray, panned()[0]).segments is [only]
    and only.from == only.to
    and (only.from - vec2(1191.7, 539.5)).length() < 0.1
}

test "cameras that are really apart give a depth, however little that is" {
  (left, gap, tolerance) = each((vec3(5e6, 5e5, 0.0), 0.001, 1e-5), (origin, 1e-9, 1e-12))
  ahead = vec3(0.0, 1.0, 0.0)
  cameras = [left, left + vec3(gap, 0.0, 0.0)].map(place => aimed(place, place + ahead, lens))
  expect locate(cameras, [seen(0, 959.5, 539.5), seen(1, 859.5, 539.5)]).estimate
      is :position(point)
    and (point - (left + ahead * (10.0 * gap))).length() < tolerance
}

// Eight pictures of a wall, from left to right.
fn panorama(position: Vector) -> List<Camera> {
  List.filled_by(8, i => aimed(position, vec3(0.0, 0.2 * F64(i) - 0.7, 1.0), lens))
}

fn wall() -> List<Vector> {
  List.filled_by(200, k => vec3(0.0, 0.2 * F64(k % 20) - 2.0, 0.1 * F64(k / 20)))
}

// Returns each marker in the wall's frame with its true point, and expects it to have its own dots.
fn wall_markers(cameras: [Camera], min_distance: F64) -> List<(Vector, Marker)> {
  points = wall()
  dots = points.flat_map(point => {
    List.filled_by(cameras.size, i => Sighting { camera: i, pixel: pixel_of(cameras[i], point) })
  })

  frame = locate_frame(cameras, dots, Options { min_views: 3, min_distance })
  expect frame.markers.size == points.size
  expect frame.leftovers.is_empty() and not frame.is_unfinished
  frame.markers.map(marker => {
    own = marker.used[0].sighting / cameras.size
    expect marker.used.map(entry => entry.sighting / cameras.size) == List.filled(cameras.size, own)
    (points[own], marker)
  })
}

test "a clean frame from a tripod is finished, and each marker is a clear direction" {
  position = vec3(5.0, 0.0, 1.5)
  for (point, marker) in wall_markers(panorama(position), each(0.5, 0.0)) {
    expect marker.choice == :clear
    expect marker.estimate is :direction(ray)
      and (ray.at((point - position).length()) - point).length() < 0.001
  }
}

test "a clean frame from two tripods is finished, and has the true positions" {
  cameras = panorama(vec3(5.0, 0.0, 1.5)) + panorama(vec3(4.0, 2.5, 2.6))
  for (point, marker) in wall_markers(cameras, 0.5) {
    expect marker.choice != :unfinished
    expect marker.estimate is :position(found) and (found - point).length() < 0.001
  }
}

// The same cameras twice: by their positions, and by their world-to-camera poses.
data Shoot { middle: Vector, exact: List<Camera>, rounded: List<Camera> }

// Each tripod takes up to four pictures of the middle, which may be far from the world's origin.
fn any_shoot(edit rng: Rng, tripods: Int) -> Shoot {
  middle = any_point(edit rng, (10.0).pow(6.0 * rng.float()))
  var shoot = Shoot { middle, exact: [], rounded: [] }
  for _ in 0..tripods {
    way = any_point(edit rng, 1.0).normalize() else panic("it has a length")
    position = middle - way * (4.0 + 4.0 * rng.float())
    aim = Quat.rotation_between(vec3(0.0, 0.0, 1.0), way) else panic("both have a length")
    for _ in 0..rng.between(1, 4) {
      orientation = Quat.from_rotation_vector(any_point(edit rng, 0.2)).times(aim)
      shoot.exact.push(Camera.new(position, orientation, lens))
      shoot.rounded.push(by_extrinsics(position, orientation.inverse()))
    }
  }

  shoot
}

// Each camera has a dot for each marker, though a third of those are mismatches. A mismatch may be
// on another tripod, and is then `off_tripod` pixels from its lens.
fn any_dots(edit rng: Rng, shoot: Shoot, markers: Int, off_tripod: F64 = 0.5) -> List<Sighting> {
  var dots = List<Sighting>()
  for _ in 0..markers {
    point = shoot.middle + any_point(edit rng, 1.0)
    for i, camera in shoot.exact {
      other = shoot.exact[rng.below(shoot.exact.size)].position
      pixel = if rng.chance(0.67) {
        pixel_of(camera, point) + any_offset(edit rng, rng.float())
      } else if rng.chance(0.3) and camera.project(other) is some(on_tripod) {
        on_tripod + any_offset(edit rng, off_tripod)
      } else {
        vec2(rng.float() * 1920.0, rng.float() * 1080.0)
      }

      dots.push(Sighting { camera: i, pixel })
    }
  }

  dots
}

// Wherever the marker is on the ray, each picture from the ray's own tripod has it at one pixel.
fn expect_ray_fits(ray: Ray, used: [Used], shoot: Shoot, dots: [Sighting]) {
  for entry in used {
    Sighting { camera, pixel } = dots[entry.sighting]
    if (shoot.exact[camera].position - ray.origin).length() < 1e-6 {
      expect (pixel_of(shoot.exact[camera], ray.at(1e6)) - pixel).length() < 2.001
    }
  }
}

test "a direction suits each picture from its tripod that it uses" (seed: u32) {
  var rng = random.new(seed)
  shoot = any_shoot(edit rng, each(1, 2, 3))
  dots = any_dots(edit rng, shoot, 5, off_tripod: each(0.0, 0.5))
  found = locate(shoot.rounded, dots)
  if found.estimate is :direction(ray) { expect_ray_fits(ray, found.used, shoot, dots) }
  for marker in locate_frame(shoot.rounded, dots).markers {
    if marker.estimate is :direction(ray) { expect_ray_fits(ray, marker.used, shoot, dots) }
  }
}

// An answer may be almost at a lens, where rounding its position moves it in that picture.
fn expect_same_views(a: [Used], b: [Used]) {
  expect a.map(entry => entry.sighting) == b.map(entry => entry.sighting)
  for i, entry in a { expect (entry.error - b[i].error).abs() < 0.1 }
}

test "a marker is the same however the poses were given" (seed: u32) {
  var rng = random.new(seed)
  shoot = any_shoot(edit rng, each(1, 2, 3))
  options = Options { min_views: rng.between(2, 3), min_distance: each(0.0, 0.5) }
  dots = any_dots(edit rng, shoot, 2)
  (exact, rounded) = (locate(shoot.exact, dots, options), locate(shoot.rounded, dots, options))
  expect_same_views(rounded.used, exact.used)
  expect rounded.choice == exact.choice
  expect match (rounded.estimate, exact.estimate) {
    (:position(a), :position(b)) => (a - b).length() < 0.001
    (:direction(a), :direction(b)) => (a.at(1.0) - b.at(1.0)).length() < 0.001
    (:unknown, :unknown) => true
    else => false
  }
}

test "a frame is the same however the poses were given" (seed: u32) {
  var rng = random.new(seed)
  shoot = any_shoot(edit rng, each(1, 2, 3))
  options = Options { min_views: rng.between(2, 3), min_distance: each(0.0, 0.5) }
  dots = any_dots(edit rng, shoot, 3)
  exact = locate_frame(shoot.exact, dots, options)
  rounded = locate_frame(shoot.rounded, dots, options)
  expect rounded.leftovers == exact.leftovers
  expect rounded.markers.map(marker => (marker.choice, marker.estimate is :position(_)))
    == exact.markers.map(marker => (marker.choice, marker.estimate is :position(_)))
  for i, marker in rounded.markers { expect_same_views(marker.used, exact.markers[i].used) }
}

test "tripods keep every view of a marker at exactly the least distance" (seed: u32) {
  var rng = random.new(seed)
  Shoot { middle, rounded, .. } = any_shoot(edit rng, each(2, 3))
  dots = List.filled_by(rounded.size, i => {
    Sighting { camera: i, pixel: pixel_of(rounded[i], middle) }
  })

  min_distance =
    rounded.map(camera => (middle - camera.position).length()).min() else panic("there's a camera")
  found = locate(rounded, dots, Options { min_distance })
  expect found.used.size == dots.size
  expect (found.estimate is :position(_)) == (locate(rounded, dots).estimate is :position(_))
  expect locate_frame(rounded, dots, Options { min_distance }).markers is [only]
    and only.used.size == dots.size
    and (only.estimate is :position(_)) == (found.estimate is :position(_))
}

test "a frame from one tripod takes no trials, if its markers are well apart" (seed: u32) {
  var rng = random.new(seed), dots = List<Sighting>()
  shoot = any_shoot(edit rng, 1)
  for k in 0..12 {
    point =
      shoot.exact[0].ray(vec2(700.0 + 20.0 * F64(k), 500.0))?.at(5.0) else panic("it has a ray")
    for i, camera in shoot.exact {
      if rng.chance(0.3) { continue }
      dots.push(Sighting { camera: i, pixel: pixel_of(camera, point) + any_offset(edit rng, 0.5) })
    }
  }

  frame = locate_frame(each(shoot.exact, shoot.rounded), dots, Options { max_trials: 0 })
  expect not frame.is_unfinished
}

test "any ray from a tripod is a single pixel in each of its pictures" (seed: u32) {
  var rng = random.new(seed)
  shoot = any_shoot(edit rng, 1)
  for dot in any_dots(edit rng, shoot, 1) {
    ray = shoot.rounded[dot.camera].ray(dot.pixel) else panic("it's in the picture")
    for camera in shoot.rounded {
      for segment in search_line(ray, camera).segments {
        expect segment.from == segment.to
        expect (segment.from - pixel_of(camera, ray.at(1e6))).length() < 0.001
      }
    }
  }
}
