// A marker is at least `min_distance` from each camera that supports it.

import math { tau }
import random { Rng }
import sightlines {
  Camera, Lens, Location, Options, Rejected, Sighting, Vector, locate, locate_frame,
}
import vectors { vec2, vec3 }
import /src/scenes { aimed, any_offset, any_point, origin, pixel_of, seen, sightings_of }
import ./answers { position_of, used_of }
import ./studio { a, b, c, studio }

// A and B are on C's light, and C is on something else.
fn on_light() -> List<Sighting> {
  [seen(a, 960.0, 540.0), seen(b, 660.0, 540.0), seen(c, 300.0, 900.0)]
}

// This marker is 2.5 from C, and 2 along its axis.
const marker: Vector = vec3(-3.0, 1.5, 2.0)

fn on_marker() -> List<Sighting> {
  [seen(a, 1147.5, 540.0), seen(b, 772.5, 540.0), seen(c, 210.0, 540.0)]
}

fn is_along_axis_of_a(found: Location) -> Bool {
  found.estimate is :direction(ray)
    and ray.origin == studio()[a].position
    and (ray.direction - vec3(-1.0, 0.0, 0.0)).length() < 1e-9
}

test "a least distance that's negative, infinite or not a number fails the call" {
  min_distance = each(-1.0, F64.infinity(), F64.nan())
  expect locate([], [], Options { min_distance }) fails :bad_min_distance
}

test "a camera's light doesn't count as a third view" {
  expect used_of(locate(studio(), on_light(), Options { min_views: 3 })) == [a, b, c]

  found = locate(studio(), on_light(), Options { min_views: 3, min_distance: 0.5 })
  expect found.estimate is :unknown
  expect found.choice == :clear
  expect found.rejected.map(entry => entry.reason) == [:no_agreement, :no_agreement, :no_agreement]
}

test "a camera that isn't used puts no limit on the answer" {
  found = locate(studio(), on_light(), Options { min_distance: 0.5 })
  expect (position_of(found) - studio()[c].position).length() < 1e-9
  expect found.choice == :clear
  expect used_of(found) == [a, b]
  expect found.rejected == [Rejected { sighting: c, reason: :out_of_view }]
}

test "views that only agree at a lens neither win nor make a tie" {
  // A is on C's light, and the other two are on a marker.
  sightings = [seen(a, 960.0, 540.0), seen(b, 560.0, 741.0), seen(c, 760.0, 740.0)]
  at_lens = locate(studio(), sightings)
  expect at_lens.estimate is :direction(_) and at_lens.choice == :tied
  expect used_of(at_lens) == [a, c]

  found = locate(studio(), sightings, Options { min_distance: 0.5 })
  expect (position_of(found) - vec3(0.010, 1.003, 0.998)).length() < 0.001
  expect found.choice == :clear
  expect used_of(found) == [b, c]
  expect found.rejected[0].reason is :too_far(_)
}

test "the distance is measured in a straight line, and not along the axis" {
  found = locate(studio(), on_marker(), Options { min_distance: 2.4 })
  expect (position_of(found) - marker).length() < 1e-9
  expect used_of(found) == [a, b, c]

  without_c = locate(studio(), on_marker(), Options { min_distance: 3.0 })
  expect (position_of(without_c) - marker).length() < 1e-9
  expect without_c.choice == :clear
  expect used_of(without_c) == [a, b]
  expect without_c.rejected == [Rejected { sighting: c, reason: :out_of_view }]
}

test "views are all kept if their best fit is too near, but they also agree far enough away" {
  found = locate(studio(), on_marker(), Options { min_distance: 2.505 })
  expect used_of(found) == [a, b, c]
  expect (position_of(found) - studio()[c].position).length() >= 2.505
  expect (position_of(found) - vec3(-2.9959, 1.5029, 2.0)).length() < 0.001
}

test "a fit that's too near to two cameras moves away from both" {
  // The marker is 2.5 from both A and B.
  sightings = [seen(a, 1710.0, 540.0), seen(b, 210.0, 540.0)]
  found = locate(studio(), sightings, Options { min_distance: 2.502 })
  expect (position_of(found) - vec3(5.0 - (2.502 * 2.502 - 2.25).sqrt(), 1.5, 2.0)).length() < 1e-9
}

test "a marker at exactly the least distance is far enough, however tight the limit" {
  found = locate(studio(), on_marker(), Options { min_distance: 2.5, max_error: each(2.0, 1e-6) })
  expect used_of(found) == [a, b, c]
  expect (position_of(found) - marker).length() < 1e-12
}

// The least distance is that of the nearest camera, and the pixels are exact.
fn expect_position_from_all(places: [Vector], point: Vector) {
  cameras = places.map(place => aimed(place, point, Lens.pinhole(1920, 1080, 1000.0)))
  sightings = List.filled_by(cameras.size, i => seen(i, 959.5, 539.5))
  min_distance = places.map(place => (point - place).length()).min() else panic("there's one")
  found = locate(cameras, sightings, Options { min_distance })
  expect found.estimate is :position(at) and (at - point).length() < 0.001
  expect found.used.size == cameras.size and found.choice == :clear

  expect locate_frame(cameras, sightings, Options { min_distance }).markers is [only]
    and only.estimate is :position(at)
    and (at - point).length() < 0.001
    and only.used.size == cameras.size
}

test "a marker at exactly the least distance keeps its depth and its views" {
  places = [vec3(-1.0, -2.0, 2.0), vec3(4.0, 0.0, 0.0), vec3(2.0, 4.0, 4.0)]
  expect_position_from_all(places[..each(2, 3)], origin)
}

test "so does any other, in any unit and anywhere in the world" (seed: u32) {
  var rng = random.new(seed)
  (shift, is_whole) = (each(0.0, 1.0, 1e6), each(true, false))
  for _ in 0..5 {
    unit = if is_whole { 1.0 } else { (10.0).pow(6.0 * rng.float() - 3.0) }
    point = any_point(edit rng, shift * unit)

    // The first two are at a wide angle, and all are to one side, which leaves room on the other.
    sides = [-6.0, 6.0, 0.0, 0.0][..rng.between(2, 4)]
    places = sides.map(y => {
      offset = vec3(6.0, y, 0.0) + any_point(edit rng, 4.0)
      point + (if is_whole { offset.map(each => each.round()) } else { offset }) * unit
    })

    expect_position_from_all(places, point)
  }
}

test "so does one that's right between two cameras, though others block one side" {
  var rng = random.new(1)
  for _ in 0..200 {
    places = List.filled_by(3, _ => any_point(edit rng, 1.0).normalize_or_zero() * 3.0)
    expect_position_from_all(places + [-places[0]], origin)
  }
}

test "a camera that's too near is out of view, whatever its sightings' errors" {
  (min_angle_degrees, is_position) = each((1.0, true), (90.0, false))
  sightings = on_marker() + [seen(c, 900.0, 100.0), seen(c, F64.nan(), 0.0)]
  found = locate(studio(), sightings, Options { min_distance: 3.0, min_angle_degrees })
  expect (found.estimate is :position(_)) == is_position
  expect used_of(found) == [a, b]
  expect found.rejected.map(entry => entry.reason) == [:out_of_view, :out_of_view, :no_ray]
}

test "cameras that face each other need a place between them that's far enough from both" {
  sightings = [seen(a, 960.0, 540.0), seen(c, 960.0, 540.0)]
  found = locate(studio(), sightings, Options { min_distance: 0.5 })
  expect is_along_axis_of_a(found)
  expect used_of(found) == [0, 1]
  expect locate(studio(), sightings, Options { min_distance: 6.0 }).estimate is :unknown
}

test "cameras that face each other agree halfway, and a little to one side of that" (seed: u32) {
  var rng = random.new(seed)
  ends = [any_point(edit rng, 5.0), any_point(edit rng, 5.0)]
  (middle, half) = ((ends[0] + ends[1]) / 2.0, (ends[0] - ends[1]).length() / 2.0)
  cameras = ends.map(end => aimed(end, middle + any_point(edit rng, 0.1 * half)))
  sightings = [0, 1].map(i => Sighting { camera: i, pixel: pixel_of(cameras[i], middle) })

  // A place that's 2 pixels to one side is about 0.0002% farther from both.
  (share, count) = each((1.0, 2), (1.000001, 2), (1.000003, 0))
  expect locate(cameras, sightings, Options { min_distance: half * share }).used.size == count
}

test "a place that's infinitely far away is always far enough" {
  sightings = [seen(a, 960.0, 540.0), seen(b, 960.0, 540.0)]
  found = locate(studio(), sightings, Options { min_distance: 1_000_000.0 })
  expect is_along_axis_of_a(found)
  expect used_of(found) == [a, b]
}

test "rays that cross too near still give a direction, if they also agree infinitely far away" {
  // These cross 1,000 away.
  sightings = [seen(a, 960.0, 540.0), seen(b, 957.0, 540.0)]
  min_distance = each(1e6, 1e15, 1e20, 1e300, F64.max_value())
  found = locate(studio(), sightings, Options { min_distance })
  expect found.estimate is :direction(_)
  expect used_of(found) == [a, b]
  expect found.used.all(entry => entry.error.is_near(1.5 - 1500.0 / min_distance, 1e-4))
}

// Cameras in a ring above the origin, which see each other.
fn ring(count: Size) -> List<Camera> {
  List.filled_by(count, i => {
    angle = tau * F64(i) / F64(count)
    aimed(vec3(5.0 * angle.cos(), 5.0 * angle.sin(), 2.0), origin)
  })
}

// Half of the views are hidden, and three in ten of the rest are on the light of a camera across
// the ring. Also returns how many are on the marker.
fn any_sightings_with_lights(edit rng: Rng, cameras: [Camera]) -> (List<Sighting>, Int) {
  point = any_point(edit rng, 1.0)
  var sightings = List<Sighting>(), good = 0
  for i, camera in cameras {
    if rng.chance(0.5) { continue }
    is_good = rng.chance(0.7)
    target = if is_good { point } else { cameras[(i + 3 + rng.below(3)) % 8].position }
    pixel = pixel_of(camera, target) + any_offset(edit rng, rng.float())
    sightings.push(Sighting { camera: i, pixel })
    if is_good { good += 1 }
  }

  (sightings, good)
}

test "in a ring, a light puts no marker at a lens, and pushes out no good view" (seed: u32) {
  var rng = random.new(seed)
  (cameras, min_views) = (ring(8), each(2, 3))
  for _ in 0..20 {
    (sightings, good) = any_sightings_with_lights(edit rng, cameras)
    found = locate(cameras, sightings, Options { min_distance: 0.5, min_views })
    if good >= min_views { expect found.used.size >= good }
    for entry in found.used {
      camera = cameras[sightings[entry.sighting].camera]
      if found.estimate is :position(point) { expect (point - camera.position).length() >= 0.5 }
    }

    // Rays that meet at a lens can do so at any angle. Half a unit away, they only give a direction
    // if they're almost in line.
    if found.estimate is :direction(ray) {
      expect found.used.all(entry => {
        Sighting { camera, pixel } = sightings[entry.sighting]
        cameras[camera].ray(pixel) is some(own)
          and own.direction.cross(ray.direction).length() < 0.1
      })
    }
  }
}

test "a fit can be too near to a hundred cameras at once" {
  var rng = random.new(1)
  cameras = ring(100)
  min_distance = (25.0 + 2.005 * 2.005).sqrt()
  found = locate(cameras, sightings_of(edit rng, cameras, origin, 0.3), Options { min_distance })
  expect found.used.size == 100
  expect (position_of(found) - vec3(0.0, 0.0, -0.005)).length() < 1e-9
}

type CameraIndex = Int where 0 <= it <= 2

test "any pixels and any least distance get an answer" (
  pixels: [(CameraIndex, F64, F64)],
  distance: F64,
) {
  sightings = on_marker() + pixels.map(((camera, x, y)) => seen(camera, x, y))
  if not distance.is_finite() { return }
  found = locate(studio(), sightings, Options { min_distance: distance.abs() })
  expect found.used.size + found.rejected.size == sightings.size
  if distance.abs() < 8.0 { expect found.used.size >= 2 }
}
