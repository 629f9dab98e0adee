// Cameras at one place, as for photographs from a tripod. They give the same answer however their
// poses were given.

import sightlines {
  Camera, Leftover, Lens, Options, Ray, Sighting, Vector, locate, locate_frame, search_line,
}
import vectors { vec2, vec3 }
import extra/space { Quat }
import /src/scenes { aimed, origin }

const lens = Lens.pinhole(1920, 1080, 1000.0)
const tripod: Vector = vec3(1.0, 2.0, 3.0)

// Makes a camera from its world-to-camera pose, which rounds its position.
fn by_extrinsics(position: Vector, rotation: Quat<F64>) -> Camera {
  Camera.from_extrinsics(rotation, -rotation.rotate(position), lens)
}

fn panned() -> List<Camera> {
  [0.0, 0.1, 0.2].map(pan => by_extrinsics(tripod, Quat.from_rotation_vector(vec3(0.0, pan, 0.0))))
}

fn seen(camera: Int, x: F64) -> Sighting { Sighting { camera, pixel: vec2(x, 539.5) } }

// The first is the mismatch.
fn with_mismatch() -> List<Sighting> { [seen(0, 600.0), seen(1, 1300.0), seen(2, 1415.8)] }

fn is_toward_marker(ray: Ray) -> Bool {
  (ray.origin - tripod).length() < 1e-12
    and (ray.direction - vec3(0.2262, 0.0, 0.9741)).length() < 0.001
}

test "a mismatch from a tripod is rejected" {
  found = locate(panned(), with_mismatch())
  expect found.estimate is :direction(ray) and is_toward_marker(ray)
  expect found.used.map(entry => entry.sighting) == [1, 2]
  expect found.choice == :clear
  expect found.rejected[0].reason is :too_far(error) and (error - 591.7).abs() < 0.1
}

test "a mismatch from a tripod doesn't count as a third view" {
  found = locate(panned(), with_mismatch(), Options { min_views: 3 })
  expect found.estimate is :unknown
  expect found.rejected.map(entry => entry.reason) == [:no_agreement, :no_agreement, :no_agreement]
}

test "a mismatch from a tripod is left over in a frame" {
  frame = locate_frame(panned(), with_mismatch())
  expect frame.markers is [only] and only.estimate is :direction(ray) and is_toward_marker(ray)
  expect frame.leftovers == [Leftover { sighting: 0, reason: :no_agreement }]
}

test "a ray from the same tripod is a single pixel to search" {
  ray = panned()[1].ray(with_mismatch()[1].pixel) else panic("it's in the picture")
  expect search_line(ray, panned()[0]).segments is [only]
    and only.from == only.to
    and (only.from - vec2(1191.7, 539.5)).length() < 0.1
}

test "cameras that are really apart give a depth, however little that is" {
  (left, gap, tolerance) = each((vec3(5e6, 5e5, 0.0), 0.001, 1e-5), (origin, 1e-9, 1e-12))
  ahead = vec3(0.0, 1.0, 0.0)
  cameras = [left, left + vec3(gap, 0.0, 0.0)].map(place => aimed(place, place + ahead, lens))
  expect locate(cameras, [seen(0, 959.5), seen(1, 859.5)]).estimate is :position(point)
    and (point - (left + ahead * (10.0 * gap))).length() < tolerance
}
