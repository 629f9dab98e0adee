// Cameras and markers for the other tests.

import math { tau }
import random { Rng }
import vectors { vec2, vec3 }
import ./spot { Sighting, View }
import ./camera { Camera, Vector }
import ./lens { Lens, Pixel }

pub const pinhole = Lens.pinhole(1921, 1081, 1000.0)
pub const barrel = Lens { ..pinhole, fy: 990.0, k1: -0.25, k2: 0.08, p1: 0.001, p2: -0.002 }

// This one folds back before the picture's corners.
pub const strong_barrel = Lens { ..pinhole, k1: -0.3 }

pub const origin: Vector = vec3(0.0, 0.0, 0.0)

// Returns a lens with every kind of distortion. Many fold back inside their pictures.
pub fn any_lens(edit rng: Rng) -> Lens {
  fx = 400.0 * (10.0).pow(rng.float())
  Lens {
    ..pinhole,
    fx,
    fy: fx * (0.8 + rng.float() * 0.4),
    cx: 760.0 + rng.float() * 400.0,
    cy: 440.0 + rng.float() * 200.0,
    k1: rng.normal() * 0.3,
    k2: rng.normal() * 0.1,
    k3: rng.normal() * 0.03,
    p1: rng.normal() * 0.003,
    p2: rng.normal() * 0.003,
  }
}

// Returns an upright camera, in a world where z is up.
pub fn aimed(position: Vector, target: Vector, lens: Lens = pinhole) -> Camera {
  Camera.looking_at(position, target, vec3(0.0, 0.0, 1.0), lens) catch e { panic("{e}") }
}

// Two cameras that are 1 apart and look along y.
pub fn stereo(lens: Lens = pinhole) -> List<Camera> {
  [0.0, 1.0].map(x => aimed(vec3(x, 0.0, 0.0), vec3(x, 1.0, 0.0), lens))
}

// Returns a point in the cube that reaches `size` from the origin along each axis.
pub fn any_point(edit rng: Rng, size: F64) -> Vector {
  (vec3(rng.float(), rng.float(), rng.float()) * 2.0 - 1.0) * size
}

// Returns cameras that are spread around the origin, 4 to 8 away, and roughly face it.
pub fn any_ring(edit rng: Rng, count: Size) -> List<Camera> {
  List.filled_by(count, i => {
    angle = tau * (F64(i) + rng.float() / 2.0) / F64(count + 1)
    position = vec3(angle.cos(), angle.sin(), rng.float() - 0.3) * (4.0 + rng.float() * 4.0)
    aimed(position, any_point(edit rng, 0.5), if rng.chance(0.5) { barrel } else { pinhole })
  })
}

// Returns an offset of `length` pixels, in any direction.
pub fn any_offset(edit rng: Rng, length: F64) -> Pixel {
  angle = rng.float() * tau
  vec2(angle.cos(), angle.sin()) * length
}

pub fn seen(camera: Int, x: F64, y: F64) -> Sighting { Sighting { camera, pixel: vec2(x, y) } }

pub fn pixel_of(camera: Camera, point: Vector) -> Pixel {
  camera.project(point) else panic("the point is in view")
}

// Returns each camera's sighting of a point, moved by up to `noise` pixels.
pub fn sightings_of(edit rng: Rng, cameras: [Camera], point: Vector, noise: F64) -> List<Sighting> {
  List.filled_by(cameras.size, i => {
    offset = any_offset(edit rng, noise * rng.float().sqrt())
    Sighting { camera: i, pixel: pixel_of(cameras[i], point) + offset }
  })
}

pub fn views_of(cameras: [Camera], sightings: [Sighting], min_distance: F64 = 0.0) -> List<View> {
  var views = List<View>()
  for index, sighting in sightings {
    camera = cameras[sighting.camera]
    ray = camera.ray(sighting.pixel) else panic("it has a ray")
    views.push(View { index, sighting, camera, direction: ray.direction, min_distance })
  }

  views
}
