import math { tau }
import random
import vectors { vec2, vec3 }
import ./lens { Lens }
import ./scenes { aimed, any_lens, any_offset, any_point, barrel, origin, pinhole, pixel_of }

// Returns a beam in the floor's plane, that many degrees from the y axis toward x.
fn beam(x: F64, y: F64, degrees: F64, blur_degrees: F64 = 0.1) -> Beam {
  direction = vec3(degrees.to_radians().sin(), degrees.to_radians().cos(), 0.0)
  Beam { origin: vec3(x, y, 0.0), direction, blur: blur_degrees.to_radians() }
}

fn is_fixed(a: Beam, b: Beam) -> Bool {
  one_degree = (1.0).to_radians().sin()
  expect fix_depth(a, b, one_degree) == fix_depth(b, a, one_degree)
  fix_depth(a, b, one_degree)
}

test "rays have to cross at the least angle" {
  expect is_fixed(beam(0.0, 0.0, 0.0), beam(1.0, 0.0, -1.01))
  expect not is_fixed(beam(0.0, 0.0, 0.0), beam(1.0, 0.0, -0.99))
}

test "rays that face each other along a line are parallel too" {
  expect is_fixed(beam(0.0, 0.0, 0.51), beam(0.0, 9.0, 179.49))
  expect not is_fixed(beam(0.0, 0.0, 0.49), beam(0.0, 9.0, 179.51))
}

test "an angle that the error limit could explain doesn't count" {
  expect is_fixed(beam(0.0, 0.0, 0.0, 1.0), beam(1.0, 0.0, -3.01, 2.0))
  expect not is_fixed(beam(0.0, 0.0, 0.0, 1.0), beam(1.0, 0.0, -2.99, 2.0))
}

test "a ray through the other camera gives no depth" {
  expect is_fixed(beam(0.0, 0.0, 0.11), beam(0.0, 1.0, 30.0))
  expect not is_fixed(beam(0.0, 0.0, 0.09), beam(0.0, 1.0, 30.0))
  expect not is_fixed(beam(0.0, 0.0, 0.0), beam(0.0, 0.0, 30.0))
}

test "the blur is 1% more than the limit over the shorter focal length, on the axis" {
  camera = aimed(vec3(0.0, -1.0, 0.0), origin, Lens { ..pinhole, fy: 500.0 })
  expect Beam.of(camera, camera.forward, 2.0).blur.is_near(0.00404, 1e-12)
}

// Returns the widest angle from a direction to the ray of a pixel that's `limit` from its own.
fn widest_turn(camera: Camera, direction: Vector, limit: F64) -> F64 {
  pixel = pixel_of(camera, camera.position + direction)
  var widest = 0.0
  for i in 0..48 {
    angle = tau * F64(i) / 48.0
    other = camera.ray(pixel + vec2(angle.cos(), angle.sin()) * limit) else continue
    widest = max(widest, direction.cross(other.direction).length().asin())
  }

  widest
}

fn expect_blur_to_cover(seed: u32, limit: F64) {
  var rng = random.new(seed)
  lens = any_lens(edit rng)
  expect_cover_in_lens(edit rng, lens, limit)
}

fn expect_cover_in_lens(edit rng: random.Rng, lens: Lens, limit: F64) {
  camera = aimed(origin, vec3(0.0, 1.0, 0.0), lens)
  for _ in 0..10 {
    // Many of these are close to where the lens folds.
    slope = any_offset(edit rng, min(camera.optics.reach, 2.0) * (0.9999 - rng.float().powi(2)))
    direction = vec3(slope.x, 1.0, slope.y).normalize_or_zero()
    expect Beam.of(camera, direction, limit).blur >= widest_turn(camera, direction, limit)
  }
}

test "the blur covers every ray that's within the limit" (seed: u32) {
  expect_blur_to_cover(seed, each(0.1, 2.0, 20.0))
}

test "the blur covers every ray in a lopsided lens, and under a wide limit" (seed: u32) {
  // One focal length is up to four times the other, and the tangential distortion is strong.
  var rng = random.new(seed)
  plain = any_lens(edit rng)
  fy = plain.fx * (4.0).pow(2.0 * rng.float() - 1.0)
  lens = Lens { ..plain, fy, p1: plain.p1 * 10.0, p2: plain.p2 * 10.0 }
  expect_cover_in_lens(edit rng, lens, each(2.0, 20.0, 50.0, 200.0))
}

test "the blur covers a ray that's off along the edge of the lens's reach" {
  expect_blur_to_cover(2644029958, 20.0)
}

test "the blur is hardly wider than it has to be, in an ordinary lens" (seed: u32) {
  var rng = random.new(seed)
  camera = aimed(origin, vec3(0.0, 1.0, 0.0), each(pinhole, barrel))
  direction = (camera.forward + any_point(edit rng, 0.5)).normalize_or_zero()
  limit = each(0.1, 2.0)
  expect Beam.of(camera, direction, limit).blur < 1.02 * widest_turn(camera, direction, limit)
}
