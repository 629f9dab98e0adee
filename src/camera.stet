// A camera whose place and lens are known. It turns a point into a pixel, and a pixel into a ray.

import vectors { Vec3, vec2, vec3 }
import extra/space { Mat3, Quat }
import ./lens { Lens, Optics, Pixel, Slope }

// A position or a direction in the world, in any unit of length. The axes are right-handed.
pub type Vector = Vec3<F64>

// Positions are one place if they differ by no more than this fraction of their size. Working a
// position out from a world-to-camera pose can move it by an eighth of that.
const place_rounding = 2e-14

// Returns the way from one camera's position to another's, which is 0 if they're one place. Use it
// wherever rays are compared, since any two could meet across a gap that's only rounding. Only a
// distance from a camera goes by the plain difference, as `Spot.exact_way_from` explains.
pub fn baseline(from: Vector, to: Vector) -> Vector {
  claim identical(result, way_between(from, to))

  way = to - from
  if size_of(way) <= size_of(from) * place_rounding { vec3(0.0, 0.0, 0.0) } else { way }
}

// This is far quicker than a length, or the largest coordinate, and a fit needs it at every step.
inline fn size_of(v: Vector) -> F64 { v.x.abs() + v.y.abs() + v.z.abs() }

// The way from one position to another, which is 0 if they differ only by rounding.
pub spec fn way_between(from: Vector, to: Vector) -> Vector {
  opaque

  gap = (to.x - from.x).abs() + (to.y - from.y).abs() + (to.z - from.z).abs()
  size = from.x.abs() + from.y.abs() + from.z.abs()
  if gap <= size * 2e-14 { vec3(0.0, 0.0, 0.0) } else { to - from }
}

// A sight line. In a ray from this package, `direction` has a length of 1.
pub data Ray { origin: Vector, direction: Vector }

pub fn Ray.at(self, distance: F64) -> Vector { @origin + @direction * distance }

// `right`, `down` and `forward` are the camera's x, y and z axes, as unit vectors in the world.
pub type Camera {
  pub readonly position: Vector,
  pub readonly right: Vector,
  pub readonly down: Vector,
  pub readonly forward: Vector,
  internal optics: Optics,
}

pub type CameraError = bad_position | bad_orientation | bad_lens

pub CameraError is Shown {
  fn text(self) -> Text {
    match self {
      :bad_position => "the camera's position isn't finite"
      :bad_orientation => "the camera's orientation isn't a rotation"
      :bad_lens => "the lens needs finite values, and a positive size and focal lengths"
    }
  }
}

// `orientation` turns the camera's axes (x right, y down, z forward) into the world's.
pub fn Camera.new(position: Vector, orientation: Quat<F64>, lens: Lens) -> Camera
    fails CameraError {
  claim if succeeds { identical(result.optics.lens, lens) }
  claim if succeeds { identical(result.position, position) }

  turn = orientation.normalize() else fail CameraError.bad_orientation
  if not position.is_finite() { fail CameraError.bad_position }
  optics = Optics.of(lens) else fail CameraError.bad_lens
  axes = Mat3.from_quat(turn)
  Camera { position, right: axes.x, down: axes.y, forward: axes.z, optics }
}

// Takes a pose as OpenCV and COLMAP give it, where a point `p` in the world is at
// `rotation.rotate(p) + translation` in the camera's axes.
pub fn Camera.from_extrinsics(rotation: Quat<F64>, translation: Vector, lens: Lens) -> Camera
    fails CameraError {
  claim if succeeds { identical(result.optics.lens, lens) }

  orientation = (rotation.normalize() else fail CameraError.bad_orientation).inverse()
  Camera.new(-orientation.rotate(translation), orientation, lens)
}

// Aims a camera at `target`, with `up` toward the top of its picture. That's no orientation if the
// target is at the camera, or straight above or below it.
pub fn Camera.looking_at(position: Vector, target: Vector, up: Vector, lens: Lens) -> Camera
    fails CameraError {
  claim if succeeds { identical(result.optics.lens, lens) }
  claim if succeeds { identical(result.position, position) }

  if not position.is_finite() { fail CameraError.bad_position }
  orientation = aim(target - position, up) else fail CameraError.bad_orientation
  Camera.new(position, orientation, lens)
}

fn aim(toward: Vector, up: Vector) -> Quat<F64>? {
  forward = try toward.normalize()
  side = forward.cross(try up.normalize())
  if side.length() < 1e-12 { return none }  // Rounding would decide which way is right.
  right = side / side.length()
  Quat.from_mat3(Mat3 { x: right, y: forward.cross(right), z: forward })
}

// Returns where a point appears, which may be outside the picture. Returns none if the point isn't
// in front of the camera, or is so far to the side that the lens's values no longer apply.
pub fn Camera.project(self, point: Vector) -> Pixel? {
  claim if result is not none { (point - @position).dot(@forward) > 0.0 }

  @project_direction(point - @position)
}

// Like `project`, for whatever lies in a direction from the camera, which may have any length.
pub fn Camera.project_direction(self, direction: Vector) -> Pixel? {
  @optics.pixel(try @slope(direction))
}

fn Camera.slope(self, direction: Vector) -> Slope? {
  slope = try @slope_ahead(direction)
  if @optics.covers(slope) { slope } else { none }
}

// Returns the slope of any direction that's in front of the camera, even past the lens's reach.
internal fn Camera.slope_ahead(self, direction: Vector) -> Slope? {
  local = @to_local(direction)
  if local.z > 0.0 { local.xy() / local.z } else { none }
}

// Returns a direction in the camera's own axes.
internal fn Camera.to_local(self, direction: Vector) -> Vector {
  vec3(direction.dot(@right), direction.dot(@down), direction.dot(@forward))
}

// Returns the sight line through a pixel. Returns none if the pixel isn't finite, or the lens sends
// nothing there.
pub fn Camera.ray(self, pixel: Pixel) -> Ray? {
  slope = try @optics.slope(pixel)
  direction = try (@right * slope.x + @down * slope.y + @forward).normalize()
  Ray { origin: @position, direction }
}

// A pixel and its overshoot of the lens's rim, with the gradients of its x, its y and the overshoot
// with respect to the direction that it was seen in.
internal data Projection {
  pixel: Pixel,
  overshoot: F64,
  of_x: Vector,
  of_y: Vector,
  of_overshoot: Vector,
}

// Like `project_direction`, but says how the pixel moves as the direction does, and carries on past
// the lens's reach.
internal inline fn Camera.project_with_gradients(self, direction: Vector) -> Projection? {
  slope = try @slope_ahead(direction)
  depth = direction.dot(@forward)
  across = (@right - @forward * slope.x) / depth
  downward = (@down - @forward * slope.y) / depth
  (of_x, of_y) = @optics.gradients(slope)
  (overshoot, of_overshoot) = @optics.overshoot(slope)
  Projection {
    pixel: @optics.pixel(slope),
    overshoot,
    of_x: across * of_x.x + downward * of_x.y,
    of_y: across * of_y.x + downward * of_y.y,
    of_overshoot: across * of_overshoot.x + downward * of_overshoot.y,
  }
}
