// Decides whether two rays can say how far away a marker is.

import vectors { vec2 }
import ./camera { Camera, Vector, baseline, way_between }

// A blur is made wider by at least this fraction, for the ways of turning that aren't walked.
const allowance = 0.01

// A sighting's ray. `blur` is how many radians it may be off by, given the error limit.
pub data Beam { origin: Vector, direction: Vector, blur: F64 }

// `direction` has a length of 1.
pub fn Beam.of(camera: Camera, direction: Vector, limit: F64) -> Beam {
  Beam { origin: camera.position, direction, blur: blur_of(camera, direction, limit) }
}

// Returns how many radians a direction may turn before its pixel has moved by `limit`, or a little
// more. The pixels per radian change with the distance from the lens's axis, and fall to 0 where
// the lens folds, so the rate at the pixel itself isn't enough to go by.
pub fn blur_of(camera: Camera, direction: Vector, limit: F64) -> F64 {
  rate = pixels_per_radian(camera, direction) else return F64.infinity()
  outward = direction.cross(direction.cross(camera.forward)).normalize() else camera.right
  out = walk(camera, direction, outward, rate, limit)
  back = walk(camera, direction, -outward, rate, limit)

  // The wider the turn, the more the lens can differ between those two ways and the others.
  turn = max(out, back)
  turn * (1.0 + max(allowance, turn))
}

// Turns a direction one way until its pixel has moved by `limit`, and returns how far it turned.
// Each step counts at the lower of the rates at its ends. `first_rate` is the one at the start.
fn walk(camera: Camera, direction: Vector, way: Vector, first_rate: F64, limit: F64) -> F64 {
  var turned = 0.0, pixels_left = limit, rate = first_rate
  for _ in 0..100 {
    step = min(pixels_left / rate, limit / first_rate / 2.0)
    turned += step

    // The lens's reach may end here. A ray can then be off along that edge too, by about two whole
    // steps, and the walk has taken at least one.
    next_rate = pixels_per_radian(camera, direction + way * turned) else return 3.0 * turned
    pixels_left -= step * min(rate, next_rate)
    if pixels_left < limit * allowance / 5.0 { return turned }
    rate = next_rate
  }

  F64.infinity()
}

// Returns the fewest pixels that a radian can cover in a direction, or none if that isn't seen.
fn pixels_per_radian(camera: Camera, direction: Vector) -> F64? {
  seen = try camera.project_with_gradients(direction)
  if seen.overshoot > 0.0 { return none }

  // This is the gradients' smaller singular value.
  (xx, yy, xy) = (seen.of_x.length_squared(), seen.of_y.length_squared(), seen.of_x.dot(seen.of_y))
  ((xx + yy) / 2.0 - vec2(xy, (xx - yy) / 2.0).length()).sqrt()
}

// Whether the beams of any two items give a depth. `min_sine` is as for `fix_depth`. A beam takes a
// while to work out, and the first two are usually enough, so each is only made when it's needed.
pub fn has_depth<T>(items: [T], min_sine: F64, beam_of: pure fn(T) -> Beam?) -> Bool {
  claim if result {
    any a in items {
      any b in items {
        beam_of(a) is some(first)
          and beam_of(b) is some(second)
          and keeps_depth_rules(first, second, min_sine)
      }
    }
  }

  var beams = List<Beam>()
  for at, item in items {
    invariant beams.size == at
    invariant every i, beam in beams { identical(beam_of(items[i]), some(beam)) }

    beam = beam_of(item) else panic("only sightings that have rays are asked for a depth")
    if beams.any(earlier => fix_depth(earlier, beam, min_sine)) { return true }
    beams.push(beam)
  }

  false
}

// Two rays and the line between their cameras make a triangle, which gives a depth only if none of
// its corners could be flat. `min_sine` is the sine of the narrowest angle that the rays may cross
// at. A sine also catches cameras that face each other along one line.
pub fn fix_depth(a: Beam, b: Beam, min_sine: F64) -> Bool {
  claim result == keeps_depth_rules(a, b, min_sine)

  sine = a.direction.cross(b.direction).length()
  sine >= min_sine and sine > a.blur + b.blur and a.misses(b.origin) and b.misses(a.origin)
}

// A ray that runs through another camera meets every ray of that camera, right at its lens.
fn Beam.misses(self, position: Vector) -> Bool {
  apart = baseline(@origin, position)
  @direction.cross(apart).length() > @blur * apart.length()
}

// The rays are at least the least angle from parallel, the error limit couldn't explain the angle
// between them, and neither could be passing through the other's camera.
pub spec fn keeps_depth_rules(a: Beam, b: Beam, min_sine: F64) -> Bool {
  opaque

  a.direction.cross(b.direction).length() >= min_sine
    and a.direction.cross(b.direction).length() > a.blur + b.blur
    and passes_clear_of(a, b.origin)
    and passes_clear_of(b, a.origin)
}

spec fn passes_clear_of(beam: Beam, position: Vector) -> Bool {
  offset = way_between(beam.origin, position)
  beam.direction.cross(offset).length() > beam.blur * offset.length()
}
