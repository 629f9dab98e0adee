// Decides whether two rays can say how far away a marker is.

import ./camera { Camera, Vector }
import ./lens { Pixel }

// A sighting's ray. `blur` is how many radians it may be off by, given the error limit.
pub data Beam { origin: Vector, direction: Vector, blur: F64 }

// Returns none if the pixel has no ray.
pub fn Beam.of(camera: Camera, pixel: Pixel, limit: F64) -> Beam? {
  claim if result is some(beam) {
    camera.ray(pixel) is some(ray) and identical(beam.direction, ray.direction)
  }

  direction = (try camera.ray(pixel)).direction
  seen = try camera.project_with_gradients(direction)

  // The gradients' smaller singular value is the fewest pixels that a radian can cover here.
  (xx, yy, xy) = (seen.of_x.length_squared(), seen.of_y.length_squared(), seen.of_x.dot(seen.of_y))
  pixels_per_radian = ((xx + yy) / 2.0 - xy.hypot((xx - yy) / 2.0)).sqrt()
  Beam { origin: camera.position, direction, blur: limit / pixels_per_radian }
}

// Two rays and the line between their cameras make a triangle, which gives a depth only if none of
// its corners could be flat. `min_sine` is the sine of the narrowest angle that the rays may cross
// at. A sine also catches cameras that face each other along one line.
pub fn fix_depth(a: Beam, b: Beam, min_sine: F64) -> Bool {
  sine = a.direction.cross(b.direction).length()
  sine >= min_sine and sine > a.blur + b.blur and a.misses(b.origin) and b.misses(a.origin)
}

// A ray that runs through another camera meets every ray of that camera, right at its lens.
fn Beam.misses(self, position: Vector) -> Bool {
  baseline = position - @origin
  @direction.cross(baseline).length() > @blur * baseline.length()
}
