// The lens model, which is OpenCV's. It maps a slope to a pixel. A slope is (x / z, y / z) for a
// point in the camera's own axes, where x is to the right, y is down and z is forward.

import vectors { Vec2, vec2 }

// A place in a picture. (0, 0) is the middle of the top left pixel, and y counts down.
pub type Pixel = Vec2<F64>
pub type Slope = Vec2<F64>

// A lens's rim is this fraction inside its reach.
const rim_gap = 1e-5

// The picture's size, the focal lengths and the center are in pixels. k1, k2 and k3 are the radial
// distortion, and p1 and p2 the tangential.
pub data Lens {
  width: Int,
  height: Int,
  fx: F64,
  fy: F64,
  cx: F64,
  cy: F64,
  k1: F64 = 0.0,
  k2: F64 = 0.0,
  p1: F64 = 0.0,
  p2: F64 = 0.0,
  k3: F64 = 0.0,
}

// Returns a lens with no distortion that's centered on the picture. `focal_length` is in pixels.
pub fn Lens.pinhole(width: Int, height: Int, focal_length: F64) -> Lens {
  (cx, cy) = ((F64(width) - 1.0) / 2.0, (F64(height) - 1.0) / 2.0)
  Lens { width, height, fx: focal_length, fy: focal_length, cx, cy }
}

// Returns the top left and bottom right corners of the picture.
internal fn Lens.corners(self) -> (Pixel, Pixel) {
  (vec2(-0.5, -0.5), vec2(F64(@width), F64(@height)) - 0.5)
}

// A lens whose values have been checked. Far from the axis, a distortion polynomial folds back, and
// would put things that are well out of view in the middle of the picture. So the model is only
// used for slopes up to `reach` long, where no two of them share a pixel. No slope that's longer
// than `picture_reach` is in the picture.
pub type Optics {
  pub readonly lens: Lens,
  pub readonly reach: F64,
  pub readonly picture_reach: F64,
}

// Returns none if a value isn't finite, or a size or a focal length isn't positive.
pub fn Optics.of(lens: Lens) -> Optics? {
  values = [lens.fx, lens.fy, lens.cx, lens.cy, lens.k1, lens.k2, lens.p1, lens.p2, lens.k3]
  if not values.all(value => value.is_finite()) { return none }
  if lens.width < 1 or lens.height < 1 or lens.fx <= 0.0 or lens.fy <= 0.0 { return none }
  reach = try find_reach(lens, F64.infinity())
  Optics { lens, reach, picture_reach: try find_reach(lens, corner_radius(lens)) }
}

// Walks outward in steps of 1%, from almost on the axis to almost at a right angle to it. It stops
// before the lens folds, or once the whole circle is farther out than `enough` after distortion.
fn find_reach(lens: Lens, enough: F64) -> F64? {
  tangential = lens.p1.hypot(lens.p2)
  var reach: F64? = none, radius = 1e-5
  for _ in 0..2_600 {
    if not is_unfolded(lens, radius) { break }
    reach = radius
    square = radius * radius
    if radius * magnification(lens, square) - 3.0 * tangential * square > enough { break }
    radius *= 1.01
  }

  reach
}

// Returns how far the picture's farthest corner is from the center, in focal lengths.
fn corner_radius(lens: Lens) -> F64 {
  (low, high) = lens.corners()
  center = vec2(lens.cx, lens.cy)
  ((center - low).max(high - center) / vec2(lens.fx, lens.fy)).length()
}

// Whether the lens stretches the picture forward in every direction, all around this circle.
fn is_unfolded(lens: Lens, radius: F64) -> Bool {
  square = radius * radius
  around = magnification(lens, square)
  outward = around + 2.0 * square * magnification_rate(lens, square)
  min(around, outward) > 6.0 * lens.p1.hypot(lens.p2) * radius
}

// The radial distortion, at a slope whose length squared is `square`.
fn magnification(lens: Lens, square: F64) -> F64 {
  1.0 + square * (lens.k1 + square * (lens.k2 + square * lens.k3))
}

fn magnification_rate(lens: Lens, square: F64) -> F64 {
  lens.k1 + square * (2.0 * lens.k2 + square * 3.0 * lens.k3)
}

pub fn Optics.covers(self, slope: Slope) -> Bool { slope.length_squared() <= @reach * @reach }

// Returns how far a slope is past the rim, in pixels before distortion, and the gradient of that. A
// fit can follow this back inside or along the rim, where the bare end of the reach would trap it.
pub fn Optics.overshoot(self, slope: Slope) -> (F64, Vec2<F64>) {
  rim = @reach * (1.0 - rim_gap)
  if slope.length_squared() <= rim * rim { return (0.0, vec2(0.0, 0.0)) }
  length = slope.length()
  ((length - rim) * @lens.fx, slope * (@lens.fx / length))
}

// Returns a slope's pixel. Nothing really appears there unless the lens covers the slope.
pub fn Optics.pixel(self, slope: Slope) -> Pixel {
  (x, y, square) = (slope.x, slope.y, slope.length_squared())
  radial = magnification(@lens, square)
  bent_x = x * radial + 2.0 * @lens.p1 * x * y + @lens.p2 * (square + 2.0 * x * x)
  bent_y = y * radial + 2.0 * @lens.p2 * x * y + @lens.p1 * (square + 2.0 * y * y)
  vec2(@lens.fx * bent_x + @lens.cx, @lens.fy * bent_y + @lens.cy)
}

// Returns the gradients of the pixel's x and of its y, with respect to the slope.
pub fn Optics.gradients(self, slope: Slope) -> (Vec2<F64>, Vec2<F64>) {
  (x, y, square) = (slope.x, slope.y, slope.length_squared())
  radial = magnification(@lens, square)
  rate = 2.0 * magnification_rate(@lens, square)
  xx = radial + rate * x * x + 2.0 * @lens.p1 * y + 6.0 * @lens.p2 * x
  yy = radial + rate * y * y + 2.0 * @lens.p2 * x + 6.0 * @lens.p1 * y
  xy = rate * x * y + 2.0 * @lens.p1 * x + 2.0 * @lens.p2 * y
  (vec2(xx, xy) * @lens.fx, vec2(xy, yy) * @lens.fy)
}

// Undoes `pixel`, by Newton's method. Returns none if no slope that the lens covers lands there.
pub fn Optics.slope(self, pixel: Pixel) -> Slope? {
  if not pixel.is_finite() { return none }
  tolerance = 1e-14 * (pixel.max_abs_component() + @lens.cx.abs() + @lens.cy.abs() + @lens.fx)
  var slope = vec2(0.0, 0.0)
  for _ in 0..100 {
    miss = pixel - @pixel(slope)
    if miss.max_abs_component() <= tolerance { return slope }
    slope = try @step_toward(pixel, slope, miss)
  }

  none
}

// Takes as much of a Newton step as stays within reach and gets closer to the pixel.
fn Optics.step_toward(self, pixel: Pixel, slope: Slope, miss: Pixel) -> Slope? {
  (of_x, of_y) = @gradients(slope)
  var step = (of_x.perpendicular() * miss.y - of_y.perpendicular() * miss.x) / of_x.cross(of_y)
  for _ in 0..60 {
    next = slope + step
    if @covers(next) and (pixel - @pixel(next)).length_squared() < miss.length_squared() {
      return next
    }

    step = step / 2.0
  }

  none
}
