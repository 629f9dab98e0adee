// Tells quickly, without a fit, where two views could agree. Every place that a view allows is in a
// cone around its ray, so views whose cones don't meet can't agree. These tests may pass views that
// disagree, but never rule out any that agree.

import ./camera { Vector, baseline }
import ./depth { blur_of }
import ./spot { View }

// A blur only covers the rays within the limit while it's narrow, so a wider one rules out nothing.
const widest_blur = 0.5

// Every cone is this many radians wider than its blur, for rounding.
const rounding = 1e-12

// `spread` is the tangent of the angle from the cone's axis to its side, and may be infinite.
pub type Cone { origin: Vector, direction: Vector, spread: F64 }

pub fn Cone.of(view: View, limit: F64) -> Cone {
  blur = blur_of(view.camera, view.direction, limit) + rounding
  spread = if blur < widest_blur { blur.tan() } else { F64.infinity() }
  Cone { origin: view.camera.position, direction: view.direction, spread }
}

// A part of a cone, as a range of nearness, which is 1 over the distance from its camera.
pub data Stretch { least: F64, most: F64 }

const whole = Stretch { least: 0.0, most: F64.infinity() }

pub fn Stretch.overlaps(self, other: Stretch) -> Bool {
  @least <= other.most and other.least <= @most
}

// Returns the part of this cone that the other may cross, or none if they don't meet. It's
// inline because a frame asks this of nearly every pair of dots.
pub inline fn Cone.crossed_by(self, other: Cone) -> Stretch? {
  // Rays that meet are in one plane with the line between their cameras. Most pairs are so far from
  // that, that it takes no square root to tell.
  apart = baseline(@origin, other.origin)
  twist = @direction.cross(other.direction).dot(apart)
  spread = @spread + other.spread
  if twist * twist > spread * spread * apart.length_squared() { return none }

  if not spread.is_finite() { return whole }

  // Cones from one place overlap at every depth, or at none.
  axis = apart.normalize()
    else return if (other.direction - @direction).length() <= spread { whole } else { none }
  (here, there) = (Angle.between(axis, @direction), Angle.between(axis, other.direction))
  length = apart.dot(axis)
  if twist.abs() > (@spread * there.sine + other.spread * (here.sine + @spread)) * length {
    return none
  }

  // The wider the other ray's angle from the baseline, the nearer it crosses this one.
  least = @crossing(here, there.turned(-other.spread))?.least else 0.0
  most = @crossing(here, there.turned(other.spread))?.most else F64.infinity()
  if most < 0.0 {
    none
  } else {
    Stretch { least: max(least, 0.0) / length, most: most / length }
  }
}

// Returns where this cone, at the angle `here` from a baseline of length 1, crosses a ray at the
// angle `there` from its other end. Returns none if that ray has turned past the baseline.
fn Cone.crossing(self, here: Angle, there: Angle) -> Stretch? {
  if not there.sine > 0.0 { return none }

  // This is the law of sines, and then how much a turn within the cone could change its answer.
  cotangent = there.cosine / there.sine
  nearness = here.cosine - here.sine * cotangent
  rate = here.sine + here.cosine * cotangent
  doubt = (rate.abs() + nearness.abs() * @spread) * @spread + rounding
  Stretch { least: nearness - doubt, most: nearness + doubt }
}

data Angle { sine: F64, cosine: F64 }

// Both directions have a length of 1.
fn Angle.between(a: Vector, b: Vector) -> Angle {
  Angle { sine: a.cross(b).length(), cosine: a.dot(b) }
}

// Adds the angle that has this tangent. Only the ratio of the result's parts is right.
fn Angle.turned(self, tangent: F64) -> Angle {
  Angle { sine: @sine + @cosine * tangent, cosine: @cosine - @sine * tangent }
}
