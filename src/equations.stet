// Works out one step of a fit.

import vectors { Vec3, vec3 }

// The unknowns of a step: x and y turn the spot's direction, and z adds to its nearness.
pub type Change = Vec3<F64>

// The normal equations of a least-squares problem: a symmetric matrix's rows, and the right side.
pub type Equations {
  x: Change = Vec3.zero(),
  y: Change = Vec3.zero(),
  z: Change = Vec3.zero(),
  right: Change = Vec3.zero(),
}

pub fn Equations.new() -> Equations { Equations {} }

// Adds a spring on the change's dot product with `rate`, which `force` pulls on.
pub fn Equations.add(edit self, rate: Change, force: F64, weight: F64) {
  weighted = rate * weight
  @x += weighted * rate.x
  @y += weighted * rate.y
  @z += weighted * rate.z
  @right += rate * force
}

// Returns the best change whose z is in the range. It eliminates z last, since the views may
// say nothing about depth, and then z is 0 and the other two can still be found.
pub fn Equations.solve(self, least_z: F64, most_z: F64) -> Change {
  y = @y - @x * (@y.x / @x.x)
  right_y = @right.y - @right.x * (@y.x / @x.x)
  pivot = @z.z - @x.z * (@z.x / @x.x) - y.z * (y.z / y.y)
  right_z = @right.z - @right.x * (@z.x / @x.x) - right_y * (y.z / y.y)

  change_z = if pivot > @z.z * 1e-14 { (right_z / pivot).clamp(least_z, most_z) } else { 0.0 }
  change_y = (right_y - y.z * change_z) / y.y
  vec3((@right.x - @x.y * change_y - @x.z * change_z) / @x.x, change_y, change_z)
}

// Returns how much a change lowers the sum of squares.
pub fn Equations.gain(self, change: Change) -> F64 {
  change.dot(@right * 2.0 - vec3(@x.dot(change), @y.dot(change), @z.dot(change)))
}
