// Solves the equations for one step of a fit.

import vectors { Vec3, vec3 }

// The unknowns of a step: x and y turn the spot's direction, and z adds to its nearness.
pub type Change = Vec3<F64>

// The normal equations of a least-squares problem: a symmetric matrix's rows, and the right side.
pub type Equations {
  x: Change = Vec3.zero(),
  y: Change = Vec3.zero(),
  z: Change = Vec3.zero(),
  right: Change = Vec3.zero(),
}

pub fn Equations.new() -> Equations { Equations {} }

// Adds a spring on the change's dot product with `rate`, which `force` pulls on.
pub fn Equations.add(edit self, rate: Change, force: F64, weight: F64) {
  weighted = rate * weight
  @x += weighted * rate.x
  @y += weighted * rate.y
  @z += weighted * rate.z
  @right += rate * force
}

// Returns the best change whose z is in the range. It eliminates z last, since the views may
// say nothing about depth, and then z is 0 and the other two can still be found.
pub fn Equations.solve(self, least_z: F64, most_z: F64) -> Change {
  y = @y - @x * (@y.x / @x.x)
  right_y = @right.y - @right.x * (@y.x / @x.x)
  pivot = @z.z - @x.z * (@z.x / @x.x) - y.z * (y.z / y.y)
  right_z = @right.z - @right.x * (@z.x / @x.x) - right_y * (y.z / y.y)

  change_z = if pivot > @z.z * 1e-14 { (right_z / pivot).clamp(least_z, most_z) } else { 0.0 }
  change_y = (right_y - y.z * change_z) / y.y
  vec3((@right.x - @x.y * change_y - @x.z * change_z) / @x.x, change_y, change_z)
}

// A change keeps a bound if `slack + rate.dot(change)` isn't negative.
pub data Bound { rate: Change, slack: F64 }

// Rounding alone doesn't break a bound, or one could clash with a copy of itself.
fn Bound.is_broken_by(self, change: Change) -> Bool {
  @slack + @rate.dot(change) < -1e-10 * (@slack.abs() + @rate.abs().dot(change.abs()))
}

// Returns the best change that keeps every bound, or none if no change does. `z_unit` is a change
// in z that's comparable to 1 in x or y.
pub fn Equations.solve_within(self, bounds: [Bound], z_unit: F64) -> Change? {
  axes = [vec3(1.0, 0.0, 0.0), vec3(0.0, 1.0, 0.0), vec3(0.0, 0.0, z_unit)]
  @best_within(bounds, Vec3.zero(), axes)
}

// Like `solve_within`, among the changes that can be reached from `start` along the axes. This is
// Seidel's method. If the best change for the earlier bounds breaks the next one, then the best for
// them all is right on that bound, which leaves one axis fewer.
fn Equations.best_within(self, bounds: [Bound], start: Change, axes: [Change]) -> Change? {
  decreases axes.size

  var change = @best_along(start, axes)
  for i, bound in bounds {
    if not bound.is_broken_by(change) { continue }
    steepest = try axes.find_max_by(axis => bound.rate.dot(axis).abs())
    across = axes[steepest] / bound.rate.dot(axes[steepest])
    if not across.is_finite() { return none }  // No axis leads to the bound.

    on_bound = start - across * (bound.slack + bound.rate.dot(start))
    others = axes[..steepest] + axes[steepest + 1..]
    along_bound = others.map(axis => axis - across * bound.rate.dot(axis))

    // allow(deep-input): there are only three axes.
    change = try @best_within(bounds[..i], on_bound, along_bound)
  }

  change
}

// Returns the best change that can be reached from `start` along the axes. It doesn't move in a way
// that the views say nothing about.
fn Equations.best_along(self, start: Change, axes: [Change]) -> Change {
  var change = start, ways = List<Change>()
  for axis in axes {
    // A move this way doesn't spoil the earlier ones.
    var way = axis
    for earlier in ways {
      way -= earlier * (way.dot(@times(earlier)) / @curvature(earlier))
    }

    if not @curvature(way) > @curvature(axis).abs() * 1e-14 { continue }
    change += way * (way.dot(@right - @times(change)) / @curvature(way))
    ways.push(way)
  }

  change
}

// Returns how much a change lowers the sum of squares.
pub fn Equations.gain(self, change: Change) -> F64 { change.dot(@right * 2.0 - @times(change)) }

fn Equations.curvature(self, way: Change) -> F64 { way.dot(@times(way)) }

fn Equations.times(self, change: Change) -> Change {
  vec3(@x.dot(change), @y.dot(change), @z.dot(change))
}
