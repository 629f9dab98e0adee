// The positions of the markers that a frame has kept so far, and which sets of views would only be
// twins of them.

import ./camera { Vector }
import ./fit { Fit }

pub type Spacing {
  pub readonly least: F64,
  limit: F64,
  min_sine: F64,
  positions: List<Vector> = [],
}

// `limit` and `min_sine` decide which fits have a position, as in `Fit.position`.
pub fn Spacing.new(least: F64, limit: F64, min_sine: F64) -> Spacing {
  Spacing { least, limit, min_sine }
}

pub fn Spacing.keep(edit self, marker: Fit) {
  if marker.position(@limit, @min_sine) is some(point) { @positions.push(point) }
}

pub fn Spacing.is_twin(self, found: Fit) -> Bool {
  found.position(@limit, @min_sine) is some(point)
    and @positions.any(kept => (point - kept).length() < @least)
}
