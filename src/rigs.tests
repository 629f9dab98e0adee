// Rigs that are drawn around a known marker. Every sighting is within the limit of that marker, so
// they all agree, whatever the package makes of them.

import math { tau }
import random { Rng }
import vectors { vec3 }
import extra/space { Quat }
import ./camera { Camera, Vector }
import ./lens { Lens }
import ./scenes { any_lens, any_offset, any_point, origin, pixel_of }
import ./spot { Sighting }

pub data Style {
  marker: Vector = origin,
  limit: F64 = 2.0,
  // Each camera is from 1 to this far from the marker.
  farthest: F64 = 3.0,
  // The marker is at least this share of the way from each lens's axis to the end of its reach.
  off_axis: F64 = 0.0,
  // The cameras are almost on one line through the marker, on either side of it.
  is_in_line: Bool = false,
  // Every sighting is almost at the limit, so that the views only just agree.
  is_at_limit: Bool = false,
}

// `true_error` is the sum of the sightings' squared errors at the marker.
pub data Rig { cameras: List<Camera>, sightings: List<Sighting>, true_error: F64 }

pub fn Rig.nearest_distance(self, point: Vector) -> F64 {
  @cameras.map(camera => (point - camera.position).length()).min() else panic("there's a camera")
}

pub fn any_rig(edit rng: Rng, style: Style) -> Rig {
  var rig = Rig { cameras: [], sightings: [], true_error: 0.0 }
  count = rng.between(2, 6)
  while rig.cameras.size < count {
    camera = any_camera(edit rng, style)
    share = if style.is_at_limit { 1.0 } else { rng.float().sqrt() }
    noise = any_offset(edit rng, style.limit * 0.999 * share)
    pixel = pixel_of(camera, style.marker) + noise
    if camera.ray(pixel) is none { continue }  // The noise took it past the fold.
    rig.sightings.push(Sighting { camera: rig.cameras.size, pixel })
    rig.cameras.push(camera)
    rig.true_error += noise.length_squared()
  }

  rig
}

fn any_camera(edit rng: Rng, style: Style) -> Camera {
  lens = any_lens(edit rng)

  // A lens that doesn't fold is used up to 63 degrees from its axis.
  reach = min(placed(origin, Quat.identity(), lens).optics.reach, 2.0)
  share = style.off_axis + (0.9999 - style.off_axis) * rng.float()
  local = Vector.of(any_offset(edit rng, reach * share), 1.0)

  way = if style.is_in_line { any_near_x_axis(edit rng) } else { any_direction(edit rng) }
  aim = Quat.rotation_between(local, way) else panic("both have a length")
  roll = Quat.from_rotation_vector(way * (tau * rng.float()))
  placed(style.marker - way * style.farthest.pow(rng.float()), roll.times(aim), lens)
}

fn any_direction(edit rng: Rng) -> Vector {
  vec3(rng.normal(), rng.normal(), rng.normal()).normalize() else panic("it has a length")
}

fn any_near_x_axis(edit rng: Rng) -> Vector {
  side = vec3(if rng.chance(0.8) { 1.0 } else { -1.0 }, 0.0, 0.0)
  off_line = any_point(edit rng, (10.0).pow(-2.0 - 3.0 * rng.float()))
  (side + off_line).normalize() else panic("it has a length")
}

fn placed(position: Vector, orientation: Quat<F64>, lens: Lens) -> Camera {
  Camera.new(position, orientation, lens) catch e { panic("{e}") }
}
