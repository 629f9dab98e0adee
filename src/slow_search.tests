// A slow model of the search, which tries every set of sightings. It has its own projection, from
// reference.tests, and its own solver, so it shares no mistake with the package. Keep it that way.
// It's for mild lenses, and markers within 40 degrees of each camera's axis.

import vectors { Vec3, vec3 }
import ./camera { Vector }
import ./reference { Calibration, picture_of, rotate }
import ./spot { Sighting }

// `members` are indexes into the sightings, in order. `point` is where they have the least error,
// whether or not they can give a depth.
pub data AgreeingSet { members: List<Int>, squared_error: F64, point: Vector }

// Returns each of the largest sets that agree, if they have at least `min_views` cameras.
pub fn largest_sets(
  rig: [Calibration],
  sightings: [Sighting],
  limit: F64,
  min_distance: F64,
  min_views: Int,
) -> List<AgreeingSet> {
  indexes = List.filled_by(sightings.size, i => i)
  subsets =
    List.filled_by((2).pow(sightings.size), mask => indexes.filter(i => ((mask >> i) & 1) == 1))
  for size in reverse min_views..rig.size + 1 {
    var found = List<AgreeingSet>()
    for members in subsets {
      chosen = members.map(i => sightings[i])
      if chosen.size != size or Set.of(chosen.map(each => each.camera)).size != size { continue }
      (squared_error, point) = least_error(rig, chosen, limit, min_distance) else continue
      found.push(AgreeingSet { members, squared_error, point })
    }

    if not found.is_empty() { return found }
  }

  []
}

// Returns every set of at least `min_views` cameras that agrees. To keep that in reach for a frame,
// a set is only tried if it agrees without its last sighting, and each pair in it agrees.
pub fn agreeing_sets(
  rig: [Calibration],
  sightings: [Sighting],
  limit: F64,
  min_distance: F64,
  min_views: Int,
) -> List<AgreeingSet> {
  var found = List<AgreeingSet>(), pairs = Set<(Int, Int)>()
  var smaller = List.filled_by(sightings.size, i => List.filled(1, i))
  for size in 2..rig.size + 1 {
    var larger = List<AgreeingSet>()
    for set in smaller {
      for next in set[size - 2] + 1..sightings.size {
        if set.any(i => sightings[i].camera == sightings[next].camera) { continue }
        if size > 2 and not set.all(i => pairs.has((i, next))) { continue }
        members = set + [next]
        chosen = members.map(i => sightings[i])
        (squared_error, point) = least_error(rig, chosen, limit, min_distance) else continue
        if size == 2 { pairs.add((members[0], next)) }
        larger.push(AgreeingSet { members, squared_error, point })
      }
    }

    if size >= min_views { found.extend(larger) }
    smaller = larger.map(set => set.members)
  }

  found
}

pub data ModelMarker { set: AgreeingSet, is_tied: Bool }

// Returns a frame's markers, given every set that agrees, by the rules just as they're worded.
// It has no rules on depth, so it asks `is_position` which sets give one.
pub fn markers_among(
  sets: [AgreeingSet],
  spacing: F64,
  is_position: fn(AgreeingSet) -> Bool,
) -> List<ModelMarker> {
  var taken = List<AgreeingSet>()
  loop {
    free = sets.filter(set => not taken.any(earlier => shares(earlier, set)))
    apart = free.filter(set => {
      not taken.any(earlier => {
        (set.point - earlier.point).length() < spacing and is_position(set) and is_position(earlier)
      })
    })

    taken.push(apart.min_by(set => (-set.members.size, set.squared_error)) else break)
  }

  taken.map(own => {
    larger = taken.filter(other => other.members.size > own.members.size)
    is_tied = sets.any(rival => {
      rival.members != own.members
        and rival.members.size == own.members.size
        and shares(rival, own)
        and not larger.any(other => shares(other, rival))
    })

    ModelMarker { set: own, is_tied }
  })
}

pub fn shares(a: AgreeingSet, b: AgreeingSet) -> Bool { a.members.any(i => b.members.has(i)) }

// A place, as the first camera sees it. x and y are its slope, and z is 1 over its depth, so that a
// place that's infinitely far away is included.
type Place = Vec3<F64>

// A sighting, and the first camera's axes and position in the axes of the sighting's own camera.
data Witness { sighting: Sighting, calibration: Calibration, axes: List<Vector>, first: Vector }

fn Witness.of(sighting: Sighting, calibration: Calibration, first: Calibration) -> Witness {
  axes = units.map(axis => rotate(rotate(axis, -first.rotation), calibration.rotation))
  Witness { sighting, calibration, axes, first: calibration.to_local(first.position()) }
}

const units: List<Vector> = [vec3(1.0, 0.0, 0.0), vec3(0.0, 1.0, 0.0), vec3(0.0, 0.0, 1.0)]

// Returns the way to a place in this camera's axes, with no particular length.
fn Witness.toward(self, place: Place) -> Vector {
  @axes[0] * place.x + @axes[1] * place.y + @axes[2] + @first * place.z
}

fn Witness.error(self, place: Place) -> F64 {
  (picture_of(@toward(place), @calibration.lens) - @sighting.pixel).length()
}

// This is over 0 for a place that's behind the camera, or far to its side.
fn Witness.out_of_view(self, place: Place) -> F64 {
  local = @toward(place)
  local.xy().length() - local.z
}

// This is over 0 for a place that's over the limit. The factor of depth makes it convex.
fn Witness.excess(self, place: Place, limit: F64) -> F64 {
  (@error(place) - limit) * @toward(place).z
}

// This is over 0 for a place that's nearer to the camera than `min_distance`. That isn't convex, so
// it's only asked of a place that's within the limit, where the sphere is as good as flat.
fn Witness.shortfall(self, place: Place, min_distance: F64) -> F64 {
  min_distance * place.z - @toward(place).length()
}

// Returns the least squared error of any place that's within the limit of every sighting and far
// enough from its camera, and that place, or none if there's no such place. This is the ellipsoid
// method. Each step rules out half of a region that holds the answer: the half where a rule is more
// broken, or else where the error is greater.
fn least_error(
  rig: [Calibration],
  sightings: [Sighting],
  limit: F64,
  min_distance: F64,
) -> (F64, Vector)? {
  witnesses = sightings.map(each => Witness.of(each, rig[each.camera], rig[sightings[0].camera]))
  var region = Ellipsoid {
    center: vec3(0.0, 0.0, 0.1),
    axes: [units[0] * 2.0, units[1] * 2.0, units[2] * 1e3],
  }

  var least: (F64, Place)? = none
  for _ in 0..450 {
    place = region.center
    rise = if place.z < 0.0 {
      -units[2]
    } else if witnesses.first_where(each => each.out_of_view(place) > 0.0) is some(witness) {
      gradient(place, near => witness.out_of_view(near))
    } else if witnesses.first_where(each => each.error(place) > limit) is some(witness) {
      slope = gradient(place, near => witness.excess(near, limit))

      // No part of the region is within this limit.
      if witness.excess(place, limit) > 2.0 * region.spread(slope).length() { break }
      slope
    } else if witnesses.first_where(each => each.shortfall(place, min_distance) > 0.0)
        is some(witness) {
      gradient(place, near => witness.shortfall(near, min_distance))
    } else {
      error = squared_error_at(witnesses, place)
      if error < (least?.0 else F64.infinity()) { least = (error, place) }
      gradient(place, near => squared_error_at(witnesses, near))
    }

    region = region.without(rise) else break
  }

  (error, place) = try least
  first = rig[sightings[0].camera]
  (error, first.position() + rotate(vec3(place.x, place.y, 1.0), -first.rotation) / place.z)
}

fn squared_error_at(witnesses: [Witness], place: Place) -> F64 {
  var total = 0.0
  for witness in witnesses { total += witness.error(place).powi(2) }
  total
}

fn gradient(place: Place, f: fn(Place) -> F64) -> Vector {
  var found = vec3(0.0, 0.0, 0.0)
  for axis in units {
    found += axis * ((f(place + axis * 1e-8) - f(place - axis * 1e-8)) / 2e-8)
  }

  found
}

// The unit ball, stretched onto three axes.
data Ellipsoid { center: Place, axes: List<Vector> }

// Returns how much a function with this gradient rises along each axis.
fn Ellipsoid.spread(self, rise: Vector) -> Vector {
  vec3(@axes[0].dot(rise), @axes[1].dot(rise), @axes[2].dot(rise))
}

// Returns the least ellipsoid that holds the half that's away from `rise`.
fn Ellipsoid.without(self, rise: Vector) -> Ellipsoid? {
  way = try @spread(rise).normalize()
  pole = @axes[0] * way.x + @axes[1] * way.y + @axes[2] * way.z
  axes = List.filled_by(3, i => {
    (@axes[i] - pole * (way.dot(units[i]) * (1.0 - (0.5).sqrt()))) * (9.0 / 8.0).sqrt()
  })

  Ellipsoid { center: @center - pole / 4.0, axes }
}
