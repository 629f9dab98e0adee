// The terms that the claims on `locate` and `locate_frame` are written in. They never run. Keep
// them apart from the code that they check, however alike the two look, or one slip would change
// both.

part of sightlines

spec fn is_good_input(cameras: [Camera], sightings: [Sighting], options: Options) -> Bool {
  0.0 < options.max_error < F64.infinity()
    and 0.0 <= options.min_angle_degrees <= 90.0
    and options.min_views >= 2
    and options.max_trials >= 0
    and 0.0 <= options.min_distance < F64.infinity()
    and 0.0 <= options.min_spacing < F64.infinity()
    and every sighting in sightings { 0 <= sighting.camera < cameras.size }
}

// There are at least `min_views` sightings, each from a different camera, in the caller's order.
spec fn has_enough_cameras(used: [Used], sightings: [Sighting], options: Options) -> Bool {
  used.size >= options.min_views and has_distinct_cameras(used, sightings) and is_in_order(used, [])
}

spec fn placement_of(estimate: Estimate) -> Placement? {
  match estimate {
    :position(point) => Placement.position(point)
    :direction(ray) => Placement.direction(ray)
    :unknown => none
  }
}

// Each used sighting supports the target. A position is the target itself, and has a depth. A
// direction points at the target, which may be infinitely far away.
spec fn stands_at(
  cameras: [Camera],
  sightings: [Sighting],
  estimate: Placement,
  used: [Used],
  target: Target,
  options: Options,
) -> Bool {
  (every entry in used { supports(cameras, sightings, entry, target, options) })
    and match estimate {
      :position(point) => identical(target, Target.point(point))
        and has_pair_with_depth(cameras, sightings, used, options)
      :direction(ray) => target is :spot(place)
        and place.nearness >= 0.0
        and identical(toward(place, ray.origin).normalize(), some(ray.direction))
        and starts_at_lowest_camera(cameras, sightings, used, ray)
    }
}

// The target is in front of the sighting's camera and far enough from it, and appears there with
// the error that's reported, within the limit.
spec fn supports(
  cameras: [Camera],
  sightings: [Sighting],
  entry: Used,
  target: Target,
  options: Options,
) -> Bool {
  sightings.get(entry.sighting) is some(sighting)
    and cameras.get(sighting.camera) is some(camera)
    and is_in_front(target, camera)
    and is_at_least(target, camera.position, options.min_distance)
    and appears_at(target, camera) is some(pixel)
    and entry.error == (pixel - sighting.pixel).length()
    and entry.error <= options.max_error
}

// Each rejected sighting has its true reason, given where the target appears.
spec fn has_true_reasons(
  cameras: [Camera],
  sightings: [Sighting],
  used: [Used],
  rejected: [Rejected],
  target: Target,
  options: Options,
) -> Bool {
  every entry in rejected {
    sightings.get(entry.sighting) is some(sighting)
      and cameras.get(sighting.camera) is some(camera)
      and if camera.ray(sighting.pixel) is none {
        entry.reason is :no_ray
      } else if not is_at_least(target, camera.position, options.min_distance) {
        entry.reason is :out_of_view
      } else {
        pixel = appears_at(target, camera)
        is_true_reason(entry.reason, sighting, pixel, sightings, used, options.max_error)
      }
  }
}

spec fn appears_at(target: Target, camera: Camera) -> Pixel? {
  match target {
    :point(point) => camera.project(point)
    :spot(place) => camera.project_direction(toward(place, camera.position))
  }
}

spec fn is_in_front(target: Target, camera: Camera) -> Bool {
  match target {
    :point(point) => (point - camera.position).dot(camera.forward) > 0.0
    :spot(place) => toward(place, camera.position).dot(camera.forward) > 0.0
  }
}

// The target is at least this far from a position. For a spot, both sides are times the nearness.
spec fn is_at_least(target: Target, position: Vector, distance: F64) -> Bool {
  match target {
    :point(point) => (point - position).length() >= distance
    :spot(place) => (place.direction + (place.anchor - position) * place.nearness).length()
      >= distance * place.nearness
  }
}

spec fn starts_at_lowest_camera(
  cameras: [Camera],
  sightings: [Sighting],
  used: [Used],
  ray: Ray,
) -> Bool {
  any entry in used {
    sightings.get(entry.sighting) is some(lowest)
      and cameras.get(lowest.camera) is some(camera)
      and identical(ray.origin, camera.position)
      and every other in used {
        sightings.get(other.sighting) is some(sighting) and lowest.camera <= sighting.camera
      }
  }
}

// Two of the used sightings' rays keep all three rules on depth.
spec fn has_pair_with_depth(
  cameras: [Camera],
  sightings: [Sighting],
  used: [Used],
  options: Options,
) -> Bool {
  any a in used {
    any b in used {
      beam_of(cameras, sightings, a.sighting, options.max_error) is some(first)
        and beam_of(cameras, sightings, b.sighting, options.max_error) is some(second)
        and keeps_depth_rules(first, second, options.min_angle_degrees.to_radians().sin())
    }
  }
}

// A sighting's ray from its own camera, with the blur for the caller's own limit.
spec fn beam_of(cameras: [Camera], sightings: [Sighting], index: Int, limit: F64) -> Beam? {
  camera = try cameras.get((try sightings.get(index)).camera)
  direction = try direction_of(cameras, sightings, index)
  Beam { origin: camera.position, direction, blur: depth.blur_of(camera, direction, limit) }
}

spec fn direction_of(cameras: [Camera], sightings: [Sighting], index: Int) -> Vector? {
  sighting = try sightings.get(index)
  (try (try cameras.get(sighting.camera)).ray(sighting.pixel)).direction
}

// The rest are only for a frame.

spec fn uses(marker: Marker, index: Int) -> Bool {
  any entry in marker.used { entry.sighting == index }
}

spec fn share_no_sighting(markers: [Marker]) -> Bool {
  every i, marker in markers {
    every earlier in markers[..i] {
      every entry in marker.used { not uses(earlier, entry.sighting) }
    }
  }
}

// No two positions are nearer to each other than `spacing`.
spec fn keep_apart(markers: [Marker], spacing: F64) -> Bool {
  every i, marker in markers {
    every earlier in markers[..i] {
      if marker.estimate is :position(point) and earlier.estimate is :position(other) {
        (point - other).length() >= spacing
      }
    }
  }
}

// The leftovers are just the sightings that no marker uses, once each and in order.
spec fn lists_the_rest(leftovers: [Leftover], markers: [Marker], count: Int) -> Bool {
  (every i in 1..leftovers.size { leftovers[i - 1].sighting < leftovers[i].sighting })
    and (every entry in leftovers { 0 <= entry.sighting < count })
    and every i in 0..count {
      (any entry in leftovers { entry.sighting == i })
        != (any marker in markers { uses(marker, i) })
    }
}

// The sighting has a ray, and is within the limit of the marker, which uses one from its camera.
spec fn outdoes(
  cameras: [Camera],
  sightings: [Sighting],
  marker: Marker,
  target: Target,
  index: Int,
  options: Options,
) -> Bool {
  sighting = sightings.get(index) else return false
  camera = cameras.get(sighting.camera) else return false
  camera.ray(sighting.pixel) is not none
    and appears_at(target, camera) is some(pixel)
    and (pixel - sighting.pixel).length() <= options.max_error
    and any entry in marker.used { sightings.get(entry.sighting)?.camera == sighting.camera }
}

// A reason names the marker at `index` only if that outdoes the sighting. If it does, the reason
// names it or an earlier one.
spec fn fits_marker(reason: LeftoverReason, index: Int, is_outdone: Bool) -> Bool {
  if is_outdone {
    reason is :outdone(first) and first <= index
  } else {
    not (reason is :outdone(first) and first == index)
  }
}
