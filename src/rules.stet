// The terms that the claims on `locate` and `locate_frame` are written in. They never run. Keep
// them apart from the code that they check, however alike the two look, or one slip would change
// both.

part of sightlines

spec fn is_good_input(cameras: [Camera], sightings: [Sighting], options: Options) -> Bool {
  0.0 < options.max_error < F64.infinity()
    and 0.0 <= options.min_angle_degrees <= 90.0
    and options.min_views >= 2
    and options.max_trials >= 0
    and 0.0 <= options.min_distance < F64.infinity()
    and 0.0 <= options.min_spacing < F64.infinity()
    and every sighting in sightings { 0 <= sighting.camera < cameras.size }
}

// The point is in front of the sighting's camera, and appears `error` pixels from the sighting.
spec fn supports(cameras: [Camera], sighting: Sighting, point: Vector, error: F64) -> Bool {
  cameras.get(sighting.camera) is some(camera)
    and (point - camera.position).dot(camera.forward) > 0.0
    and camera.project(point) is some(pixel)
    and error == (pixel - sighting.pixel).length()
}

spec fn starts_at_lowest_camera(
  cameras: [Camera],
  sightings: [Sighting],
  used: [Used],
  ray: Ray,
) -> Bool {
  any entry in used {
    sightings.get(entry.sighting) is some(lowest)
      and cameras.get(lowest.camera) is some(camera)
      and identical(ray.origin, camera.position)
      and every other in used {
        sightings.get(other.sighting) is some(sighting) and lowest.camera <= sighting.camera
      }
  }
}

// The ray points at the place, which may be infinitely far away. The place is in front of each
// used sighting's camera and far enough from it, and appears there with the error that's reported,
// within the limit.
spec fn leads_to(
  cameras: [Camera],
  sightings: [Sighting],
  used: [Used],
  ray: Ray,
  place: Spot,
  options: Options,
) -> Bool {
  place.nearness >= 0.0
    and identical(toward(place, ray.origin).normalize(), some(ray.direction))
    and every entry in used {
      sightings.get(entry.sighting) is some(sighting)
        and cameras.get(sighting.camera) is some(camera)
        and toward(place, camera.position).dot(camera.forward) > 0.0
        and is_at_least(place, camera.position, options.min_distance)
        and camera.project_direction(toward(place, camera.position)) is some(pixel)
        and entry.error == (pixel - sighting.pixel).length()
        and entry.error <= options.max_error
    }
}

// Each rejected sighting has its true reason, given where the point appears.
spec fn rejects_for_point(
  cameras: [Camera],
  sightings: [Sighting],
  found: Location,
  point: Vector,
  options: Options,
) -> Bool {
  every entry in found.rejected {
    sightings.get(entry.sighting) is some(sighting)
      and cameras.get(sighting.camera) is some(camera)
      and if camera.ray(sighting.pixel) is none {
        entry.reason is :no_ray
      } else if not (point - camera.position).length() >= options.min_distance {
        entry.reason is :out_of_view
      } else {
        pixel = camera.project(point)
        is_true_reason(entry.reason, sighting, pixel, sightings, found.used, options.max_error)
      }
  }
}

// Each rejected sighting has its true reason, given where the place appears.
spec fn rejects_for_place(
  cameras: [Camera],
  sightings: [Sighting],
  found: Location,
  place: Spot,
  options: Options,
) -> Bool {
  every entry in found.rejected {
    sightings.get(entry.sighting) is some(sighting)
      and cameras.get(sighting.camera) is some(camera)
      and if camera.ray(sighting.pixel) is none {
        entry.reason is :no_ray
      } else if not is_at_least(place, camera.position, options.min_distance) {
        entry.reason is :out_of_view
      } else {
        pixel = camera.project_direction(toward(place, camera.position))
        is_true_reason(entry.reason, sighting, pixel, sightings, found.used, options.max_error)
      }
  }
}

// The place is at least this far from a position. Both sides are times the nearness.
spec fn is_at_least(place: Spot, position: Vector, distance: F64) -> Bool {
  (place.direction + (place.anchor - position) * place.nearness).length()
    >= distance * place.nearness
}

// Two of the used sightings' rays keep all three rules on depth.
spec fn has_pair_with_depth(
  cameras: [Camera],
  sightings: [Sighting],
  used: [Used],
  options: Options,
) -> Bool {
  any a in used {
    any b in used {
      beam_of(cameras, sightings, a.sighting, options.max_error) is some(first)
        and beam_of(cameras, sightings, b.sighting, options.max_error) is some(second)
        and keeps_depth_rules(first, second, options.min_angle_degrees.to_radians().sin())
    }
  }
}

// A sighting's ray from its own camera, with the blur for the caller's own limit.
spec fn beam_of(cameras: [Camera], sightings: [Sighting], index: Int, limit: F64) -> Beam? {
  camera = try cameras.get((try sightings.get(index)).camera)
  direction = try direction_of(cameras, sightings, index)
  Beam { origin: camera.position, direction, blur: depth.blur_of(camera, direction, limit) }
}

spec fn direction_of(cameras: [Camera], sightings: [Sighting], index: Int) -> Vector? {
  sighting = try sightings.get(index)
  (try (try cameras.get(sighting.camera)).ray(sighting.pixel)).direction
}

spec fn uses(marker: Marker, index: Int) -> Bool {
  any entry in marker.used { entry.sighting == index }
}

spec fn share_no_sighting(markers: [Marker]) -> Bool {
  every i, marker in markers {
    every earlier in markers[..i] {
      every entry in marker.used { not uses(earlier, entry.sighting) }
    }
  }
}

// No two positions are nearer to each other than `spacing`.
spec fn keep_apart(markers: [Marker], spacing: F64) -> Bool {
  every i, marker in markers {
    every earlier in markers[..i] {
      if marker.estimate is :position(point) and earlier.estimate is :position(other) {
        (point - other).length() >= spacing
      }
    }
  }
}

// The leftovers are just the sightings that no marker uses, once each and in order.
spec fn lists_the_rest(leftovers: [Leftover], markers: [Marker], count: Int) -> Bool {
  (every i in 1..leftovers.size { leftovers[i - 1].sighting < leftovers[i].sighting })
    and (every entry in leftovers { 0 <= entry.sighting < count })
    and every i in 0..count {
      (any entry in leftovers { entry.sighting == i })
        != (any marker in markers { uses(marker, i) })
    }
}

// There are at least `min_views` sightings, each from a different camera, in the caller's order.
spec fn has_enough_cameras(used: [Used], sightings: [Sighting], options: Options) -> Bool {
  used.size >= options.min_views and has_distinct_cameras(used, sightings) and is_in_order(used, [])
}

// The marker's estimate is the target, or points at it, and keeps the rules on error, distance and
// depth that `locate` claims of its own.
spec fn stands_at(
  cameras: [Camera],
  sightings: [Sighting],
  marker: Marker,
  target: Target,
  options: Options,
) -> Bool {
  match marker.estimate {
    :position(point) => identical(target, Target.point(point))
      and has_pair_with_depth(cameras, sightings, marker.used, options)
      and every entry in marker.used {
        sightings.get(entry.sighting) is some(sighting)
          and supports(cameras, sighting, point, entry.error)
          and entry.error <= options.max_error
          and cameras.get(sighting.camera) is some(camera)
          and (point - camera.position).length() >= options.min_distance
      }
    :direction(ray) => target is :spot(place)
      and starts_at_lowest_camera(cameras, sightings, marker.used, ray)
      and leads_to(cameras, sightings, marker.used, ray, place, options)
  }
}

// The sighting has a ray, and is within the limit of the marker, which uses one from its camera.
spec fn outdoes(
  cameras: [Camera],
  sightings: [Sighting],
  marker: Marker,
  target: Target,
  index: Int,
  options: Options,
) -> Bool {
  sighting = sightings.get(index) else return false
  camera = cameras.get(sighting.camera) else return false
  appears = match target {
    :point(point) => camera.project(point)
    :spot(place) => camera.project_direction(toward(place, camera.position))
  }

  camera.ray(sighting.pixel) is not none
    and appears is some(pixel)
    and (pixel - sighting.pixel).length() <= options.max_error
    and any entry in marker.used { sightings.get(entry.sighting)?.camera == sighting.camera }
}

// A reason names the marker at `index` only if that outdoes the sighting. If it does, the reason
// names it or an earlier one.
spec fn fits_marker(reason: LeftoverReason, index: Int, is_outdone: Bool) -> Bool {
  if is_outdone {
    reason is :outdone(first) and first <= index
  } else {
    not (reason is :outdone(first) and first == index)
  }
}
