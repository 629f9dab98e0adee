// Sorts a marker's sightings into used and rejected. It measures each one against the answer that
// the caller gets, and takes nothing on trust from the search.

import ./lens { Pixel }
import ./spot { Sighting }

// `sighting` is an index into the caller's list, and `error` is in pixels.
pub data Used { sighting: Int, error: F64 }
pub data Rejected { sighting: Int, reason: Reason }

pub type Reason =
  // The pixel isn't finite, or the lens sends nothing there.
  | no_ray
  // Too few views agreed on anything.
  | no_agreement
  // The marker is behind this camera, too far to its side, or nearer to it than the least distance.
  | out_of_view
  // The sighting is this many pixels from the marker, which is over the limit.
  | too_far(F64)
  // It's within the limit, but the same camera has a sighting that's at least as close.
  | outdone

pub data Verdicts { used: List<Used>, rejected: List<Rejected> }

// Where the answer says that a sighting should be, or why it can't be compared with the answer.
pub type Expected = at(Pixel) | nowhere(Reason)

pub spec fn lists_each_once(used: [Used], rejected: [Rejected], count: Int) -> Bool {
  used.size + rejected.size == count and every i in 0..count {
    used.count(entry => entry.sighting == i) + rejected.count(entry => entry.sighting == i) == 1
  }
}

pub spec fn has_distinct_cameras(used: [Used], sightings: [Sighting]) -> Bool {
  every i, a in used {
    0 <= a.sighting < sightings.size and every b in used[..i] {
      0 <= b.sighting < sightings.size
        and sightings[a.sighting].camera != sightings[b.sighting].camera
    }
  }
}

pub spec fn is_in_order(used: [Used], rejected: [Rejected]) -> Bool {
  (every i in 1..used.size { used[i - 1].sighting < used[i].sighting })
    and every i in 1..rejected.size { rejected[i - 1].sighting < rejected[i].sighting }
}

// The reason is the true one for a sighting that has a ray, if the answer appears at `pixel` in its
// camera. So one that's within the limit only gives way to one that's at least as close.
pub spec fn is_true_reason(
  reason: Reason,
  sighting: Sighting,
  pixel: Pixel?,
  sightings: [Sighting],
  used: [Used],
  limit: F64,
) -> Bool {
  seen_at = pixel else return reason is :out_of_view
  error = (seen_at - sighting.pixel).length()
  if not error <= limit {
    return reason is :too_far(reported) and identical(reported, error)
  }

  reason is :outdone and any entry in used {
    sightings.get(entry.sighting)?.camera == sighting.camera and entry.error <= error
  }
}

// Uses each camera's closest sighting if it's within the limit, and rejects the rest.
pub fn judge(sightings: [Sighting], expected: [Expected], limit: F64) -> Verdicts {
  require expected.size == sightings.size
  proved require limit < F64.infinity()

  claim lists_each_once(result.used, result.rejected, sightings.size)
  claim has_distinct_cameras(result.used, sightings)
  claim every entry in result.used {
    0 <= entry.sighting < sightings.size
      and expected[entry.sighting] is :at(pixel)
      and entry.error == (pixel - sightings[entry.sighting].pixel).length()
      and entry.error <= limit
  }

  claim is_in_order(result.used, result.rejected)
  claim every entry in result.rejected {
    0 <= entry.sighting < sightings.size and match expected[entry.sighting] {
      :nowhere(reason) => identical(entry.reason, reason)
      :at(pixel) => is_true_reason(
        entry.reason,
        sightings[entry.sighting],
        pixel,
        sightings,
        result.used,
        limit,
      )
    }
  }

  closest = closest_by_camera(sightings, expected)
  var used = List<Used>(), rejected = List<Rejected>()
  rejected.reserve(sightings.size - closest.size)  // A frame rejects nearly all, for each marker.
  for i, sighting in sightings {
    // Each pass lists this sighting, and no earlier pass has.
    invariant lists_each_once(used, rejected, i)
    invariant every entry in used { entry.sighting < i }
    invariant every entry in rejected { entry.sighting < i }
    invariant is_in_order(used, rejected)

    // A sighting is only outdone by its camera's closest, which is used once the loop gets to it.
    invariant every entry in rejected {
      0 <= entry.sighting and match expected[entry.sighting] {
        :nowhere(reason) => identical(entry.reason, reason)
        :at(_) => if error_at(sightings, expected, entry.sighting) <= limit {
          entry.reason is :outdone
        } else {
          entry.reason is :too_far(error)
            and identical(error, error_at(sightings, expected, entry.sighting))
        }
      }
    }

    invariant every _, best in closest {
      if best.sighting < i and best.error <= limit { used.has(best) }
    }

    match expected[i] {
      :nowhere(reason) => rejected.push(Rejected { sighting: i, reason })
      :at(pixel) => {
        error = (pixel - sighting.pixel).length()
        if not error <= limit {
          rejected.push(Rejected { sighting: i, reason: :too_far(error) })
        } else if closest.get(sighting.camera)?.sighting == i {
          used.push(Used { sighting: i, error })
        } else {
          rejected.push(Rejected { sighting: i, reason: :outdone })
        }
      }
    }
  }

  Verdicts { used, rejected }
}

fn closest_by_camera(sightings: [Sighting], expected: [Expected]) -> Map<Int, Used> {
  require expected.size == sightings.size

  claim every camera, best in result {
    0 <= best.sighting < sightings.size
      and sightings[best.sighting].camera == camera
      and expected[best.sighting] is :at(_)
      and best.error == error_at(sightings, expected, best.sighting)
  }

  claim every i, sighting in sightings {
    if error_at(sightings, expected, i) < F64.infinity() {
      result.get(sighting.camera) is some(best) and best.error <= error_at(sightings, expected, i)
    }
  }

  var closest = Map<Int, Used>()
  for i, sighting in sightings {
    :at(pixel) = expected[i] else continue
    error = (pixel - sighting.pixel).length()
    if error < (closest.get(sighting.camera)?.error else F64.infinity()) {
      closest[sighting.camera] = Used { sighting: i, error }
    }
  }

  closest
}

spec fn error_at(sightings: [Sighting], expected: [Expected], index: Int) -> F64 {
  sighting = sightings.get(index) else return F64.infinity()
  some(:at(pixel)) = expected.get(index) else return F64.infinity()
  (pixel - sighting.pixel).length()
}
