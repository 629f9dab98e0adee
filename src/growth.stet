// Grows a rough spot, such as where a pair of rays meets, into the set of views that support it.

import ./fit { Fit, fit }
import ./spot { Spot, View }

// Fits the views that support `start`, and does so again for as long as that brings in more.
// Returns none unless there are more than `size_to_beat`. Each camera's views have to be next to
// each other.
pub fn grow(views: [View], start: Spot, size_to_beat: Int, limit: F64) -> Fit? {
  var best: Fit? = none
  for _ in 0..views.size {
    spot = best?.spot else start
    support = supporters(views, spot, limit)
    if support.size <= (best?.views.size else size_to_beat) { break }
    best = fit(support, spot, limit) else break
  }

  best
}

// Returns each camera's closest view, of those that support the spot.
fn supporters(views: [View], spot: Spot, limit: F64) -> List<View> {
  var support = List<View>()
  for view in views {
    if not view.supports(spot, limit) { continue }
    if support.last() is some(last) and last.sighting.camera == view.sighting.camera {
      if view.error(spot) < last.error(spot) { support[support.size - 1] = view }
    } else {
      support.push(view)
    }
  }

  support
}
