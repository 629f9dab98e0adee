// Finds the largest set of views that agree on one spot, with at most one view from each camera.
// Throughout this module, the views of one camera have to be next to each other in their list.

import ./fit { Fit, fit }
import ./spot { Spot, View, first_guess }

// Tries the place where each pair of rays meets, and keeps the one that the most views support.
// Returns none if no two views agree.
pub fn from_pairs(views: [View], limit: F64) -> Fit? {
  var best: Fit? = none, is_in_best = List.filled(views.size, false)
  for i, a in views {
    for j in i + 1..views.size {
      // Two views of the best set would only lead back to it.
      if is_in_best[i] and is_in_best[j] { continue }
      if a.sighting.camera == views[j].sighting.camera { continue }
      pair = fit_afresh([a, views[j]], limit) else continue
      grown = grow(views, pair.spot, best?.views.size else 0, limit) else continue
      members = Set.of(grown.views.map(view => view.index))
      is_in_best = views.map(view => members.has(view.index))
      best = grown
    }
  }

  best
}

fn fit_afresh(take views: List<View>, limit: F64) -> Fit? {
  start = first_guess(views)
  fit(views, start, limit)
}

// Fits the views that support `start`, and does so again for as long as that brings in more.
// Returns none unless there are more than `size_to_beat`.
fn grow(views: [View], start: Spot, size_to_beat: Size, limit: F64) -> Fit? {
  var best: Fit? = none
  for _ in 0..views.size {
    spot = best?.spot else start
    members = supporters(views, spot, limit)
    if members.size <= (best?.views.size else size_to_beat) { break }
    best = fit(members, spot, limit) else break
  }

  best
}

// Returns each camera's closest view, if that's within the limit.
fn supporters(views: [View], spot: Spot, limit: F64) -> List<View> {
  var members = List<View>()
  for view in views {
    error = view.error(spot)
    if not error <= limit { continue }
    if members.last() is some(last) and last.sighting.camera == view.sighting.camera {
      if error < last.error(spot) { members[members.size - 1] = view }
    } else {
      members.push(view)
    }
  }

  members
}
