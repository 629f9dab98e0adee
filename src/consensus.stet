// Finds the largest set of views that agree on one spot, with at most one view from each camera.
//
// `from_pairs` finds a large set quickly. But a pair's spot is only as good as its two rays, so it
// can miss views that are near the limit. `largest` then looks for any set that's as large or
// larger.

import ./fit { Fit, members }
import ./sieve { Sieve }
import ./spot { View, count_cameras }
import ./trials { Choice, Trials }

// Tries the place where each pair of rays meets, and keeps the one that the most views support.
// Returns none if no two views agree. Each camera's views have to be next to each other.
pub fn from_pairs(views: [View], limit: F64) -> Fit? {
  var best: Fit? = none, is_in_best = List.filled(views.size, false), sieve = Sieve(views, limit)
  for i, seed in views {
    for j in i + 1..views.size {
      // Two views of the best set would only lead back to it.
      if is_in_best[i] and is_in_best[j] { continue }
      if seed.sighting.camera == views[j].sighting.camera { continue }
      grown = sieve.grow_pair(seed, views[j], best?.views.size else 0) else continue
      indexes = members(grown)
      is_in_best = views.map(view => indexes.has(view.index))
      best = grown
    }
  }

  best
}

// Improves on `first` by branch and bound, fitting at most `max_trials` sets. It ignores sets of
// fewer than `min_views`, which has to be at least 2. Of the largest, it keeps the least error.
pub fn largest(
  views: [View],
  take first: Fit,
  limit: F64,
  min_views: Int,
  max_trials: Int,
) -> (Fit, Choice) {
  if first.views.size == views.size { return (first, :clear) }

  // The likeliest sets come first, in case the trials run out.
  closest_first = views.sorted_by(view => view.error(first.spot))
  var search = Search { best: first, limit, min_views, trials: Trials(max_trials) }
  search.explore([], closest_first) catch _ {}  // The trials remember that they ran out.
  (search.best, search.trials.choice(search.is_tied))
}

type Search { best: Fit, is_tied: Bool = false, limit: F64, min_views: Int, trials: Trials }

fn Search.size_needed(self) -> Int { max(@best.views.size, @min_views) }

// Tries the sets that have all of `kept` and some of `open`. Each view in `open` is from a camera
// that `kept` doesn't have, and agrees with `kept`.
fn Search.explore(edit self, kept: [View], open: [View]) {
  decreases open.size

  everything = kept + open
  cameras = count_cameras(everything)
  if cameras < @size_needed() { return }
  if cameras == everything.size and @trials.fit(everything, @limit) is some(found) {
    return @offer(found)
  }

  // Each pass covers the sets whose last view from `open` is this one.
  for i, view in open {
    with_view = kept + [view]
    companions = @screen(with_view, open[..i]) else continue

    // allow(deep-input): going d levels down takes about d * d / 2 trials.
    @explore(with_view, companions)
  }
}

// Returns those of `others` that agree with `kept`, each taken alone, or none if too few do.
fn Search.screen(edit self, kept: [View], others: [View]) -> List<View>? {
  claim if succeeds and result is some(found) { found.size <= others.size }

  var companions = List<View>()
  for i, view in reverse others {
    if kept.size + companions.size + i + 1 < @size_needed() { return none }
    is_new_camera = kept.all(other => other.sighting.camera != view.sighting.camera)
    if is_new_camera and @trials.fit(kept + [view], @limit) is not none { companions.push(view) }
  }

  companions.reversed()
}

// Takes a set that's at least as large as the best.
fn Search.offer(edit self, take found: Fit) {
  is_larger = found.views.size > @best.views.size
  @is_tied = not is_larger and (@is_tied or members(found) != members(@best))
  if is_larger or found.squared_error < @best.squared_error { @best = found }
}
