// Suggests a frame's markers, largest first, from where pairs of rays meet. As for a single marker,
// that takes no trials, and is usually right, but can miss views that are near the limit.

import ./fit { Fit, fit_afresh }
import ./growth { grow }
import ./pool { Pool }
import ./spot { View }

pub type ViewCount = Int where it >= 1

pub type Proposals {
  queue: Heap<Fit> = Heap(),
  // How many fits in the queue hold each view, by its index. Like a pair from the best set of a
  // single marker, a view that's held would most likely only lead back to the same fit.
  holders: Map<Int, Int> = Map(),
  // The views that may need a fit.
  waiting: List<View>,
  min_views: ViewCount,
}

pub fn Proposals.of(take views: List<View>, min_views: ViewCount) -> Proposals {
  Proposals { waiting: views, min_views }
}

// Returns the best fit whose views are all still in the pool, or none if the pairs lead to no more.
// The caller has to take a marker out of the pool before it asks again.
pub fn Proposals.next(edit self, pool: Pool) -> Fit? {
  loop {
    for seed in @waiting {
      if not pool.has(seed) or (@holders.get(seed.index) else 0) > 0 { continue }
      found = from_pairs_with(seed, pool, @min_views) else continue
      for view in found.views { @holders.increment(view.index) }
      @queue.push(found, is_better)
    }

    @waiting.clear()
    best = try @queue.pop(is_better)
    for view in best.views { @holders.get_or_insert(view.index, 0) -= 1 }
    @waiting.extend(best.views)
    if best.views.all(view => pool.has(view)) { return best }
  }
}

fn is_better(a: Fit, b: Fit) -> Bool { a.rank() < b.rank() }

// Returns the largest set that a pair with `seed` leads to, if it has at least `min_views`.
fn from_pairs_with(seed: View, pool: Pool, min_views: ViewCount) -> Fit? {
  // The larger the set to beat, the fewer views are worth a pair.
  var best = try grown_from(seed, pool, min_views)
  while grown_from(seed, pool, best.views.size + 1) is some(larger) { best = larger }
  best
}

// Returns the first set of at least `size` views that a pair with `seed` leads to.
fn grown_from(seed: View, pool: Pool, size: ViewCount) -> Fit? {
  companions = pool.companions(seed, size, Set()).map(dot => dot.view)
  views = [seed] + companions
  for view in companions {
    pair = fit_afresh([seed, view], pool.limit) else continue
    if grow(views, pair.spot, size - 1, pool.limit) is some(grown) { return grown }
  }

  none
}
