import random { Rng }
import ./camera { Camera }
import ./scenes { any_point, any_ring, sightings_of, views_of }

fn count_support(views: [View], spot: Spot) -> Int {
  support = views.filter(view => view.error(spot) <= 2.0 and view.is_far_enough(spot))
  Set.of(support.map(view => view.sighting.camera)).size
}

// The markers' dots mix, and many are near the limit. Some cameras may be too near.
fn any_views(edit rng: Rng, cameras: [Camera], min_distance: F64) -> List<View> {
  sightings =
    [0, 1, 2].flat_map(_ => sightings_of(edit rng, cameras, any_point(edit rng, 0.03), 3.0))
  views_of(cameras, sightings.sorted_by(sighting => sighting.camera), min_distance)
}

test "with a shortlist, a pair passes just if enough cameras support its spot" (seed: u32) {
  var rng = random.new(seed)
  cameras = any_ring(edit rng, 10)
  views = any_views(edit rng, cameras, each(0.0, 5.0))
  (first, size) = (views[rng.below(views.size)], rng.between(2, 9))
  var sieve = Sieve(views, 2.0)
  for _ in 0..most_dead_ends { sieve.count_dead_end(first, size) }
  for other in views {
    if other.sighting.camera == first.sighting.camera { continue }
    pair = fit_afresh([first, other], 2.0) else continue
    passes = not sieve.rules_out(other) and sieve.may_beat(pair.spot, size)
    expect passes == (count_support(views, pair.spot) > size)
  }

  sieve.start_seed(first)
  expect not views.any(view => sieve.rules_out(view))
}

test "a pair grows just as it would with no sieve, whichever seeds came before" {
  var rng = random.new(1), shortlists = 0
  cameras = any_ring(edit rng, 16)
  (views, size) = (any_views(edit rng, cameras, 0.0), each(7, 9))
  var sieve = Sieve(views, 2.0)
  for first in views {
    for other in views.filter(view => view.sighting.camera != first.sighting.camera) {
      pair = fit_afresh([first, other], 2.0) else continue
      expect sieve.grow_pair(first, other, size)?.spot == grow(views, pair.spot, size, 2.0)?.spot
    }

    if sieve.shortlist is not none { shortlists += 1 }
  }

  expect shortlists > 0
}
