import random
import ./fit { fit_afresh }
import ./scenes { any_point, any_ring, sightings_of, views_of }

fn count_support(views: [View], spot: Spot) -> Int {
  support = views.filter(view => view.error(spot) <= 2.0 and view.is_far_enough(spot))
  Set.of(support.map(view => view.sighting.camera)).size
}

test "with a shortlist, a pair passes just if enough cameras support its spot" (seed: u32) {
  var rng = random.new(seed)
  cameras = any_ring(edit rng, 10)

  // The markers' dots mix, and many are near the limit. Some cameras may be too near.
  sightings =
    [0, 1, 2].flat_map(_ => sightings_of(edit rng, cameras, any_point(edit rng, 0.03), 3.0))
  views = views_of(cameras, sightings.sorted_by(sighting => sighting.camera), each(0.0, 5.0))
  (first, size) = (views[rng.below(views.size)], rng.between(2, 9))
  var sieve = Sieve(views, 2.0)
  for _ in 0..most_dead_ends { sieve.count_dead_end(first, size) }
  for other in views {
    if other.sighting.camera == first.sighting.camera { continue }
    pair = fit_afresh([first, other], 2.0) else continue
    passes = not sieve.rules_out(other) and sieve.may_beat(pair.spot, size)
    expect passes == (count_support(views, pair.spot) > size)
  }

  sieve.start_seed()
  expect not views.any(view => sieve.rules_out(view))
}
